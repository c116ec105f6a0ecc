// Geometry that survives rounding. The prover can multiply out squares, so each fact about lengths
// is first stated about those.

pub spec fn length_of(x: F64, y: F64) -> F64 {
  opaque

  (x * x + y * y).sqrt()
}

// (u, v) is nearly a fraction of (x, y), and so is its length.
pub proof fn length_scales(x: F64, y: F64, fraction: F64, u: F64, v: F64) {
  require x.abs() <= 2.1e6, y.abs() <= 2.1e6, 0.0 <= fraction <= 1.0
  require (u - x * fraction).abs() <= 1e-7, (v - y * fraction).abs() <= 1e-7

  claim (length_of(u, v) - fraction * length_of(x, y)).abs() <= 2e-6

  scales_exactly(x, y, fraction)
  moves_little(x * fraction, y * fraction, u, v, 1e-7)
  about_length(u, v)
  about_length(x * fraction, y * fraction)
  errors_add_up(length_of(u, v), length_of(x * fraction, y * fraction), fraction * length_of(x, y))
}

proof fn errors_add_up(a: F64, b: F64, c: F64) {
  require 0.0 <= a <= 1e7, 0.0 <= b <= 1e7, (a - b).abs() <= 1e-6, (b - c).abs() <= 5e-7

  claim (a - c).abs() <= 2e-6
}

proof fn scales_exactly(x: F64, y: F64, fraction: F64) {
  require x.abs() <= 2.1e6, y.abs() <= 2.1e6, 0.0 <= fraction <= 1.0

  claim (length_of(x * fraction, y * fraction) - fraction * length_of(x, y)).abs() <= 5e-7

  spec length = length_of(x, y)
  if length * fraction >= 2e-7 {
    length_at_least(x * fraction, y * fraction, length * fraction - 1e-7)
  }
}

// The triangle inequality: a step of at most `step` changes a length by no more than that.
pub proof fn triangle(x: F64, y: F64, u: F64, v: F64, step: F64) {
  require x.abs() <= 6e6, y.abs() <= 6e6, u.abs() <= 6e6, v.abs() <= 6e6, 1e-7 <= step <= 10.0
  require (u - x) * (u - x) + (v - y) * (v - y) <= step * step

  claim length_of(u, v) <= length_of(x, y) + 1.0001 * step + 4e-7

  spec length = length_of(x, y) + 1e-7
  about_length(x, y)
  prove (u - x).abs() <= 11.0 and (v - y).abs() <= 11.0
  cauchy(x, y, u - x, v - y, length, step)
  square_of_sum(x, y, u, v, length, step)
  length_at_most(u, v, length + 1.0001 * step + 1e-7)
}

// The same for a step of at most `error` along each axis, either way.
pub proof fn moves_little(x: F64, y: F64, u: F64, v: F64, error: F64) {
  require x.abs() <= 6e6, y.abs() <= 6e6, u.abs() <= 6e6, v.abs() <= 6e6, 1e-7 <= error <= 5.0
  require (u - x).abs() <= error, (v - y).abs() <= error

  claim (length_of(u, v) - length_of(x, y)).abs() <= 1.43 * error + 5e-7

  about_length(x, y)
  about_length(u, v)
  diagonal(u - x, v - y, error)
  diagonal(x - u, y - v, error)
  triangle(x, y, u, v, 1.42 * error)
  triangle(u, v, x, y, 1.42 * error)
}

proof fn diagonal(x: F64, y: F64, side: F64) {
  require 1e-7 <= side <= 5.0, x.abs() <= 1.001 * side, y.abs() <= 1.001 * side

  claim x * x + y * y <= (1.42 * side) * (1.42 * side)
}

// The Cauchy-Schwarz inequality: a dot product is at most the product of the lengths.
pub proof fn cauchy(x: F64, y: F64, u: F64, v: F64, first: F64, second: F64) {
  require x.abs() <= 1e7, y.abs() <= 1e7, u.abs() <= 1e7, v.abs() <= 1e7
  require 1e-8 <= first <= 1e8, x * x + y * y <= first * first
  require 1e-8 <= second <= 1e8, u * u + v * v <= second * second

  claim (x * u + y * v).abs() <= first * second * 1.00000001 + 1e-14

  root_of_product(x * u + y * v, x * x + y * y, u * u + v * v, first, second)
}

proof fn root_of_product(dot: F64, p: F64, q: F64, first: F64, second: F64) {
  require 1e-8 <= first <= 1e8, 0.0 <= p <= first * first
  require 1e-8 <= second <= 1e8, 0.0 <= q <= second * second
  require dot.abs() <= 1e15, dot * dot <= p * q * 1.0000000001 + 1e-30

  claim dot.abs() <= first * second * 1.00000001 + 1e-14

  root_at_most(dot, first * second)
}

proof fn root_at_most(value: F64, limit: F64) {
  require value.abs() <= 1e15,
    1e-17 <= limit <= 1e17,
    value * value <= limit * limit * 1.000000001 + 2e-30

  claim value.abs() <= limit * 1.00000001 + 1e-14
}

proof fn square_of_sum(x: F64, y: F64, u: F64, v: F64, length: F64, step: F64) {
  require x.abs() <= 6e6, y.abs() <= 6e6, u.abs() <= 6e6, v.abs() <= 6e6
  require 1e-8 <= length <= 1e7, x * x + y * y <= length * length
  require 1e-7 <= step <= 10.0, (u - x) * (u - x) + (v - y) * (v - y) <= step * step
  require x * (u - x) + y * (v - y) <= length * step * 1.00000001 + 1e-14
  require x.abs() <= length, y.abs() <= length, (u - x).abs() <= 11.0, (v - y).abs() <= 11.0

  spec limit = length + 1.0001 * step + 1e-7
  claim u * u + v * v <= limit * limit
}

pub spec fn is_length(x: F64, y: F64, length: F64) -> Bool {
  0.0 <= length <= 9e6
    and x.abs() <= length + 1e-8
    and y.abs() <= length + 1e-8
    and (length * length - (x * x + y * y)).abs() <= 1e-15 * length * length + 1e-30
}

pub proof fn about_length(x: F64, y: F64) {
  require x.abs() <= 6e6, y.abs() <= 6e6

  claim is_length(x, y, length_of(x, y))
  claim x * x + y * y <= (length_of(x, y) + 1e-7) * (length_of(x, y) + 1e-7)
}

pub proof fn length_at_most(x: F64, y: F64, limit: F64) {
  require x.abs() <= 1e7, y.abs() <= 1e7, 1e-9 <= limit <= 1e8, x * x + y * y <= limit * limit

  claim length_of(x, y) <= limit + 1e-7
}

pub proof fn length_at_least(x: F64, y: F64, limit: F64) {
  require x.abs() <= 1e7, y.abs() <= 1e7, 1e-9 <= limit <= 1e8, x * x + y * y >= limit * limit

  claim length_of(x, y) >= limit - 1e-7
}
