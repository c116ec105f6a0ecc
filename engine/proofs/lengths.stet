// Geometry that survives rounding. The prover can multiply out squares, so each fact about lengths
// is first stated about those.

pub spec fn length_of(x: F64, y: F64) -> F64 {
  opaque

  (x * x + y * y).sqrt()
}

// (u, v) is nearly a fraction of (x, y), and so is its length.
pub proof fn length_scales(x: F64, y: F64, fraction: F64, u: F64, v: F64) {
  require x.abs() <= 2.1e6, y.abs() <= 2.1e6, 0.0 <= fraction <= 1.0
  require (u - x * fraction).abs() <= 1e-7, (v - y * fraction).abs() <= 1e-7

  claim (length_of(u, v) - fraction * length_of(x, y)).abs() <= 2e-6

  scales_exactly(x, y, fraction)
  moves_little(u, v, x * fraction, y * fraction)
  moves_little(x * fraction, y * fraction, u, v)
  about_length(x, y)
  about_length(u, v)
  about_length(x * fraction, y * fraction)
  errors_add_up(length_of(u, v), length_of(x * fraction, y * fraction), fraction * length_of(x, y))
}

proof fn errors_add_up(a: F64, b: F64, c: F64) {
  require 0.0 <= a <= 5e6, 0.0 <= b <= 5e6, a <= b + 1e-6, b <= a + 1e-6, (b - c).abs() <= 5e-7

  claim (a - c).abs() <= 2e-6
}

proof fn scales_exactly(x: F64, y: F64, fraction: F64) {
  require x.abs() <= 2.1e6, y.abs() <= 2.1e6, 0.0 <= fraction <= 1.0

  claim (length_of(x * fraction, y * fraction) - fraction * length_of(x, y)).abs() <= 5e-7

  spec length = length_of(x, y)
  about_length(x, y)
  about_length(x * fraction, y * fraction)
  square_scales(x, y, fraction, length)
  length_at_most(x * fraction, y * fraction, length * fraction + 1e-7)
  if length * fraction >= 2e-7 {
    length_at_least(x * fraction, y * fraction, length * fraction - 1e-7)
  }
}

proof fn moves_little(u: F64, v: F64, x: F64, y: F64) {
  require x.abs() <= 2.2e6, y.abs() <= 2.2e6, (u - x).abs() <= 2e-7, (v - y).abs() <= 2e-7

  claim length_of(u, v) <= length_of(x, y) + 1e-6

  about_length(x, y)
  square_moves_little(u, v, x, y, length_of(x, y))
  length_at_most(u, v, length_of(x, y) + 8e-7)
}

spec fn is_length(x: F64, y: F64, length: F64) -> Bool {
  0.0 <= length <= 5e6
    and x.abs() <= length + 1e-8
    and y.abs() <= length + 1e-8
    and (length * length - (x * x + y * y)).abs() <= 1e-15 * length * length + 1e-30
}

proof fn about_length(x: F64, y: F64) {
  require x.abs() <= 3e6, y.abs() <= 3e6

  claim is_length(x, y, length_of(x, y))
}

proof fn square_scales(x: F64, y: F64, fraction: F64, length: F64) {
  require x.abs() <= 3e6, y.abs() <= 3e6, 0.0 <= fraction <= 1.0, is_length(x, y, length)

  spec square = (x * fraction) * (x * fraction) + (y * fraction) * (y * fraction)
  spec scaled = length * fraction
  claim square <= (scaled + 1e-7) * (scaled + 1e-7)
  claim if scaled >= 2e-7 { square >= (scaled - 1e-7) * (scaled - 1e-7) }
}

proof fn square_moves_little(u: F64, v: F64, x: F64, y: F64, length: F64) {
  require x.abs() <= 3e6, y.abs() <= 3e6, (u - x).abs() <= 2e-7, (v - y).abs() <= 2e-7
  require is_length(x, y, length)

  claim u * u + v * v <= (length + 8e-7) * (length + 8e-7)
}

proof fn length_at_most(x: F64, y: F64, limit: F64) {
  require x.abs() <= 1e7, y.abs() <= 1e7, 1e-9 <= limit <= 1e8, x * x + y * y <= limit * limit

  claim length_of(x, y) <= limit + 1e-7
}

proof fn length_at_least(x: F64, y: F64, limit: F64) {
  require x.abs() <= 1e7, y.abs() <= 1e7, 1e-9 <= limit <= 1e8, x * x + y * y >= limit * limit

  claim length_of(x, y) >= limit - 1e-7
}
