// Rules the longest lines that end on a canvas, with the closest dabs. Each dab is measured from
// the last, so this is where their rounding adds up to the most.

import ../brush { Brush, Canvas, Sample }

// Returns the alpha where a line ends, if it's `past` a whole number of gaps long.
fn last_alpha(gap: F64, past: F64) -> Int {
  var canvas = Canvas.new(1_000_000, 1)
  length = (1_999_990.0 / gap).floor() * gap + past
  canvas.begin(Brush { size: 1.0, spacing: gap, flow: 0.4 })
  _ = canvas.add([Sample(999_999.5 - length, 0.5), Sample(999_999.5, 0.5)])
  _ = canvas.finish()
  canvas.read(canvas.bounds().clip(999_999, 0, 1_000_000, 1))[3]
}

fn main() -> u8 {
  for gap in [0.251, 0.26, 0.27, 0.3, 0.35, 1.1] {
    (with_dot, without) = (last_alpha(gap, 0.002), last_alpha(gap, -0.002))
    if with_dot - without < 20
        or (last_alpha(gap, -1e-6) - with_dot).abs() > 1
        or (last_alpha(gap, -1e-3) - without).abs() > 1 {
      Console.print("with gaps of {gap}, the last dot is wrong")
      return 1
    }
  }

  0
}
