// The ends of each range, which random scenes don't reach.

import ../brush { Brush, Canvas, Sample }
import ./helpers { paint, pixel, pixels, red, white }

test "the largest brush covers the canvas from far away" {
  var canvas = Canvas.new(70, 70, white)
  brush = Brush { size: 1e6, hardness: 1.0, color: red, smudge: each(0.0, 1.0) }
  paint(edit canvas, brush, [Sample(-1e6, -1e6), Sample(-250_000.0, -250_000.0)])
  expect pixels(canvas) == red.rgba().repeat(70 * 70)
}

test "the longest dab is a thin line right across the canvas" {
  var canvas = Canvas.new(200, 200)
  brush = Brush { size: 3.0, hardness: 1.0, tilt_stretch: 1e6 }
  paint(edit canvas, brush, [Sample(-200_000.0, -200_000.0, 1.0, 90.0, 90.0)])
  for i in 0..195 {
    expect pixel(canvas, i, i)[3] == 255 and pixel(canvas, i + 4, i)[3] == 0
  }
}

test "any mix of extreme settings keeps to the ceiling" {
  (size, spacing) = each((5e-324, 5e-324), (5e-324, 1e6), (1e6, 5e-324), (1e6, 1e6))
  brush = Brush { size, spacing, opacity: 9, tilt_stretch: each(0.0, 1e6), smudge: each(0.0, 1.0) }
  tilt = each(5e-324, -90.0)
  var canvas = Canvas.new(8, 8)
  paint(edit canvas, brush, [Sample(-2.0, 0.0, 0.0, tilt, 0.0), Sample(9.0, 8.0, 1.0, tilt, tilt)])
  expect pixels(canvas).all(byte => byte <= 9)
}

// The paper repeats every 256 pixels, and these steps are exact in binary, so nothing should
// differ.
test "a stroke looks the same at the far end of the widest or tallest canvas" {
  (right, down) = each((999_936, 0), (0, 999_936))
  (across, along) = if right > 0 { (64, 2) } else { (2, 64) }
  var canvas = Canvas.new(right + across, down + along)
  brush = Brush { size: 32.0, spacing: 0.25, flow: 0.5, grain: 0.6, smudge: each(0.0, 0.5) }
  for (x, y) in [(0, 0), (right, down)] {
    (start_x, start_y) = (F64(x + across / 2) - 0.25, F64(y + along / 2) - 0.25)
    (end_x, end_y) = if right > 0 { (start_x + 8.0, start_y) } else { (start_x, start_y + 8.0) }
    paint(edit canvas, brush, [Sample(start_x, start_y), Sample(end_x, end_y)])
  }

  near = canvas.read(canvas.bounds().clip(0, 0, across, along))
  expect near.any(byte => byte > 100)
  expect canvas.read(canvas.bounds().clip(right, down, 1_000_000, 1_000_000)) == near
}
