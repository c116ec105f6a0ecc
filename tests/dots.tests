// Paths that end where a dab is due, where rounding decides which side of it they're on.

import ../brush { Brush, Canvas, Sample }
import ./helpers { is_gray, paint, pixel, pixels, white, white_pixel }

// Its gap works out as 55.00000000000001.
const dots = Brush { size: 50.0, spacing: 1.1, hardness: 1.0, flow: 0.4 }

fn ruled(columns: [F64]) -> List<Sample> { columns.map(x => Sample(x, 100.0)) }

test "a line that's two gaps long ends with a dot, which a screen is told of" {
  var canvas = Canvas.new(200, 200, white)
  var screen = pixels(canvas)
  canvas.begin(dots)
  changed = canvas.add(ruled([20.0, each(130.0, 129.999_999, 130.000_001)]))
  canvas.refresh(changed, edit screen)
  last = canvas.finish()
  canvas.refresh(last, edit screen)
  for x in [20, 75, 130] { expect is_gray(canvas, x, 100, 153) }
  expect screen == pixels(canvas)
}

test "one that's a thousandth of a pixel short doesn't" {
  var canvas = Canvas.new(200, 200, white)
  paint(edit canvas, dots, ruled([20.0, 129.999]))
  expect is_gray(canvas, 75, 100, 153) and pixel(canvas, 130, 100) == white_pixel
}

test "a sample on the way that's on a dot neither loses it nor doubles it" {
  var canvas = Canvas.new(200, 200, white)
  canvas.begin(dots)
  for batch in ruled([20.0, 130.0, 185.0]).chunks(each(1, 3)) { _ = canvas.add(batch) }
  _ = canvas.finish()
  for x in [20, 75, 130, 185] { expect is_gray(canvas, x, 100, 153) }
}
