import ../brush { Brush, Canvas, Sample }
import ./helpers { black_pixel, paint, pixel, pixels, white, white_pixel }

const nib = Brush { size: 20.0, hardness: 1.0, tilt_stretch: 3.0 }

// Returns a white canvas with one dab in its middle.
fn dabbed(tilt_x: F64, tilt_y: F64) -> Canvas {
  var canvas = Canvas.new(200, 200, white)
  paint(edit canvas, nib, [Sample(100.5, 100.5, 1.0, tilt_x, tilt_y)])
  canvas
}

test "a nib points the way that a browser's tilts mean" {
  canvas = dabbed(80.0, 40.0)
  expect pixel(canvas, 133, 105) == black_pixel and pixel(canvas, 130, 115) == white_pixel
}

test "tilts of 64 and 64 are a lean of 71 degrees, and not a flat pen" {
  canvas = dabbed(64.0, 64.0)
  expect pixel(canvas, 122, 122) == black_pixel and pixel(canvas, 126, 126) == white_pixel
}

test "with one tilt of 90, the pen lies flat along that axis" {
  canvas = dabbed(90.0, 30.0)
  expect pixel(canvas, 137, 100) == black_pixel and pixel(canvas, 135, 112) == white_pixel
}

test "with two, it lies flat along the diagonal that their signs give" {
  canvas = dabbed(-90.0, 90.0)
  expect pixel(canvas, 74, 126) == black_pixel and pixel(canvas, 126, 126) == white_pixel
}

test "along one axis, the tilt is the lean" {
  canvas = dabbed(60.0, 0.0)
  expect pixel(canvas, 128, 100) == black_pixel and pixel(canvas, 132, 100) == white_pixel
}

// Adding the change in tilt to these starts rounds to just over 90, or just under. Beside another
// tilt of 90, that could turn the nib by 45 degrees or more.
test "a dab that falls on a sample has that sample's tilts" {
  (start, sign) = (each(-89.8, -89.7), each(1.0, -1.0))
  (start_x, start_y) = each((sign * start, 90.0), (90.0 * sign, start))
  var canvas = Canvas.new(200, 200, white)
  samples = [
    Sample(-99.5, 100.5, 1.0, start_x, start_y),
    Sample(100.5, 100.5, 1.0, 90.0 * sign, 90.0),
  ]
  paint(edit canvas, Brush { ..nib, spacing: 10.0 }, samples)
  expect pixels(canvas) == pixels(dabbed(90.0 * sign, 90.0))
}
