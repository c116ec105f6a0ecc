import math { tau }
import random
import ../brush { Brush, Canvas, Rect, Sample }
import ./helpers { black_pixel, is_gray, paint, pixel, pixels, white, white_pixel }
import ./nibs { leaning_pen }

const nib = Brush { size: 20.0, hardness: 1.0, tilt_stretch: 3.0 }

// Returns a white canvas with one dab in its middle.
fn dabbed(tilt_x: F64, tilt_y: F64) -> Canvas {
  var canvas = Canvas.new(200, 200, white)
  paint(edit canvas, nib, [Sample(100.5, 100.5, 1.0, tilt_x, tilt_y)])
  canvas
}

test "a nib points the way that a browser's tilts mean" {
  canvas = dabbed(80.0, 40.0)
  expect pixel(canvas, 133, 105) == black_pixel and pixel(canvas, 130, 115) == white_pixel
}

test "tilts of 64 and 64 are a lean of 71 degrees, and not a flat pen" {
  canvas = dabbed(64.0, 64.0)
  expect pixel(canvas, 122, 122) == black_pixel and pixel(canvas, 126, 126) == white_pixel
}

test "with one tilt of 90, the pen lies flat along that axis" {
  canvas = dabbed(90.0, 30.0)
  expect pixel(canvas, 137, 100) == black_pixel and pixel(canvas, 135, 112) == white_pixel
}

test "with two, it lies flat along the diagonal that their signs give" {
  canvas = dabbed(-90.0, 90.0)
  expect pixel(canvas, 74, 126) == black_pixel and pixel(canvas, 126, 126) == white_pixel
}

test "along one axis, the tilt is the lean" {
  canvas = dabbed(60.0, 0.0)
  expect pixel(canvas, 128, 100) == black_pixel and pixel(canvas, 132, 100) == white_pixel
}

// Adding the change in tilt to these starts rounds to just over 90, or just under. Beside another
// tilt of 90, that could turn the nib by 45 degrees or more.
test "a dab that falls on a sample has that sample's tilts" {
  (start, sign) = (each(-89.8, -89.7), each(1.0, -1.0))
  (start_x, start_y) = each((sign * start, 90.0), (90.0 * sign, start))
  var canvas = Canvas.new(200, 200, white)
  samples = [
    Sample(-99.5, 100.5, 1.0, start_x, start_y),
    Sample(100.5, 100.5, 1.0, 90.0 * sign, 90.0),
  ]
  paint(edit canvas, Brush { ..nib, spacing: 10.0 }, samples)
  expect pixels(canvas) == pixels(dabbed(90.0 * sign, 90.0))
}

// Returns a white canvas with a stroke of a nib that's under a pixel wide below a pressure of 0.25.
fn lettered(samples: [Sample]) -> Canvas {
  var canvas = Canvas.new(200, 200, white)
  paint(edit canvas, Brush { size: 4.0, hardness: 1.0, tilt_stretch: 20.0 }, samples)
  canvas
}

// Returns the box around the pixels that aren't white.
fn marked(canvas: Canvas) -> Rect {
  var box = Rect.empty()
  for i, byte in pixels(canvas) {
    (x, y) = (i / 4 % 200, i / 4 / 200)
    if byte < 255 {
      box = box.union(Rect { left: x, top: y, right: x + 1, bottom: y + 1 })
    }
  }

  box
}

test "a stroke across a fine nib narrows with the pressure" {
  (pressure, left, right) = each((0.25, 80, 121), (0.1, 92, 109), (0.05, 96, 105))
  canvas = lettered([50.5, 150.5].map(y => Sample(100.5, y, pressure, 90.0, 0.0)))
  box = marked(canvas)
  expect box.left == left and box.right == right
  if pressure == 0.1 {
    expect is_gray(canvas, 100, 100, 39) and is_gray(canvas, 104, 100, 94)
  }

  if pressure == 0.05 { expect is_gray(canvas, 100, 100, 108) }
}

test "a dab that's under a pixel wide keeps its length, whichever way it lies" {
  level = lettered([Sample(100.5, 100.5, 0.1, 90.0, 0.0)])
  expect marked(level) == Rect { left: 92, top: 100, right: 109, bottom: 101 }
  expect is_gray(level, 100, 100, 153) and is_gray(level, 104, 100, 202)

  turned = lettered([Sample(100.5, 100.5, 0.1, 0.0, 90.0)])
  expect marked(turned) == Rect { left: 100, top: 92, right: 101, bottom: 109 }
  for i in 92..109 { expect pixel(turned, 100, i) == pixel(level, i, 100) }
}

test "one that's under a pixel long too is a pixel, and as faint as its area is small" {
  (pressure, tilt, gray) = each((0.01, 90.0, 246), (0.1, 0.0, 214))
  canvas = lettered([Sample(100.5, 100.5, pressure, tilt, 0.0)])
  expect marked(canvas) == Rect { left: 100, top: 100, right: 101, bottom: 101 }
  expect is_gray(canvas, 100, 100, gray)
}

test "any thin dab looks like one a pixel wide, of its own length and with its own ink" (
  seed: u64,
) {
  var rng = random.new(seed)
  (width, pressure) = ((-5.0 * rng.float()).exp2(), 0.01 + 0.99 * rng.float())
  (tilt_stretch, lean) = ((9.0 * rng.float() - 2.0).exp2(), 1.0 + 88.0 * rng.float())
  firm = leaning_pen(20.0 + rng.float(), 20.0 + rng.float(), lean, tau * rng.float())
  brush = Brush { size: width / pressure, hardness: rng.float(), tilt_stretch }
  var thin = Canvas.new(40, 40)
  paint(edit thin, brush, [Sample(firm.x, firm.y, pressure, firm.tilt_x, firm.tilt_y)])

  length = width * (1.0 + tilt_stretch * lean / 90.0)
  drawn = max(length, 1.0)
  (stretch, flow) = ((drawn - 1.0) * 90.0 / lean, width * (length / drawn))
  var wide = Canvas.new(40, 40)
  paint(edit wide, Brush { ..brush, size: 1.0, tilt_stretch: stretch, flow }, [firm])

  expected = pixels(wide)
  for i, byte in pixels(thin) { expect (Int(byte) - expected[i]).abs() <= 1 }
}
