// Lines and dabs that are a pixel wide, or less.

import math { tau }
import random
import ../brush { Brush, Canvas, Rect, Sample }
import ./helpers { black_pixel, hard, is_gray, paint, pixel, pixels, white, white_pixel }
import ./nibs { leaning_pen }

test "a fine line is one black row on the pixels' centers, and two dark ones between them" {
  var centered = Canvas.new(200, 200, white), between = Canvas.new(200, 200, white)
  fine = Brush { ..hard, size: 1.0 }
  paint(edit centered, fine, [Sample(20.0, 100.5), Sample(180.0, 100.5)])
  expect pixel(centered, 100, 100) == black_pixel
  expect pixel(centered, 100, 99) == white_pixel and pixel(centered, 100, 101) == white_pixel

  paint(edit between, fine, [Sample(20.0, 100.0), Sample(180.0, 100.0)])
  expect is_gray(between, 100, 99, 16) and is_gray(between, 100, 100, 16)
  expect pixel(between, 100, 98) == white_pixel and pixel(between, 100, 101) == white_pixel
}

// Returns a white canvas with a stroke of a nib that's under a pixel wide below a pressure of 0.25.
fn lettered(samples: [Sample]) -> Canvas {
  var canvas = Canvas.new(200, 200, white)
  paint(edit canvas, Brush { size: 4.0, hardness: 1.0, tilt_stretch: 20.0 }, samples)
  canvas
}

// Returns the box around the pixels that aren't white.
fn marked(canvas: Canvas) -> Rect {
  var box = Rect.empty()
  for i, byte in pixels(canvas) {
    (x, y) = (i / 4 % 200, i / 4 / 200)
    if byte < 255 {
      box = box.union(Rect { left: x, top: y, right: x + 1, bottom: y + 1 })
    }
  }

  box
}

test "a stroke across a fine nib narrows with the pressure" {
  (pressure, left, right) = each((0.25, 80, 121), (0.1, 92, 109), (0.05, 96, 105))
  canvas = lettered([50.5, 150.5].map(y => Sample(100.5, y, pressure, 90.0, 0.0)))
  box = marked(canvas)
  expect box.left == left and box.right == right
  if pressure == 0.1 {
    expect is_gray(canvas, 100, 100, 39) and is_gray(canvas, 104, 100, 94)
  }

  if pressure == 0.05 { expect is_gray(canvas, 100, 100, 108) }
}

test "a dab that's under a pixel wide keeps its length, whichever way it lies" {
  level = lettered([Sample(100.5, 100.5, 0.1, 90.0, 0.0)])
  expect marked(level) == Rect { left: 92, top: 100, right: 109, bottom: 101 }
  expect is_gray(level, 100, 100, 153) and is_gray(level, 104, 100, 202)

  turned = lettered([Sample(100.5, 100.5, 0.1, 0.0, 90.0)])
  expect marked(turned) == Rect { left: 100, top: 92, right: 101, bottom: 109 }
  for i in 92..109 { expect pixel(turned, 100, i) == pixel(level, i, 100) }
}

test "one that's under a pixel long too is a pixel, and as faint as its area is small" {
  (pressure, tilt, gray) = each((0.01, 90.0, 246), (0.1, 0.0, 214))
  canvas = lettered([Sample(100.5, 100.5, pressure, tilt, 0.0)])
  expect marked(canvas) == Rect { left: 100, top: 100, right: 101, bottom: 101 }
  expect is_gray(canvas, 100, 100, gray)
}

test "any thin dab looks like one a pixel wide, of its own length and with its own ink" (
  seed: u64,
) {
  var rng = random.new(seed)
  (width, pressure) = ((-5.0 * rng.float()).exp2(), 0.01 + 0.99 * rng.float())
  (tilt_stretch, lean) = ((9.0 * rng.float() - 2.0).exp2(), 1.0 + 88.0 * rng.float())
  firm = leaning_pen(20.0 + rng.float(), 20.0 + rng.float(), lean, tau * rng.float())
  brush = Brush { size: width / pressure, hardness: rng.float(), tilt_stretch }
  var thin = Canvas.new(40, 40)
  paint(edit thin, brush, [Sample(firm.x, firm.y, pressure, firm.tilt_x, firm.tilt_y)])

  length = width * (1.0 + tilt_stretch * lean / 90.0)
  drawn = max(length, 1.0)
  (stretch, flow) = ((drawn - 1.0) * 90.0 / lean, width * (length / drawn))
  var wide = Canvas.new(40, 40)
  paint(edit wide, Brush { ..brush, size: 1.0, tilt_stretch: stretch, flow }, [firm])

  expected = pixels(wide)
  for i, byte in pixels(thin) { expect (Int(byte) - expected[i]).abs() <= 1 }
}
