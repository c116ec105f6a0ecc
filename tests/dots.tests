// Dotted lines. Most end where a dab is due, so that rounding decides which side of it they're on.

import math { tau }
import random
import ../brush { Brush, Canvas, Sample }
import ./helpers { black_pixel, each_scene, is_gray, paint, pixel, pixels, white, white_pixel }
import ./scenes { Scene }

// Its gap works out as 55.00000000000001.
const dots = Brush { size: 50.0, spacing: 1.1, hardness: 1.0, flow: 0.4 }

fn ruled(columns: [F64]) -> List<Sample> { columns.map(x => Sample(x, 100.0)) }

test "a line that's two gaps long ends with a dot, which a screen is told of" {
  var canvas = Canvas.new(200, 200, white)
  var screen = pixels(canvas)
  canvas.begin(dots)
  changed = canvas.add(ruled([20.0, each(130.0, 129.999_999, 130.000_001)]))
  canvas.refresh(changed, edit screen)
  last = canvas.finish()
  canvas.refresh(last, edit screen)
  for x in [20, 75, 130] { expect is_gray(canvas, x, 100, 153) }
  expect screen == pixels(canvas)
}

test "one that's a thousandth of a pixel short doesn't" {
  var canvas = Canvas.new(200, 200, white)
  paint(edit canvas, dots, ruled([20.0, 129.999]))
  expect is_gray(canvas, 75, 100, 153) and pixel(canvas, 130, 100) == white_pixel
}

test "a sample on the way that's on a dot neither loses it nor doubles it" {
  var canvas = Canvas.new(200, 200, white)
  canvas.begin(dots)
  for batch in ruled([20.0, 130.0, 185.0]).chunks(each(1, 3)) { _ = canvas.add(batch) }
  _ = canvas.finish()
  for x in [20, 75, 130, 185] { expect is_gray(canvas, x, 100, 153) }
}

// The line ends on the middle pixel. Its dots don't touch, so that pixel shows just the last one.
test "any line that's a whole number of gaps long ends with one dot" (seed: u64) {
  var rng = random.new(seed)
  brush = Brush { ..dots, size: F64(20 + rng.below(200)), spacing: F64(11 + rng.below(40)) / 10.0 }
  pressure = F64(1 + rng.below(10)) / 10.0
  turn = tau * if rng.below(2) == 0 { F64(rng.below(8)) / 8.0 } else { rng.float() }
  (gaps, steps) = (1 + rng.below(30), 1 + rng.below(30))
  (short, alpha) = each((0.0, 102), (1e-6, 102), (-1e-6, 102), (1e-3, 0))

  length = F64(gaps) * brush.spacing * brush.size * pressure - short
  samples = List.filled_by(steps + 1, i => {
    to_go = length * F64(steps - i) / F64(steps)
    Sample(4.5 - to_go * turn.cos(), 4.5 - to_go * turn.sin(), pressure)
  })

  var canvas = Canvas.new(9, 9)
  paint(edit canvas, brush, samples)
  expect pixel(canvas, 4, 4)[3] == alpha
}

// So that dab smudges like any other, and counts as a tap's dot if it's firm enough.
test "any stroke looks the same if it ends just short of a dab, or just past it" (seed: u64) {
  scene = each_scene(seed)
  (short, past) = (redrawn(scene.to_next_dab(-1e-6)), redrawn(scene.to_next_dab(1e-6)))
  for i, byte in short { expect (Int(byte) - past[i]).abs() <= 1 }
}

// Returns what a screen shows of a stroke, if it only redraws the rectangles that are returned.
fn redrawn(scene: Scene) -> List<u8> {
  var canvas = scene.start(), screen = copy scene.picture
  changed = canvas.add(scene.samples)
  canvas.refresh(changed, edit screen)
  last = canvas.finish()
  canvas.refresh(last, edit screen)
  screen
}

test "pressing or lifting in place at the end of a line leaves its last dot as it was due" {
  brush = Brush { ..dots, size: 100.0 }
  rest = each(0.0, 0.5, 1.0)
  var canvas = Canvas.new(200, 200, white)
  moves = [(20.0, 0.5), (130.0, 0.5), (130.0, rest)]
  paint(edit canvas, brush, moves.map(((x, pressure)) => Sample(x, 100.0, pressure)))
  expect is_gray(canvas, 130, 100, 153) and is_gray(canvas, 150, 100, 153)
  expect pixel(canvas, 160, 100) == white_pixel
}

test "the spacing carries on while the pen is off the canvas" {
  var canvas = Canvas.new(200, 200, white)
  corners = [(150.5, 50.5), (250.5, 50.5), (250.5, 160.5), (110.5, 160.5)]
  brush = Brush { size: 10.0, spacing: 3.0, hardness: 1.0 }
  paint(edit canvas, brush, corners.map(((x, y)) => Sample(x, y)))
  for x in [150, 180] { expect pixel(canvas, x, 50) == black_pixel }
  for x in [190, 160, 130] { expect pixel(canvas, x, 160) == black_pixel }
  for x in [175, 145] { expect pixel(canvas, x, 160) == white_pixel }
}
