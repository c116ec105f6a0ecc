// Compares the engine with the plain one, byte for byte.

import random
import ../brush { Brush, Canvas, Color, Sample }
import ./helpers { each_scene, pixels }
import ./plain { PlainStroke }
import ./scenes { Protection, any_picture, any_protection, height, width }

const teal = Color { red: 10, green: 150, blue: 170 }

fn noisy(across: Int, down: Int, is_opaque: Bool) -> Canvas {
  var rng = random.new(1)
  Canvas.from_premultiplied(across, down, any_picture(edit rng, across * down, is_opaque))
}

fn expect_plain_stroke(
  edit canvas: Canvas,
  brush: Brush,
  samples: [Sample],
  protection: Protection = Protection {},
) {
  var screen = pixels(canvas)
  var plain = PlainStroke(screen, canvas.bounds(), protection, brush)
  protection.set_on(edit canvas)
  canvas.begin(brush)
  for batch in samples.chunks(4) {
    changed = canvas.add(batch)
    expect changed == plain.add(batch)
    canvas.refresh(changed, edit screen)
  }

  expect screen == plain.pixels()
  expect canvas.finish() == plain.lift()
  expect pixels(canvas) == plain.pixels()
}

test "a random stroke is exactly the plain one" (seed: u64, is_opaque: Bool) {
  scene = each_scene(seed)
  var canvas = noisy(width, height, is_opaque)
  expect_plain_stroke(edit canvas, scene.brush, scene.samples, scene.protection)
}

test "so is one on a canvas of any small size" (seed: u64, across: u8, down: u8, is_opaque: Bool) {
  scene = each_scene(seed)
  var canvas = noisy(across % 70, down % 20, is_opaque)
  samples = scene.samples.map(s => Sample(s.x / 3.0, s.y / 4.0, s.pressure, s.tilt_x, s.tilt_y))
  var rng = random.new(seed)
  protection = if scene.protection == Protection {} {
    Protection {}
  } else {
    any_protection(edit rng, canvas.bounds())
  }

  expect_plain_stroke(edit canvas, scene.brush, samples, protection)
}

test "so is one that ends a hair short of a dab" (seed: u64, is_opaque: Bool) {
  scene = each_scene(seed).to_next_dab(-1e-6)
  var canvas = noisy(width, height, is_opaque)
  expect_plain_stroke(edit canvas, scene.brush, scene.samples, scene.protection)
}

// Whole pixels put the rim of nearly every dab on a line of pixel centers, so that it's trimmed.
test "so is a mouse's" (seed: u64, is_opaque: Bool) {
  scene = each_scene(seed)
  size = 2.0 * (scene.brush.size / 2.0).ceil()
  brush = Brush { ..scene.brush, size, spacing: (scene.brush.spacing * size).ceil() / size }
  samples = scene.samples.map(s => Sample(s.x.round(), scene.samples[0].y.round()))
  var canvas = noisy(width, height, is_opaque)
  expect_plain_stroke(edit canvas, brush, samples, scene.protection)
}

// A curve that crosses itself, with changing pressure and tilt.
fn curve(count: Int) -> List<Sample> {
  List.filled_by(count, i => {
    turn = F64(i) / 3.0
    (x, y) = (70.0 + 60.0 * turn.sin(), 45.0 + 30.0 * (2.0 * turn).sin())
    Sample(x, y, 0.65 + 0.35 * turn.cos(), 50.0 * turn.cos(), 40.0 * turn.sin())
  })
}

test "so are a painter's strokes" {
  brush = each(
    Brush { size: 3.0, spacing: 0.05, hardness: 0.9 },
    Brush { size: 12.0, flow: 0.4, grain: 0.8, tilt_stretch: 1.0 },
    Brush { size: 60.0, hardness: 0.8, opacity: 200 },
    Brush { size: 300.0, spacing: 0.05, hardness: 0.1, flow: 0.7, grain: 0.3, opacity: 60 },
    Brush { size: 50.0, flow: 0.0, smudge: 0.8, hardness: 0.9 },
    Brush { size: 150.0, flow: 0.1, smudge: 0.6, grain: 0.5, tilt_stretch: 0.5, opacity: 180 },
  )

  var canvas = noisy(width, height, true)
  expect_plain_stroke(edit canvas, Brush { ..brush, color: teal }, curve(14))
}

// F32s are coarsest here, so this is where a shortcut would misjudge which pixels are inside.
test "so is the hard rim of the largest dab" {
  (smudge, tilt_stretch) = (each(0.0, 0.5), each(0.0, 0.001))
  brush = Brush { size: 1e6, color: teal, hardness: 1.0, flow: 0.9, smudge, tilt_stretch }
  (x, y) = each((-499_950.3, 30.0), (300_040.1, 400_040.7))
  var canvas = noisy(width, height, false)
  expect_plain_stroke(edit canvas, brush, [Sample(x, y, 1.0, 0.8, -0.6)])
}

// A dab this large is cut into jobs. A short step down cuts its chains, and a long one has many.
test "so is a wide smudge, whichever way it moves" {
  (across, down) = each((9, 0), (-70, 0), (3, 1), (0, -1), (-5, 7), (64, -40))
  brush = Brush { size: 170.0, color: teal, flow: 0.1, smudge: 0.9, hardness: 0.7 }
  spacing = F64(across).hypot(F64(down)) / brush.size
  end = Sample(70.5 + 1.1 * F64(across), 70.5 + 1.1 * F64(down))
  var canvas = noisy(200, 190, down > 0)
  expect_plain_stroke(edit canvas, Brush { ..brush, spacing }, [Sample(70.5, 70.5), end])
}

// Its tip is just short of a line of pixel centers, and rounding to F32 can take it past them.
test "so is a dab whose rim is a close call" {
  size = 900_000.0 + 0.017 * F64(each(0..4))
  smudge = each(0.0, 0.5)
  brush = Brush { size, color: teal, hardness: 1.0, smudge, spacing: 1e-6, tilt_stretch: 0.3 }
  far = F64(each(5..9)) + 0.4999 - 1.3 * (size / 2.0 + 0.5)
  samples = each(
    [Sample(far, 3.0, tilt_x: 90.0), Sample(far, 9.0, tilt_x: 90.0)],
    [Sample(3.0, far, tilt_y: 90.0), Sample(9.0, far, tilt_y: 90.0)],
  )

  var canvas = noisy(16, 16, true)
  expect_plain_stroke(edit canvas, brush, samples)
}
