import ../brush { Brush, Canvas, Color, Sample }
import ./helpers {
  alphas, clear_pixel, columns, during_and_after, eraser, hard, in_columns, line, paint, pixel,
  pixels, white,
}
import ./scenes { Protection, Scene }

const green = Brush { ..hard, color: Color { red: 0, green: 255, blue: 0 } }

// A locked canvas that's transparent, then a thin blue from column 80, and then red from 120.
fn locked_stripes() -> Canvas {
  var canvas = in_columns(x => {
    if x < 80 { clear_pixel } else if x < 120 { [0, 0, 100, 100] } else { [255, 0, 0, 255] }
  })

  canvas.set_alpha_lock(true)
  canvas
}

fn in_each_stripe(canvas: Canvas) -> List<List<u8>> {
  [60, 100, 140].map(x => pixel(canvas, x, 100))
}

test "paint changes only the color, as the stroke is painted and once it's finished" {
  var canvas = locked_stripes()
  canvas.begin(green)
  _ = canvas.add(line())
  if each(false, true) { _ = canvas.finish() }
  expect in_each_stripe(canvas) == [[0, 0, 0, 0], [0, 100, 0, 100], [0, 255, 0, 255]]
}

test "the opacity and the selection limit it as usual" {
  var canvas = locked_stripes()
  is_selected = each(false, true)
  if is_selected { canvas.select(canvas.bounds(), List.filled(200 * 200, 102)) }
  paint(edit canvas, Brush { ..green, opacity: if is_selected { 255 } else { 102 } }, line())
  expect in_each_stripe(canvas) == [[0, 0, 0, 0], [0, 40, 60, 100], [153, 102, 0, 255]]
}

test "an eraser takes nothing away" {
  var canvas = locked_stripes()
  paint(edit canvas, eraser, line())
  expect pixels(canvas) == pixels(locked_stripes())

  canvas = Canvas.new(200, 200, white)
  canvas.set_alpha_lock(true)
  paint(edit canvas, Brush { ..eraser, smudge: each(0.0, 0.5) }, line())
  expect pixels(canvas).all(byte => byte == 255)
}

test "what's dragged changes only the color, by as much as it's opaque" {
  (from, to, x, expected) = each(
    (140.5, 99.5, 100, [100, 0, 0, 100]),
    (100.5, 141.5, 140, [155, 0, 100, 255]),
    (60.5, 101.5, 100, [0, 0, 100, 100]),
    (100.5, 59.5, 60, [0, 0, 0, 0]),
  )

  var canvas = locked_stripes()
  finger = Brush { ..hard, flow: 0.0, smudge: 1.0, spacing: 1.0 }
  paint(edit canvas, finger, [Sample(from, 100.5), Sample(to, 100.5)])
  expect pixel(canvas, x, 100) == expected.map(byte => u8(byte))
  expect alphas(pixels(canvas)) == alphas(pixels(locked_stripes()))
}

test "the lock can't change during a stroke" {
  was_locked = each(false, true)
  var canvas = locked_stripes()
  canvas.set_alpha_lock(was_locked)
  canvas.select(columns(40, 120), List.filled(80 * 200, 255))
  canvas.begin(green)
  expect canvas.set_alpha_lock(each(false, true)) fails :already_painting
  _ = canvas.add(line())
  _ = canvas.finish()
  paint(edit canvas, green, line())
  expect pixel(canvas, 60, 100) == if was_locked { clear_pixel } else { [0, 255, 0, 255] }
}

test "the lock outlasts strokes and selections, until it's turned off" {
  var canvas = locked_stripes()
  canvas.begin(green)
  _ = if each(true, false) { canvas.finish() } else { canvas.cancel() }
  canvas.select(columns(0, 0), [])
  canvas.clear_selection()
  paint(edit canvas, green, line())
  expect pixel(canvas, 60, 100) == clear_pixel

  before = pixels(canvas)
  canvas.set_alpha_lock(false)
  expect pixels(canvas) == before
  paint(edit canvas, green, line())
  expect pixel(canvas, 60, 100) == [0, 255, 0, 255]
}

test "no brush changes a locked alpha" (seed: u64) {
  scene = Scene.mixed(seed)
  protection = Protection { ..scene.protection, is_locked: true }
  (during, after) = during_and_after(Scene { ..scene, protection })
  expect alphas(during) == alphas(scene.picture)
  expect alphas(after) == alphas(scene.picture)
}

// Loaded pixels aren't checked, and the lock's formula takes these past 255.
test "colors that are above their alphas stop at 255, and are kept if nothing is laid on them" {
  start = in_columns(x => if x < 80 {
    clear_pixel
  } else if x < 120 {
    [255, 255, 255, 1]
  } else {
    [255, 0, 0, 255]
  })

  var canvas = copy start
  canvas.set_alpha_lock(true)
  finger = Brush { ..eraser, smudge: 1.0, spacing: 1.0 }
  paint(edit canvas, finger, [Sample(55.5, 100.5), Sample(96.5, 100.5)])
  expect pixels(canvas) == pixels(start)
  paint(edit canvas, finger, [Sample(100.5, 100.5), Sample(141.5, 100.5)])
  expect pixel(canvas, 140, 100) == [255, 255, 255, 255]
}
