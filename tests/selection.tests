import ../brush { Brush, Canvas, Rect }
import ./helpers {
  black_pixel, columns, eraser, finished, hard, in_columns, line, paint, pixel, pixels, white,
  white_pixel,
}
import ./scenes { Scene, width }

// A white canvas whose columns from 80 are selected at 255, from 100 at 128, and from 110 at 0.
fn striped() -> Canvas {
  var canvas = Canvas.new(200, 200, white)
  row = List.filled_by(40, i => if i < 20 { u8(255) } else if i < 30 { 128 } else { 0 })
  canvas.select(columns(80, 120), row.repeat(200))
  canvas
}

fn expect_stripes(canvas: Canvas) {
  expect pixel(canvas, 79, 100) == white_pixel and pixel(canvas, 115, 100) == white_pixel
  expect pixel(canvas, 90, 100) == black_pixel and pixel(canvas, 105, 100) == [127, 127, 127, 255]
}

test "a pixel's byte scales the stroke's opacity, however long it's scrubbed" {
  var canvas = striped()
  paint(edit canvas, hard, line().repeat(10))
  expect_stripes(canvas)

  canvas = striped()
  paint(edit canvas, Brush { ..hard, opacity: 128 }, line().repeat(10))
  expect pixel(canvas, 90, 100) == [127, 127, 127, 255]
  expect pixel(canvas, 105, 100) == [191, 191, 191, 255]

  canvas = striped()
  paint(edit canvas, eraser, line().repeat(10))
  expect pixel(canvas, 105, 100) == [127, 127, 127, 127]
}

test "rectangles are cut to the selection's" {
  var canvas = striped()
  canvas.begin(hard)
  crossed = Rect { left: 80, top: 80, right: 120, bottom: 121 }
  for i, sample in line().repeat(10) {
    expect canvas.add([sample]) == if i == 0 { Rect.empty() } else { crossed }
  }

  expect_stripes(canvas)
  expect canvas.cancel() == crossed
}

test "a selection outlasts finishing and canceling, until it's cleared or replaced" {
  var canvas = striped()
  canvas.begin(hard)
  _ = if each(true, false) { canvas.finish() } else { canvas.cancel() }
  paint(edit canvas, hard, line())
  expect_stripes(canvas)

  before = pixels(canvas)
  if each(true, false) {
    canvas.clear_selection()
  } else {
    canvas.select(columns(79, 80), List.filled(200, 255))
  }

  expect pixels(canvas) == before
  paint(edit canvas, hard, line())
  expect pixel(canvas, 79, 100) == black_pixel
}

test "a smudge drags paint in from outside the selection, and none out" {
  start = in_columns(x => if x < 100 { black_pixel } else { white_pixel })
  var selected = copy start, free = copy start
  selected.select(columns(100, 200), List.filled(100 * 200, 255))
  is_inward = each(true, false)
  samples = if is_inward { line() } else { line().reversed() }
  finger = Brush { ..hard, flow: 0.0, smudge: 1.0 }
  paint(edit selected, finger, samples)
  paint(edit free, finger, samples)
  if is_inward {
    expect pixel(selected, 120, 100) == black_pixel
    expect selected.read(columns(100, 200)) == free.read(columns(100, 200))
  } else {
    expect pixels(selected) == pixels(start) and pixel(free, 80, 100) == white_pixel
  }
}

test "a smudge carries paint across what's unselected, and leaves none there" {
  var canvas = in_columns(x => if x < 60 { black_pixel } else { white_pixel })
  canvas.select(columns(140, 200), List.filled(60 * 200, 255))
  paint(edit canvas, Brush { ..hard, flow: 0.0, smudge: 1.0 }, line())
  expect pixel(canvas, 145, 100) == black_pixel
  expect canvas.read(columns(60, 140)).all(byte => byte == 255)
}

test "a selection with too few or too many bytes is refused, and so is any change during a stroke" {
  var canvas = striped()
  square = Rect { left: 0, top: 0, right: 10, bottom: 10 }
  expect canvas.select(square, List.filled(99, 255)) fails :wrong_byte_count
  expect canvas.select(square, List.filled(101, 255)) fails :wrong_byte_count

  canvas.begin(hard)
  _ = canvas.add(line())
  expect canvas.select(square, List.filled(100, 255)) fails :already_painting
  expect canvas.clear_selection() fails :already_painting
  expect canvas.set_alpha_lock(true) fails :already_painting
  expect not canvas.is_alpha_locked()
  _ = canvas.add(line().repeat(9))
  _ = canvas.finish()
  expect_stripes(canvas)
}

test "an empty selection protects the whole picture" {
  var canvas = striped()
  canvas.select(each(Rect.empty(), columns(100, 100)), [])
  canvas.begin(Brush { ..each(hard, eraser), smudge: each(0.0, 0.5) })
  for sample in line().repeat(10) { expect canvas.add([sample]).is_empty() }
  changed = if each(true, false) { canvas.finish() } else { canvas.cancel() }
  expect changed.is_empty() and pixels(canvas).all(byte => byte == 255)
}

test "an unselected pixel never changes, and one at 255 is as it'd be with no selection" (
  seed: u64,
) {
  scene = Scene.mixed(seed)
  free = pixels(finished(Scene { ..scene, protection: scene.protection.unselected() }))
  for i, byte in pixels(finished(scene)) {
    allowed = scene.protection.allowed(i / 4 % width, i / 4 / width)
    expect allowed > 0 or byte == scene.picture[i]
    expect allowed < 255 or byte == free[i]
  }
}
