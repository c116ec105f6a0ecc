import ../brush { Brush, Canvas, Rect }
import ./helpers {
  black_pixel, each_scene, eraser, finished, hard, line, paint, pixel, pixels, red, white,
}
import ./scenes { height, width }

const box = Rect { left: 30, top: 80, right: 171, bottom: 121 }

test "writing what was read before and after a stroke undoes and redoes it" {
  var canvas = Canvas.new(200, 200, white)
  before = canvas.read(box)
  paint(edit canvas, hard, line())
  (after, painted) = (canvas.read(box), pixels(canvas))

  _ = canvas.write(box, before)
  expect pixels(canvas).all(byte => byte == 255)
  _ = canvas.write(box, after)
  expect pixels(canvas) == painted and pixel(canvas, 100, 100) == black_pixel
}

test "undoing an eraser leaves opaque pixels to paint on" {
  var canvas = Canvas.new(200, 200, white)
  before = canvas.read(box)
  paint(edit canvas, eraser, line())
  _ = canvas.write(box, before)
  expect pixels(canvas).all(byte => byte == 255)

  paint(edit canvas, Brush { ..hard, color: red, opacity: 102 }, line())
  expect pixel(canvas, 100, 100) == [255, 153, 153, 255]
}

// This is README.md's way, with a second canvas that's kept one stroke behind.
test "any stroke is undone and redone by the rectangles that it returned" (seed: u64) {
  scene = each_scene(seed)
  var canvas = scene.start(), behind = Canvas.from_premultiplied(width, height, scene.picture)
  var area = Rect.empty()
  for sample in scene.samples { area = area.union(canvas.add([sample])) }
  area = area.union(canvas.finish())
  (before, after, painted) = (behind.read(area), canvas.read(area), pixels(canvas))
  _ = behind.write(area, after)
  expect pixels(behind) == painted

  _ = canvas.write(area, before)
  expect pixels(canvas) == scene.picture
  _ = canvas.write(area, after)
  expect pixels(canvas) == painted
}

test "any stroke is undone by the whole picture, though that covers what's protected" (seed: u64) {
  scene = each_scene(seed)
  var canvas = finished(scene)
  _ = canvas.write(canvas.bounds(), scene.picture)
  expect pixels(canvas) == scene.picture
}
