import random
import ../brush { Brush, Canvas, Rect }
import ./helpers {
  black_pixel, clear_pixel, columns, each_scene, hard, in_columns, line, paint, pixel, pixels,
  white, white_pixel,
}
import ./plain { written }
import ./scenes { Scene, any_area, any_picture, height, width }

const square = Rect { left: 10, top: 20, right: 12, bottom: 22 }
const patch: List<u8> = [255, 0, 0, 255, 0, 128, 0, 128, 0, 0, 0, 0, 1, 2, 3, 4]

test "a patch replaces its pixels with no blending, on a transparent canvas or a white one" {
  is_white = each(false, true)
  var canvas = if is_white { Canvas.new(200, 200, white) } else { Canvas.new(200, 200) }
  var screen = pixels(canvas)
  changed = canvas.write(square, patch)
  expect changed == square
  expect pixel(canvas, 10, 20) == [255, 0, 0, 255] and pixel(canvas, 11, 20) == [0, 128, 0, 128]
  expect pixel(canvas, 10, 21) == [0, 0, 0, 0] and pixel(canvas, 11, 21) == [1, 2, 3, 4]

  background = if is_white { white_pixel } else { clear_pixel }
  expect pixels(canvas) == written(background.repeat(200 * 200), canvas.bounds(), square, patch)
  canvas.refresh(changed, edit screen)
  expect screen == pixels(canvas)
}

test "a patch isn't checked for being premultiplied" {
  var canvas = Canvas.new(200, 200, white)
  bytes = [u8(200), 100, 50, 0].repeat(4)
  _ = canvas.write(square, bytes)
  expect canvas.read(square) == bytes
}

test "a smudge drags written pixels like loaded ones, and canceling it leaves them as written" {
  var canvas = Canvas.new(200, 200, white)
  _ = canvas.write(columns(0, 100), black_pixel.repeat(100 * 200))
  var loaded = in_columns(x => if x < 100 { black_pixel } else { white_pixel })
  finger = Brush { ..hard, flow: 0.0, smudge: 1.0 }
  canvas.begin(finger)
  _ = canvas.add(line())
  expect pixel(canvas, 120, 100) == black_pixel
  if each(false, true) {
    _ = canvas.cancel()
  } else {
    _ = canvas.finish()
    paint(edit loaded, finger, line())
  }

  expect pixels(canvas) == pixels(loaded)
}

test "a patch that doesn't fit its rectangle is refused, and changes nothing" {
  var canvas = Canvas.new(200, 200, white)
  expect canvas.write(square, patch[..15]) fails :wrong_byte_count
  expect canvas.write(square, patch + [0]) fails :wrong_byte_count
  expect canvas.write(Rect.empty(), patch) fails :wrong_byte_count
  expect pixels(canvas).all(byte => byte == 255)
}

test "a write is refused during a stroke, which finishes with its usual pixels" {
  var canvas = Canvas.new(200, 200, white), usual = Canvas.new(200, 200, white)
  canvas.begin(hard)
  _ = canvas.add(line()[..1])
  expect canvas.write(square, patch) fails :already_painting
  expect canvas.write(Rect.empty(), []) fails :already_painting
  _ = canvas.add(line()[1..])
  _ = canvas.finish()
  paint(edit usual, hard, line())
  expect pixels(canvas) == pixels(usual)
}

test "an empty patch changes nothing, and returns an empty rectangle" {
  var canvas = Canvas.new(200, 200, white)
  area = each(Rect { left: 5, top: 5, right: 5, bottom: 5 }, columns(200, 200))
  expect canvas.write(area, []).is_empty()
  expect pixels(canvas).all(byte => byte == 255)
}

test "any patch changes just its own pixels, which then paint like loaded ones" (seed: u64) {
  scene = each_scene(seed)
  var canvas = Canvas.from_premultiplied(width, height, scene.picture)
  var rng = random.new(seed +% 1)
  area = any_area(edit rng, canvas.bounds())
  is_opaque = rng.below(2) == 0
  bytes = any_picture(edit rng, area.width() * area.height(), is_opaque)
  picture = written(scene.picture, canvas.bounds(), area, bytes)
  expect canvas.write(area, bytes) == area
  expect pixels(canvas) == picture

  var loaded = Scene { ..scene, picture }.start()
  scene.protection.set_on(edit canvas)
  canvas.begin(scene.brush)
  expect canvas.add(scene.samples) == loaded.add(scene.samples)
  expect canvas.finish() == loaded.finish()
  expect pixels(canvas) == pixels(loaded)
}

test "a write that would change an unselected pixel is refused whole, until the selection goes" {
  var canvas = Canvas.new(200, 200, white)
  area = each(square, Rect { ..square, right: 11 }, Rect.empty())
  canvas.select(area, [u8(255), 255, 255, 0][..area.width() * area.height()])
  expect canvas.write(square, patch) fails :protected
  expect pixels(canvas).all(byte => byte == 255)

  canvas.clear_selection()
  _ = canvas.write(square, patch)
  expect canvas.read(square) == patch
}

test "a write replaces partly selected pixels whole, and may cover others that it leaves alone" {
  var canvas = Canvas.new(200, 200, white)
  canvas.select(square, [1, 128, 255, 0])
  bytes = patch[..12] + white_pixel
  expect canvas.write(square, bytes) == square
  expect canvas.read(square) == bytes
}

test "under the lock, a write can change colors, and is refused if it would change an alpha" {
  var canvas = Canvas.new(200, 200, white)
  canvas.set_alpha_lock(true)
  expect canvas.write(square, patch) fails :protected
  expect pixels(canvas).all(byte => byte == 255)
  _ = canvas.write(square, black_pixel.repeat(4))
  expect canvas.read(square) == black_pixel.repeat(4)
}

// The patch has the picture's own bytes wherever those are protected, until one bit is flipped.
test "a write is refused just when it would change a protected byte" (seed: u64) {
  scene = Scene.mixed(seed)
  var canvas = scene.start(), rng = random.new(seed +% 1)
  _ = canvas.cancel()
  area = any_area(edit rng, canvas.bounds())
  var bytes = any_picture(edit rng, area.width() * area.height(), is_opaque: seed % 2 == 0)
  for at, byte in canvas.read(area) {
    if scene.protection.keeps(area, at) { bytes[at] = byte }
  }

  var is_refused = false
  if not bytes.is_empty() {
    at = rng.below(bytes.size)
    bytes[at] ^= 1
    is_refused = scene.protection.keeps(area, at)
  }

  if is_refused {
    expect canvas.write(area, bytes) fails :protected
    expect pixels(canvas) == scene.picture
  } else {
    expect canvas.write(area, bytes) == area
    expect pixels(canvas) == written(scene.picture, canvas.bounds(), area, bytes)
  }
}
