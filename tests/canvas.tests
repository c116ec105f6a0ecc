import random
import ../brush { Canvas, Color, Rect }
import ./helpers { each_scene, pixels, unfinished }
import ./scenes { width }

// Three pixels by two, whose bytes count up from 0.
fn numbered() -> Canvas {
  Canvas.from_premultiplied(3, 2, List.filled_by(24, i => u8(i)))
}

const right_column = Rect { left: 2, top: 0, right: 3, bottom: 2 }

test "a new canvas is transparent, or has its background" {
  clear = Canvas.new(2, 1)
  expect clear.read(clear.bounds()) == [0, 0, 0, 0, 0, 0, 0, 0]
  tinted = Canvas.new(1, 2, Color { red: 1, green: 2, blue: 3 })
  expect tinted.read(tinted.bounds()) == [1, 2, 3, 255, 1, 2, 3, 255]
}

test "an area is read row by row" {
  expect numbered().read(right_column) == [8, 9, 10, 11, 20, 21, 22, 23]
  expect numbered().read(Rect.empty()) == []
}

test "a refresh writes its area and nothing else" {
  var screen = List.filled(24, u8(99))
  numbered().refresh(right_column, edit screen)
  expect screen == List.filled_by(24, i => if i % 12 >= 8 { u8(i) } else { 99 })
}

test "a buffer of the wrong size is refused" {
  var short = List.filled(23, u8(0))
  expect Canvas.from_premultiplied(3, 2, short) fails :wrong_buffer_size
  expect numbered().refresh(right_column, edit short) fails :wrong_buffer_size
}

// An opaque picture is kept without its alphas, which mustn't show.
test "a picture reads back as it was given, if it's opaque or one pixel short of that" {
  (count, is_opaque) = (each(1..70), each(true, false))
  var bytes = List.filled_by(count * 4, i => if i % 4 == 3 { 255 } else { u8(i % 251) })
  if not is_opaque { bytes[bytes.size - 1] = 254 }
  canvas = Canvas.from_premultiplied(count, 1, bytes)
  expect canvas.read(canvas.bounds()) == bytes
}

test "any area reads the same as that part of the whole" (seed: u64) {
  scene = each_scene(seed)
  canvas = unfinished(scene)
  var rng = random.new(seed)
  (left, top) = (rng.below(130), rng.below(70))
  area = canvas.bounds().clip(left, top, left + 1 + rng.below(100), top + 1 + rng.below(70))

  whole = pixels(canvas)
  var expected = List<u8>()
  for y in area.top..area.bottom {
    expected.extend(whole[(y * width + area.left) * 4..(y * width + area.right) * 4])
  }

  expect canvas.read(area) == expected
}
