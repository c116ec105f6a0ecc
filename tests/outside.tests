// Rectangles that reach past a side of the canvas.

import ../brush { Canvas, Rect }
import ./helpers { black_pixel, columns, hard, line, paint, pixel, pixels, white, white_pixel }

fn rect(left: Int, top: Int, right: Int, bottom: Int) -> Rect { Rect { left, top, right, bottom } }

// The last two have no pixels at all.
test "a rectangle past any side is refused, and changes nothing" {
  area = each(
    rect(-1, 0, 1, 1),
    rect(0, -1, 1, 1),
    rect(199, 20, 201, 22),
    rect(10, 199, 12, 201),
    columns(195, 205),
    rect(0, 191, 10, 201),
    rect(-5, 5, -5, 5),
    columns(201, 201),
  )

  count = area.width() * area.height()
  var canvas = Canvas.new(200, 200, white)
  var screen = pixels(canvas)
  is_selected = each(false, true)
  if is_selected {
    canvas.select(columns(100, 200), List.filled(100 * 200, 255))
  }

  expect canvas.write(area, black_pixel.repeat(count)) fails :outside_canvas
  expect canvas.select(area, List.filled(count, 255)) fails :outside_canvas
  expect canvas.read(area) fails :outside_canvas
  expect canvas.refresh(area, edit screen) fails :outside_canvas
  expect pixels(canvas).all(byte => byte == 255) and screen.all(byte => byte == 255)

  // The selection is as it was too.
  paint(edit canvas, hard, line())
  expect pixel(canvas, 99, 100) == if is_selected { white_pixel } else { black_pixel }
  expect pixel(canvas, 100, 100) == black_pixel
}

test "the right and the bottom each have their own limit, on a canvas that isn't square" {
  canvas = Canvas.new(3, 2)
  area = each(rect(2, 0, 4, 2), rect(2, 0, 3, 3))
  var screen = pixels(canvas)
  expect canvas.read(area) fails :outside_canvas
  expect canvas.refresh(area, edit screen) fails :outside_canvas
}

test "the largest rectangle is refused before its bytes are counted, or room is made for them" {
  largest = rect(-1_000_000, -1_000_000, 1_000_000, 1_000_000)
  expect largest.width() == 2_000_000 and largest.height() == 2_000_000

  var canvas = Canvas.new(200, 200, white)
  expect canvas.write(largest, []) fails :outside_canvas
  expect canvas.select(largest, []) fails :outside_canvas
  expect canvas.read(largest) fails :outside_canvas
  canvas.begin(hard)
  expect canvas.write(largest, []) fails :already_painting
}

fn write_refusal(take canvas: Canvas, area: Rect, bytes: [u8]) -> Text? {
  _ = canvas.write(area, bytes) catch e { return "{e}" }
  none
}

test "a write is refused for reaching outside, then for its count of bytes, then for the lock" {
  var canvas = Canvas.new(200, 200, white)
  canvas.set_alpha_lock(true)
  expect write_refusal(canvas, rect(199, 0, 201, 1), [0, 0, 0])
    == "the patch reaches outside the canvas"
  expect write_refusal(canvas, rect(0, 0, 2, 1), [0, 0, 0])
    == "the patch doesn't have four bytes for each pixel of its rectangle"
  expect write_refusal(canvas, rect(0, 0, 2, 1), List.filled(8, 0))
    == "the patch would change an unselected pixel or a locked alpha"
}

fn refresh_refusal(canvas: Canvas, area: Rect, take screen: List<u8>) -> Text? {
  canvas.refresh(area, edit screen) catch e { return "{e}" }
  none
}

test "a refresh is refused for reaching outside, and then for the size of its screen" {
  canvas = Canvas.new(200, 200, white)
  expect refresh_refusal(canvas, rect(199, 0, 201, 1), [0, 0, 0])
    == "the area reaches outside the canvas"
  expect refresh_refusal(canvas, rect(0, 0, 2, 1), [0, 0, 0])
    == "the buffer doesn't have four bytes for each pixel of the canvas"
}
