// Rectangles that reach past a side of the canvas.

import ../brush { Canvas, Rect }
import ./helpers { black_pixel, columns, hard, line, paint, pixel, pixels, white, white_pixel }

fn rect(left: Int, top: Int, right: Int, bottom: Int) -> Rect { Rect { left, top, right, bottom } }

test "a rectangle past the left or the top is refused, and changes nothing" {
  area = each(rect(-1, 0, 1, 1), rect(0, -1, 1, 1), rect(-5, 5, -5, 5))
  count = area.width() * area.height()
  var canvas = Canvas.new(200, 200, white)
  var screen = pixels(canvas)
  canvas.select(columns(100, 200), List.filled(100 * 200, 255))

  expect canvas.write(area, black_pixel.repeat(count)) fails :outside_canvas
  expect canvas.select(area, List.filled(count, 255)) fails :outside_canvas
  expect canvas.read(area) fails :outside_canvas
  expect canvas.refresh(area, edit screen) fails :outside_canvas
  expect pixels(canvas).all(byte => byte == 255) and screen.all(byte => byte == 255)

  paint(edit canvas, hard, line())
  expect pixel(canvas, 99, 100) == white_pixel and pixel(canvas, 100, 100) == black_pixel
}

test "the largest rectangle is refused before its bytes are counted, or room is made for them" {
  largest = rect(-1_000_000, -1_000_000, 1_000_000, 1_000_000)
  expect largest.width() == 2_000_000 and largest.height() == 2_000_000

  var canvas = Canvas.new(200, 200, white)
  expect canvas.write(largest, []) fails :outside_canvas
  expect canvas.select(largest, []) fails :outside_canvas
  expect canvas.read(largest) fails :outside_canvas
  canvas.begin(hard)
  expect canvas.write(largest, []) fails :already_painting
}
