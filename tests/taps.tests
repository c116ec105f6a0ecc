// The extra dab that a tap gets as the pen lifts, and the strokes that get none.

import ../brush { Brush, Canvas, Rect, Sample }
import ./helpers {
  black_pixel, clear_pixel, columns, eraser, half_red, hard, paint, pixel, pixels, white,
  white_pixel,
}

fn tap(slide: F64) -> List<Sample> {
  [Sample(50.5, 20.5, 0.02), Sample(50.5 + slide, 20.5, 0.8), Sample(50.5 + slide, 20.5, 0.0)]
}

test "a tap leaves a dot for its firmest pressure" {
  var canvas = Canvas.new(100, 40)
  canvas.begin(Brush { ..half_red, hardness: 1.0 })
  _ = canvas.add(tap(each(0.0, 1.0)))
  expect pixel(canvas, 57, 20) == [0, 0, 0, 0]
  expect canvas.finish().width() == 17 and pixel(canvas, 57, 20) == [128, 0, 0, 128]
}

// These ask for a gap, or have a radius, that's less than the least that the engine uses.
test "so does a fine or closely spaced brush's, if the pen slips by less than a quarter pixel" {
  (size, spacing) = each((2.0, 0.1), (10.0, 0.02), (0.4, 1.0))
  var canvas = Canvas.new(100, 40)
  slip = [Sample(50.3, 20.5, 0.0), Sample(50.5, 20.5, 1.0), Sample(50.52, 20.5, 0.0)]
  paint(edit canvas, Brush { size, spacing }, slip)

  var steady = Canvas.new(100, 40)
  paint(edit steady, Brush { size, spacing }, [slip[1]])
  expect pixel(canvas, 50, 20)[3] > 0 and pixels(canvas) == pixels(steady)
}

test "there's no extra dab if the pen slid its dot's width, or if the brush ignores pressure" {
  (brush, slide) = each(
    (half_red, 16.0),
    (Brush { ..half_red, spacing: 3.0 }, 16.0),
    (Brush { ..half_red, pressure_size: 0.0 }, 0.0),
  )

  var canvas = Canvas.new(100, 40)
  canvas.begin(brush)
  _ = canvas.add(tap(slide))
  expect canvas.finish().is_empty()
}

// The pen skids to the right as it lands, and then presses in place.
fn skid_and_press() -> List<Sample> {
  [
    Sample(100.5, 100.5, 0.05),
    Sample(103.5, 100.5, 0.05),
    Sample(103.5, 100.5),
    Sample(103.5, 100.5, 0.05),
  ]
}

test "a tap that skids as it lands leaves its whole dot" {
  var canvas = Canvas.new(200, 200, white)
  canvas.begin(Brush { size: 20.0, hardness: 1.0 })
  _ = canvas.add(skid_and_press()[..1])
  _ = canvas.add(skid_and_press()[1..])
  changed = canvas.finish()
  expect pixel(canvas, 103, 108) == black_pixel and pixel(canvas, 111, 100) == black_pixel
  expect pixel(canvas, 103, 112) == white_pixel
  expect changed == Rect { left: 93, top: 90, right: 114, bottom: 111 }
}

// The pen presses in place, and slides to the right as it lifts.
fn press_and_skid(skid: F64) -> List<Sample> {
  [0.05, 1.0, 0.3].map(pressure => Sample(100.5, 100.5, pressure))
    + [Sample(100.5 + skid, 100.5, 0.02)]
}

test "so does one that skids as it lifts, by less than the dot's width" {
  (skid, expected) = each((39.0, black_pixel), (40.0, white_pixel), (41.0, white_pixel))
  var canvas = Canvas.new(200, 200, white)
  paint(edit canvas, Brush { size: 40.0, hardness: 1.0 }, press_and_skid(skid))
  expect pixel(canvas, 100, 118) == expected
}

test "a short line that has its full weight doesn't darken as the pen lifts" {
  var canvas = Canvas.new(200, 200, white)
  canvas.begin(Brush { size: 40.0, flow: 0.1 })
  changed = canvas.add([Sample(100.5, 100.5, 0.5), Sample(100.5, 100.5), Sample(118.5, 100.5)])

  // The last of its five dabs is 16 pixels along.
  expect changed == Rect { left: 84, top: 80, right: 137, bottom: 121 }
  shown = pixels(canvas)
  expect canvas.finish().is_empty() and pixels(canvas) == shown
}

// The pen lands with 0.5 and is at its firmest twice. Its one other dab is 4 pixels along.
test "the extra dab is at the first firmest sample, unless a dab had nine tenths of its pressure" {
  dot = Rect { left: 80, top: 80, right: 121, bottom: 121 }
  (pressure, expected) = each((0.89, dot), (0.9, Rect.empty()))
  var canvas = Canvas.new(200, 200)
  canvas.begin(Brush { size: 40.0, pressure_size: 0.0, pressure_flow: 1.0 })
  moves = [(100.5, 0.5), (100.5, 1.0), (100.5, pressure), (106.5, pressure), (106.5, 1.0)]
  _ = canvas.add(moves.map(((x, force)) => Sample(x, 100.5, force)))
  expect canvas.finish() == expected
}

test "a short smudge isn't pulled back as the pen lifts" {
  bytes = List.filled_by(200 * 200, i => if i % 200 < 100 { black_pixel } else { white_pixel })
  var canvas = Canvas.from_premultiplied(200, 200, bytes.flat_map(pixel => pixel))
  canvas.begin(Brush { size: 40.0, hardness: 1.0, flow: 0.0, smudge: 1.0 })
  _ = canvas.add(press_and_skid(10.0))
  shown = pixels(canvas)
  _ = canvas.finish()
  expect pixels(canvas) == shown
  expect pixel(canvas, 95, 110) == black_pixel and pixel(canvas, 100, 110) == white_pixel
}

test "a tap erases its dot" {
  var canvas = Canvas.new(200, 200, white)
  paint(edit canvas, Brush { ..eraser, size: 20.0 }, skid_and_press())
  expect pixel(canvas, 103, 108) == clear_pixel and pixel(canvas, 103, 112) == white_pixel
}

test "a tap's extra dab keeps to the selection" {
  var canvas = Canvas.new(200, 200, white)
  canvas.select(columns(0, 103), List.filled(103 * 200, 255))
  canvas.begin(Brush { ..eraser, size: 20.0 })
  _ = canvas.add(skid_and_press())
  expect canvas.finish() == Rect { left: 93, top: 90, right: 103, bottom: 111 }
  expect pixel(canvas, 103, 108) == white_pixel and pixel(canvas, 102, 108) == clear_pixel
}

test "pressing in place at the end of a line stamps nothing, since that isn't a tap" {
  var canvas = Canvas.new(200, 200, white)
  press = [0.1, 1.0, 0.1].map(pressure => Sample(100.5, 100.5, pressure))
  paint(edit canvas, hard, [Sample(20.5, 100.5, 0.1)] + press)
  expect pixel(canvas, 90, 100) == black_pixel
  changed_rows = pixels(canvas).chunks(200 * 4).map(row => row.any(byte => byte < 255))
  expect changed_rows == List.filled_by(200, y => 98 <= y <= 102)
}
