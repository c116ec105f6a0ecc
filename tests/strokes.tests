import ../brush { Brush, Canvas, Rect, Sample }
import ./helpers {
  black_pixel, half_red, hard, is_gray, paint, pixel, pixels, red, white, white_pixel,
}

fn scrub() -> List<Sample> {
  List.filled_by(100, i => Sample(20.0 + F64(i % 2) * 60.0, 20.0))
}

test "a stroke shows as it's painted, and stays when it's finished" {
  var canvas = Canvas.new(100, 40, white)
  canvas.begin(Brush { size: 10.0, color: red })
  _ = canvas.add([Sample(20.0, 20.0), Sample(80.0, 20.0)])
  expect pixel(canvas, 70, 20) == [255, 0, 0, 255] and pixel(canvas, 70, 26) == [255, 255, 255, 255]
  shown = pixels(canvas)
  expect canvas.finish().is_empty()
  expect pixels(canvas) == shown and not canvas.is_painting()
}

test "scrubbing reaches the stroke's opacity and stops, but a second stroke adds to it" {
  var canvas = Canvas.new(100, 40)
  paint(edit canvas, Brush { ..half_red, flow: each(0.05, 1.0) }, scrub())
  expect pixel(canvas, 50, 20) == [128, 0, 0, 128] and pixels(canvas).max() == 128
  paint(edit canvas, half_red, scrub())
  expect pixel(canvas, 50, 20) == [192, 0, 0, 192]
}

test "each call returns the box around its own dabs, and canceling returns the box around all" {
  var canvas = Canvas.new(100, 40, white)
  canvas.begin(Brush { size: 10.0, spacing: 3.0 })
  expect canvas.add([Sample(20.5, 20.5)]) == Rect { left: 15, top: 15, right: 26, bottom: 26 }
  expect canvas.add([Sample(40.5, 20.5)]).is_empty() and canvas.add([]).is_empty()
  expect canvas.add([Sample(60.5, 20.5)]) == Rect { left: 45, top: 15, right: 56, bottom: 26 }
  expect canvas.cancel() == Rect { left: 15, top: 15, right: 56, bottom: 26 }
  expect pixels(canvas).all(byte => byte == 255)
}

test "a stroke may start far off the canvas, and cross it" {
  var canvas = Canvas.new(100, 40)
  canvas.begin(Brush { size: 10.0, spacing: 0.5 })
  expect canvas.add([Sample(-20_000.0, 20.5)]).is_empty()
  expect canvas.add([Sample(20_000.0, 20.5)]) == Rect { left: 0, top: 15, right: 100, bottom: 26 }
  expect pixel(canvas, 0, 20) == [0, 0, 0, 255] and pixel(canvas, 99, 20) == [0, 0, 0, 255]
}

test "calls out of order are refused, and leave the stroke alone" {
  var canvas = Canvas.new(100, 40)
  expect canvas.add([]) fails :no_stroke
  expect canvas.finish() fails :no_stroke
  expect canvas.cancel() fails :no_stroke
  canvas.begin(half_red)
  _ = canvas.add([Sample(50.0, 20.0)])
  expect canvas.begin(half_red) fails :already_painting
  expect pixel(canvas, 50, 20) == [128, 0, 0, 128]
}

test "a canvas with no pixels can be painted on" {
  var canvas = Canvas.new(each(0, 5), 0)
  paint(edit canvas, half_red, [Sample(0.0, 0.0)])
  expect pixels(canvas) == []
}

test "a fine line is one black row on the pixels' centers, and two dark ones between them" {
  var centered = Canvas.new(200, 200, white), between = Canvas.new(200, 200, white)
  fine = Brush { ..hard, size: 1.0 }
  paint(edit centered, fine, [Sample(20.0, 100.5), Sample(180.0, 100.5)])
  expect pixel(centered, 100, 100) == black_pixel
  expect pixel(centered, 100, 99) == white_pixel and pixel(centered, 100, 101) == white_pixel

  paint(edit between, fine, [Sample(20.0, 100.0), Sample(180.0, 100.0)])
  expect is_gray(between, 100, 99, 16) and is_gray(between, 100, 100, 16)
  expect pixel(between, 100, 98) == white_pixel and pixel(between, 100, 101) == white_pixel
}

test "a canvas that's copied during a stroke carries on with it, though the original cancels" {
  samples = [50.5, 100.5, 150.5].map(x => Sample(x, 100.5))
  var original = Canvas.new(200, 200, white), fresh = Canvas.new(200, 200, white)
  original.begin(hard)
  _ = original.add(samples[..2])
  var copied = copy original
  _ = original.cancel()
  expect pixels(original).all(byte => byte == 255)

  _ = copied.add(samples[2..])
  _ = copied.finish()
  paint(edit fresh, hard, samples)
  expect pixels(copied) == pixels(fresh)
}
