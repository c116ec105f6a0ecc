import ../brush { Brush, Canvas, Color, Sample }
import ./helpers { during_and_after, paint, pixel, pixels, red, white }
import ./scenes { Scene }

const finger = Brush { size: 20.0, flow: 0.0, smudge: 1.0 }

// A white canvas with a red dot at (100, 100).
fn dotted() -> Canvas {
  var canvas = Canvas.new(200, 200, white)
  paint(edit canvas, Brush { size: 30.0, hardness: 1.0, color: red }, [Sample(100.0, 100.0)])
  canvas
}

fn eastward() -> List<Sample> { [Sample(100.0, 100.0), Sample(190.0, 100.0)] }

test "a full smudge carries paint with the pen, in any direction, and not behind it" {
  (across, down) = each((70, 0), (-70, 0), (0, 70), (0, -70), (60, -50), (-50, 60))
  var canvas = dotted()
  paint(edit canvas, finger, [Sample(100.0, 100.0), Sample(F64(100 + across), F64(100 + down))])
  expect pixel(canvas, 100 + across, 100 + down) == [255, 0, 0, 255]
  expect pixel(canvas, 100 - across, 100 - down) == [255, 255, 255, 255]
}

test "a weaker smudge runs out of paint" {
  var canvas = dotted()
  paint(edit canvas, Brush { ..finger, smudge: 0.7 }, eastward())
  greens = [120, 135, 150, 185].map(x => pixel(canvas, x, 100)[1])
  expect greens.is_sorted() and greens[0] < 128 and greens[3] > 250
}

test "the stroke's opacity is a ceiling on smudging too" {
  var canvas = dotted()
  paint(edit canvas, Brush { ..finger, opacity: 100 }, eastward().repeat(10))
  expect pixel(canvas, 150, 100) == [255, 155, 155, 255]
}

test "a brush can smudge and add its own color at once" {
  var canvas = dotted()
  blue = Color { red: 0, green: 0, blue: 255 }
  paint(edit canvas, Brush { ..finger, flow: 0.03, color: blue }, eastward())
  expect pixel(canvas, 140, 100) is [r, 0, b, 255] and r > 60 and b > 60
}

test "smudging one flat color changes nothing, even across the canvas's edges" {
  var canvas = Canvas.new(70, 70, Color { red: 201, green: 7, blue: 98 })
  before = pixels(canvas)
  path = [Sample(-30.0, -20.0), Sample(99.0, 90.0), Sample(30.0, -40.0), Sample(0.0, 69.0)]
  paint(edit canvas, Brush { ..finger, smudge: 0.8 }, path)
  expect pixels(canvas) == before
}

test "paint that's dragged over transparency gets thinner, and not darker" {
  var canvas = Canvas.new(200, 200)
  paint(edit canvas, Brush { size: 30.0, color: white }, [Sample(100.0, 100.0)])
  paint(edit canvas, Brush { ..finger, smudge: 0.7 }, eastward())
  expect 0 < pixel(canvas, 125, 100)[3] < 255
  expect pixels(canvas).chunks(4).all(bytes => bytes.min() == bytes.max())
}

test "lifting a dry finger moves no paint" (seed: u64) {
  scene = Scene(seed)
  brush = Brush { ..scene.brush, flow: 0.0, smudge: 1.0 }
  (during, after) = during_and_after(Scene { ..scene, brush })
  expect after == during
}
