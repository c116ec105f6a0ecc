import ../brush { Brush, Canvas, Sample }
import ./helpers {
  clear_pixel, during_and_after, eraser, hard, line, paint, pixel, pixels, red, white, white_pixel,
}
import ./scenes { Scene, height, width }

test "an eraser ignores its color, and leaves transparency that can be painted on" {
  var canvas = Canvas.new(200, 200, white)
  canvas.begin(Brush { ..eraser, color: red })
  _ = canvas.add(line())
  expect pixel(canvas, 100, 100) == clear_pixel
  _ = canvas.finish()
  expect pixel(canvas, 100, 100) == clear_pixel and pixel(canvas, 100, 130) == white_pixel

  paint(edit canvas, Brush { ..hard, color: red, opacity: 102 }, line())
  expect pixel(canvas, 100, 100) == [102, 0, 0, 102]
}

test "a canceled eraser leaves a canvas that paints like one that never met it" (seed: u64) {
  var met = Canvas.new(200, 200, white), fresh = Canvas.new(200, 200, white)
  met.begin(Brush { ..eraser, color: red })
  _ = met.add(line())
  _ = met.cancel()
  expect pixels(met).all(byte => byte == 255)

  scene = Scene(seed)
  paint(edit met, scene.brush, scene.samples)
  paint(edit fresh, scene.brush, scene.samples)
  expect pixels(met) == pixels(fresh)
}

test "an eraser's opacity is the most that one stroke takes away" {
  pixel_bytes: List<u8> = [200, 100, 40, 255]
  var canvas = Canvas.from_premultiplied(200, 200, pixel_bytes.repeat(200 * 200))
  paint(edit canvas, Brush { ..eraser, opacity: 102 }, line().repeat(10))
  expect pixel(canvas, 100, 100) == [120, 60, 24, 153]
  paint(edit canvas, Brush { ..eraser, opacity: 102 }, line().repeat(10))
  expect pixel(canvas, 100, 100) == [72, 36, 14, 92]
}

// The other way round, the second dab would bring in the first one's half, and leave it at that.
test "an eraser that smudges drags first and then erases" {
  var canvas = Canvas.new(200, 200, white)
  brush = Brush { ..eraser, flow: 0.6, smudge: 1.0, spacing: 1.0 }
  paint(edit canvas, brush, [Sample(60.5, 100.5), Sample(101.5, 100.5)])
  expect pixel(canvas, 60, 100) == [102, 102, 102, 102]
  expect pixel(canvas, 100, 100) == [41, 41, 41, 41]
}

test "an eraser that doesn't smudge never raises a byte" (seed: u64) {
  scene = Scene.mixed(seed)
  brush = Brush { ..scene.brush, is_eraser: true, smudge: 0.0 }
  (during, after) = during_and_after(Scene { ..scene, brush })
  for i, byte in after { expect byte <= during[i] <= scene.picture[i] }
}

test "a canvas that an eraser has given alphas paints as it did without them" (seed: u64) {
  var grown = Canvas.new(width, height, red), small = Canvas.new(width, height, red)
  paint(edit grown, eraser, [])
  for scene in [Scene(seed), Scene.mixed(seed +% 1)] {
    paint(edit grown, scene.brush, scene.samples)
    paint(edit small, scene.brush, scene.samples)
  }

  expect pixels(grown) == pixels(small)
}

test "faint strokes stop short, however many there are, since each is rounded to bytes" {
  var canvas = Canvas.new(200, 200, white)
  for count in 1..=200 {
    paint(edit canvas, Brush { ..eraser, opacity: 13 }, [Sample(100.5, 100.5)])
    if count == 1 { expect pixel(canvas, 100, 100) == [242, 242, 242, 242] }
    if count % 100 == 0 { expect pixel(canvas, 100, 100) == [9, 9, 9, 9] }
  }
}
