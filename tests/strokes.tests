// Beginning, adding to, finishing and canceling a stroke, and the rectangles that those return.

import ../brush { Brush, Canvas, Rect, Sample }
import ./helpers {
  during_and_after, each_scene, half_red, hard, paint, pixel, pixels, red, unfinished, white,
}

test "a stroke shows as it's painted, and stays when it's finished" {
  var canvas = Canvas.new(100, 40, white)
  canvas.begin(Brush { size: 10.0, color: red })
  _ = canvas.add([Sample(20.0, 20.0), Sample(80.0, 20.0)])
  expect pixel(canvas, 70, 20) == [255, 0, 0, 255] and pixel(canvas, 70, 26) == [255, 255, 255, 255]
  shown = pixels(canvas)
  expect canvas.finish().is_empty()
  expect pixels(canvas) == shown and not canvas.is_painting()
}

test "each call returns the box around its own dabs, and canceling returns the box around all" {
  var canvas = Canvas.new(100, 40, white)
  canvas.begin(Brush { size: 10.0, spacing: 3.0 })
  expect canvas.add([Sample(20.5, 20.5)]) == Rect { left: 15, top: 15, right: 26, bottom: 26 }
  expect canvas.add([Sample(40.5, 20.5)]).is_empty() and canvas.add([]).is_empty()
  expect canvas.add([Sample(60.5, 20.5)]) == Rect { left: 45, top: 15, right: 56, bottom: 26 }
  expect canvas.cancel() == Rect { left: 15, top: 15, right: 56, bottom: 26 }
  expect pixels(canvas).all(byte => byte == 255)
}

test "a stroke may start far off the canvas, and cross it" {
  var canvas = Canvas.new(100, 40)
  canvas.begin(Brush { size: 10.0, spacing: 0.5 })
  expect canvas.add([Sample(-20_000.0, 20.5)]).is_empty()
  expect canvas.add([Sample(20_000.0, 20.5)]) == Rect { left: 0, top: 15, right: 100, bottom: 26 }
  expect pixel(canvas, 0, 20) == [0, 0, 0, 255] and pixel(canvas, 99, 20) == [0, 0, 0, 255]
}

test "calls out of order are refused, and leave the stroke alone" {
  var canvas = Canvas.new(100, 40)
  expect canvas.add([]) fails :no_stroke
  expect canvas.finish() fails :no_stroke
  expect canvas.cancel() fails :no_stroke
  canvas.begin(half_red)
  _ = canvas.add([Sample(50.0, 20.0)])
  expect canvas.begin(half_red) fails :already_painting
  expect pixel(canvas, 50, 20) == [128, 0, 0, 128]
}

test "a canvas with no pixels can be painted on" {
  var canvas = Canvas.new(each(0, 5), 0)
  paint(edit canvas, half_red, [Sample(0.0, 0.0)])
  expect pixels(canvas) == []
}

test "a canvas that's copied during a stroke carries on with it, though the original cancels" {
  samples = [50.5, 100.5, 150.5].map(x => Sample(x, 100.5))
  var original = Canvas.new(200, 200, white), fresh = Canvas.new(200, 200, white)
  original.begin(hard)
  _ = original.add(samples[..2])
  var copied = copy original
  _ = original.cancel()
  expect pixels(original).all(byte => byte == 255)

  _ = copied.add(samples[2..])
  _ = copied.finish()
  paint(edit fresh, hard, samples)
  expect pixels(copied) == pixels(fresh)
}

// These hold for any scene.

test "a stroke has the same pixels however its samples are grouped" (seed: u64, sizes: List<u8>) {
  scene = each_scene(seed)
  var at_once = scene.start(), in_groups = scene.start(), at = 0, changed = Rect.empty()
  all_changed = at_once.add(scene.samples)
  for size in sizes.first_items(8) {
    group = scene.samples[at..].first_items(size % 3)
    changed = changed.union(in_groups.add(group))
    at += group.size
  }

  for sample in scene.samples[at..] { changed = changed.union(in_groups.add([sample])) }

  // The box around two calls' dabs can cross a part of a selection that neither's own box does.
  expect changed.union(all_changed) == all_changed
  expect changed == all_changed or scene.protection.area is not none
  var one = copy in_groups, other = copy at_once
  expect one.cancel() == other.cancel()

  expect pixels(in_groups) == pixels(at_once)
  expect in_groups.finish() == at_once.finish()
  expect pixels(in_groups) == pixels(at_once)
}

test "canceling restores the canvas, and leaves nothing behind for the next stroke" (seed: u64) {
  scene = each_scene(seed)
  var canvas = unfinished(scene)
  first_time = pixels(canvas)
  _ = canvas.cancel()
  expect pixels(canvas) == scene.picture

  canvas.begin(scene.brush)
  _ = canvas.add(scene.samples)
  expect pixels(canvas) == first_time
}

test "a screen that redraws only what's returned is never stale" (seed: u64, is_kept: Bool) {
  scene = each_scene(seed)
  var canvas = scene.start(), screen = copy scene.picture
  for sample in scene.samples {
    changed = canvas.add([sample])
    canvas.refresh(changed, edit screen)
    expect screen == pixels(canvas)
  }

  changed = if is_kept { canvas.finish() } else { canvas.cancel() }
  canvas.refresh(changed, edit screen)
  expect screen == pixels(canvas)
}

test "pixels stay premultiplied" (seed: u64) {
  scene = each_scene(seed)
  (during, after) = during_and_after(scene)
  for pixel in (during + after).chunks(4) { expect pixel.max() == pixel[3] }
}
