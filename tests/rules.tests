// The rules in NOTES.md, on random scenes. Spacing has its own in engine/spacing.tests.

import random
import ../brush { Rect }
import ./helpers { pixels }
import ./scenes { Scene, width }

test "a stroke has the same pixels however its samples are grouped" (seed: u64, sizes: List<u8>) {
  scene = Scene(seed)
  var at_once = scene.start(), in_groups = scene.start(), at = 0, changed = Rect.empty()
  all_changed = at_once.add(scene.samples)
  for size in sizes.first_items(8) {
    group = scene.samples[at..].first_items(size % 3)
    changed = changed.union(in_groups.add(group))
    at += group.size
  }

  for sample in scene.samples[at..] { changed = changed.union(in_groups.add([sample])) }

  expect pixels(in_groups) == pixels(at_once) and changed == all_changed
  _ = at_once.finish()
  _ = in_groups.finish()
  expect pixels(in_groups) == pixels(at_once)
}

test "scrubbing never moves a pixel by more than the stroke's opacity" (seed: u64) {
  scene = Scene(seed)
  var canvas = scene.start()
  _ = canvas.add(scene.samples.repeat(4))
  _ = canvas.finish()
  for i, byte in pixels(canvas) {
    under = Int(scene.picture[i])
    furthest = max(under, 255 - under)
    expect 255 * (byte - under).abs() <= furthest * scene.brush.opacity + 127
  }
}

test "canceling restores the canvas, and leaves nothing behind for the next stroke" (seed: u64) {
  scene = Scene(seed)
  var canvas = scene.start()
  _ = canvas.add(scene.samples)
  first_time = pixels(canvas)
  _ = canvas.cancel()
  expect pixels(canvas) == scene.picture

  canvas.begin(scene.brush)
  _ = canvas.add(scene.samples)
  expect pixels(canvas) == first_time
}

test "a screen that redraws only what's returned is never stale" (seed: u64, is_kept: Bool) {
  scene = Scene(seed)
  var canvas = scene.start(), screen = copy scene.picture
  for sample in scene.samples {
    changed = canvas.add([sample])
    canvas.refresh(changed, edit screen)
    expect screen == pixels(canvas)
  }

  changed = if is_kept { canvas.finish() } else { canvas.cancel() }
  canvas.refresh(changed, edit screen)
  expect screen == pixels(canvas)
}

test "any area reads the same as that part of the whole" (seed: u64) {
  scene = Scene(seed)
  var canvas = scene.start(), rng = random.new(seed)
  _ = canvas.add(scene.samples)
  (left, top) = (rng.below(130), rng.below(70))
  area = canvas.bounds().clip(left, top, left + 1 + rng.below(100), top + 1 + rng.below(70))

  whole = pixels(canvas)
  var expected = List<u8>()
  for y in area.top..area.bottom {
    expected.extend(whole[(y * width + area.left) * 4..(y * width + area.right) * 4])
  }

  expect canvas.read(area) == expected
}

test "pixels stay premultiplied" (seed: u64) {
  scene = Scene(seed)
  var canvas = scene.start()
  _ = canvas.add(scene.samples)
  for pixel in pixels(canvas).chunks(4) { expect pixel.max() == pixel[3] }
}
