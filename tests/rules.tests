// The rules in NOTES.md, on random scenes. Spacing has its own in engine/spacing.tests.

import random
import ../brush { Rect }
import ./helpers { during_and_after, each_scene, pixels, unfinished }
import ./plain { paint_of }
import ./scenes { Scene, width }

test "a stroke has the same pixels however its samples are grouped" (seed: u64, sizes: List<u8>) {
  scene = each_scene(seed)
  var at_once = scene.start(), in_groups = scene.start(), at = 0, changed = Rect.empty()
  all_changed = at_once.add(scene.samples)
  for size in sizes.first_items(8) {
    group = scene.samples[at..].first_items(size % 3)
    changed = changed.union(in_groups.add(group))
    at += group.size
  }

  for sample in scene.samples[at..] { changed = changed.union(in_groups.add([sample])) }

  // The box around two calls' dabs can cross a part of a selection that neither's own box does.
  expect changed.union(all_changed) == all_changed
  expect changed == all_changed or scene.protection.area is not none
  var one = copy in_groups, other = copy at_once
  expect one.cancel() == other.cancel()

  expect pixels(in_groups) == pixels(at_once)
  expect in_groups.finish() == at_once.finish()
  expect pixels(in_groups) == pixels(at_once)
}

// Checks that no byte has gone further than the opacity's share of the way to its paint. That's the
// brush's color, unless it smudges, when it may be whatever is in that channel of the picture.
fn expect_under_ceiling(scene: Scene, shown: [u8]) {
  for channel, color in paint_of(scene.brush) {
    var darkest = Int(color), lightest = Int(color)
    if scene.brush.smudge > 0.0 {
      for at in channel..shown.size by 4 {
        (darkest, lightest) = (min(darkest, scene.picture[at]), max(lightest, scene.picture[at]))
      }
    }

    for at in channel..shown.size by 4 {
      under = Int(scene.picture[at])
      opacity =
        (scene.protection.allowed(at / 4 % width, at / 4 / width) * scene.brush.opacity + 127) / 255
      (low, high) = if scene.protection.is_locked {
        locked_paint(scene, at)
      } else {
        (darkest, lightest)
      }

      least = min(low - under, 0) * opacity - 127
      most = max(high - under, 0) * opacity + 127
      expect least <= 255 * (shown[at] - under) <= most
    }
  }
}

// Returns the least and the most that a byte's paint can be while the alpha is locked.
fn locked_paint(scene: Scene, at: Int) -> (Int, Int) {
  (under, alpha) = (Int(scene.picture[at]), Int(scene.picture[at / 4 * 4 + 3]))
  if at % 4 == 3 { return (alpha, alpha) }
  if scene.brush.smudge > 0.0 { return (0, alpha) }
  tint = (scene.brush.color.rgba()[at % 4] * alpha + 127) / 255
  if scene.brush.is_eraser { (under, under) } else { (tint, tint) }
}

test "scrubbing only moves a pixel toward the paint, and never past the opacity" (seed: u64) {
  scene = each_scene(seed)
  (during, after) = during_and_after(Scene { ..scene, samples: scene.samples.repeat(4) })
  expect_under_ceiling(scene, during)
  expect_under_ceiling(scene, after)
}

test "canceling restores the canvas, and leaves nothing behind for the next stroke" (seed: u64) {
  scene = each_scene(seed)
  var canvas = unfinished(scene)
  first_time = pixels(canvas)
  _ = canvas.cancel()
  expect pixels(canvas) == scene.picture

  canvas.begin(scene.brush)
  _ = canvas.add(scene.samples)
  expect pixels(canvas) == first_time
}

test "a screen that redraws only what's returned is never stale" (seed: u64, is_kept: Bool) {
  scene = each_scene(seed)
  var canvas = scene.start(), screen = copy scene.picture
  for sample in scene.samples {
    changed = canvas.add([sample])
    canvas.refresh(changed, edit screen)
    expect screen == pixels(canvas)
  }

  changed = if is_kept { canvas.finish() } else { canvas.cancel() }
  canvas.refresh(changed, edit screen)
  expect screen == pixels(canvas)
}

test "any area reads the same as that part of the whole" (seed: u64) {
  scene = each_scene(seed)
  canvas = unfinished(scene)
  var rng = random.new(seed)
  (left, top) = (rng.below(130), rng.below(70))
  area = canvas.bounds().clip(left, top, left + 1 + rng.below(100), top + 1 + rng.below(70))

  whole = pixels(canvas)
  var expected = List<u8>()
  for y in area.top..area.bottom {
    expected.extend(whole[(y * width + area.left) * 4..(y * width + area.right) * 4])
  }

  expect canvas.read(area) == expected
}

test "pixels stay premultiplied" (seed: u64) {
  scene = each_scene(seed)
  (during, after) = during_and_after(scene)
  for pixel in (during + after).chunks(4) { expect pixel.max() == pixel[3] }
}
