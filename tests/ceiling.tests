// The ceiling on a stroke's opacity.

import ../brush { Brush, Canvas, Sample }
import ./helpers { during_and_after, each_scene, half_red, paint, pixel, pixels }
import ./plain { paint_of }
import ./scenes { Scene, width }

fn scrub() -> List<Sample> {
  List.filled_by(100, i => Sample(20.0 + F64(i % 2) * 60.0, 20.0))
}

test "scrubbing reaches the stroke's opacity and stops, but a second stroke adds to it" {
  var canvas = Canvas.new(100, 40)
  paint(edit canvas, Brush { ..half_red, flow: each(0.05, 1.0) }, scrub())
  expect pixel(canvas, 50, 20) == [128, 0, 0, 128] and pixels(canvas).max() == 128
  paint(edit canvas, half_red, scrub())
  expect pixel(canvas, 50, 20) == [192, 0, 0, 192]
}

// Checks that no byte has gone further than the opacity's share of the way to its paint. That's the
// brush's color, unless it smudges, when it may be whatever is in that channel of the picture.
fn expect_under_ceiling(scene: Scene, shown: [u8]) {
  for channel, color in paint_of(scene.brush) {
    var darkest = Int(color), lightest = Int(color)
    if scene.brush.smudge > 0.0 {
      for at in channel..shown.size by 4 {
        (darkest, lightest) = (min(darkest, scene.picture[at]), max(lightest, scene.picture[at]))
      }
    }

    for at in channel..shown.size by 4 {
      under = Int(scene.picture[at])
      opacity =
        (scene.protection.allowed(at / 4 % width, at / 4 / width) * scene.brush.opacity + 127) / 255
      (low, high) = if scene.protection.is_locked {
        locked_paint(scene, at)
      } else {
        (darkest, lightest)
      }

      least = min(low - under, 0) * opacity - 127
      most = max(high - under, 0) * opacity + 127
      expect least <= 255 * (shown[at] - under) <= most
    }
  }
}

// Returns the least and the most that a byte's paint can be while the alpha is locked.
fn locked_paint(scene: Scene, at: Int) -> (Int, Int) {
  (under, alpha) = (Int(scene.picture[at]), Int(scene.picture[at / 4 * 4 + 3]))
  if at % 4 == 3 { return (alpha, alpha) }
  if scene.brush.smudge > 0.0 { return (0, alpha) }
  tint = (scene.brush.color.rgba()[at % 4] * alpha + 127) / 255
  if scene.brush.is_eraser { (under, under) } else { (tint, tint) }
}

test "scrubbing only moves a pixel toward the paint, and never past the opacity" (seed: u64) {
  scene = each_scene(seed)
  (during, after) = during_and_after(Scene { ..scene, samples: scene.samples.repeat(4) })
  expect_under_ceiling(scene, during)
  expect_under_ceiling(scene, after)
}
