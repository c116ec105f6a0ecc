// Compares the built engine with the plain one, on strokes that are wide enough to be shared among
// threads. test/threads.sh runs it, since `stet test` has no threads and no real vectors. For the
// same reason, it then writes patches over each stroke.
//
// Its argument is the number of scenes. It prints what differs in the first one that's wrong.

import random { Rng }
import ../brush { Brush, Canvas, Sample }
import ./plain { PlainStroke, written }
import ./scenes { Protection, Scene, any_area, any_picture, any_protection }

type Difference = rectangle | screen | picture | refusal | patch

// Paints a scene's stroke at several times its size, with its samples in random groups.
fn compare(seed: u64, is_mixed: Bool) {
  var rng = random.new(seed)
  (width, height) = (300 + rng.below(200), 200 + rng.below(200))
  picture = any_picture(edit rng, width * height, is_opaque: seed % 3 == 0)
  scene = if is_mixed { Scene.mixed(seed) } else { Scene(seed) }
  wide = Brush { ..scene.brush, size: 20.0 + 500.0 * rng.float() }
  samples = scene.samples.map(s => Sample(s.x * 3.0, s.y * 4.0, s.pressure, s.tilt_x, s.tilt_y))

  var canvas = Canvas.from_premultiplied(width, height, picture), screen = copy picture
  groups = any_groups(edit rng, samples)
  protection = if is_mixed { any_protection(edit rng, canvas.bounds()) } else { Protection {} }
  protection.set_on(edit canvas)

  // The plain engine goes first, since the threads would fall asleep while they waited for it.
  var plain = PlainStroke(picture, canvas.bounds(), protection, wide)
  rectangles = groups.map(group => plain.add(group))
  canvas.begin(wide)
  for i, group in groups {
    changed = canvas.add(group)
    if changed != rectangles[i] { fail Difference.rectangle }
    canvas.refresh(changed, edit screen)
  }

  if screen != plain.pixels() { fail Difference.screen }
  is_canceled = seed % 4 == 0
  changed = if is_canceled { canvas.cancel() } else { canvas.finish() }
  if not is_canceled and changed != plain.lift() { fail Difference.rectangle }
  canvas.refresh(changed, edit screen)
  expected = if is_canceled { picture } else { plain.pixels() }
  if screen != expected { fail Difference.screen }
  if canvas.read(canvas.bounds()) != expected { fail Difference.picture }
  for _ in 0..3 { compare_write(edit rng, edit canvas, protection) }
}

// Writes a patch that flips one bit of an area, and then one that changes all that isn't protected.
fn compare_write(edit rng: Rng, edit canvas: Canvas, protection: Protection) {
  area = any_area(edit rng, canvas.bounds())
  if area.is_empty() { return }
  (picture, under) = (canvas.read(canvas.bounds()), canvas.read(area))
  var bytes = copy under
  flipped = rng.below(bytes.size)
  bytes[flipped] ^= 1
  is_written = (canvas.write(area, bytes) == area) catch _ { false }
  if is_written == protection.keeps(area, flipped) { fail Difference.refusal }

  is_opaque = rng.below(2) == 0
  for at, byte in any_picture(edit rng, area.width() * area.height(), is_opaque) {
    bytes[at] = if protection.keeps(area, at) { under[at] } else { byte }
  }

  _ = canvas.write(area, bytes)
  expected = written(picture, canvas.bounds(), area, bytes)
  if canvas.read(canvas.bounds()) != expected { fail Difference.patch }
}

// Cuts samples into ones, into small groups of which some are empty, or into a few large ones.
fn any_groups(edit rng: Rng, samples: [Sample]) -> List<List<Sample>> {
  largest = [1, 3, 100][rng.below(3)]
  var groups = List<List<Sample>>(), at = 0
  while at < samples.size {
    group = samples[at..].first_items(rng.below(largest + 1))
    groups.push(copy group)
    at += group.size
  }

  groups
}

fn main() -> u8 {
  for seed in 0..(Env.args().first()?.to_int() else 1) {
    {
      compare(u64(seed), is_mixed: false)
      compare(u64(seed), is_mixed: true)
    } catch e {
      Console.print("scene {seed} is wrong: {e}")
      return 1
    }
  }

  0
}
