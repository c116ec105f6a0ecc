// A plain painter to compare the engine with. It works in F64 on the whole picture, with no tiles,
// vectors or fixed point, and takes nothing from the engine but the paper's texture.

import ../brush { Brush, Sample }
import ../engine/paper
import ./helpers { each_scene, finished, pixels }
import ./scenes { Scene, height, width }

data Pen { x: F64, y: F64, pressure: F64, tilt_x: F64, tilt_y: F64 }

fn lerp(from: F64, to: F64, part: F64) -> F64 { from + (to - from) * part }

fn pen_at(from: Sample, to: Sample, part: F64) -> Pen {
  Pen {
    x: lerp(from.x, to.x, part),
    y: lerp(from.y, to.y, part),
    pressure: lerp(from.pressure, to.pressure, part),
    tilt_x: lerp(from.tilt_x, to.tilt_x, part),
    tilt_y: lerp(from.tilt_y, to.tilt_y, part),
  }
}

fn size_at(brush: Brush, pen: Pen) -> F64 {
  brush.size * lerp(1.0 - brush.pressure_size, 1.0, pen.pressure)
}

fn is_due(brush: Brush, pen: Pen, since_dab: F64) -> Bool {
  since_dab >= max(brush.spacing * size_at(brush, pen), 0.25)
}

// Finds each dab by bisection, where the engine solves for it.
fn spaced_dabs(brush: Brush, samples: [Sample]) -> List<Pen> {
  var found: List<Pen> = [pen_at(samples[0], samples[0], 0.0)], since_dab = 0.0
  for i in 1..samples.size {
    (from, to) = (samples[i - 1], samples[i])
    length = (to.x - from.x).hypot(to.y - from.y)
    var done = 0.0
    loop {
      // If a dab is due anywhere, it's due just after the least gap, or else at the end.
      to_go = max(0.25 + 1e-9 - since_dab, 0.0)
      soonest = if to_go < (1.0 - done) * length { done + to_go / length } else { 1.0 }
      var early = done
      var late = [soonest, 1.0].first_where(part => {
        is_due(brush, pen_at(from, to, part), since_dab + (part - done) * length)
      }) else break

      for _ in 0..50 {
        middle = (early + late) / 2.0
        if is_due(brush, pen_at(from, to, middle), since_dab + (middle - done) * length) {
          late = middle
        } else {
          early = middle
        }
      }

      found.push(pen_at(from, to, late))
      (done, since_dab) = (late, 0.0)
    }

    since_dab += (1.0 - done) * length
  }

  // The path may end a hair short of a dab, and the pen may then press in place.
  end = samples[samples.size - 1]
  arrival = samples.find_last_where(s => s.x != end.x or s.y != end.y).map(i => i + 1) else 0
  pens = samples[arrival..].map(sample => pen_at(sample, sample, 0.0))
  if pens.first_where(pen => is_due(brush, pen, since_dab + 1e-5)) is some(pen) { found.push(pen) }
  found
}

// A tap gets one more dab, at the first of its firmest samples.
fn tap_dab(brush: Brush, samples: [Sample], spaced: [Pen]) -> Pen? {
  var path = 0.0
  for i in 1..samples.size {
    path += (samples[i].x - samples[i - 1].x).hypot(samples[i].y - samples[i - 1].y)
  }

  peak = samples.min_by(sample => -sample.pressure) else panic("a scene has samples")
  firmest = pen_at(peak, peak, 0.0)
  is_short = path < size_at(brush, firmest) or path < 1.0
  matters = brush.pressure_size + brush.pressure_flow + brush.grain > 0.0
  is_faint = spaced[1..].all(pen => pen.pressure < 0.9 * peak.pressure)
  if is_short and matters and peak.pressure > samples[0].pressure and is_faint {
    firmest
  } else {
    none
  }
}

// Returns the way that a pen points, in radians from the right, and its degrees from upright.
fn attitude(pen: Pen) -> (F64, F64) {
  match (pen.tilt_x.abs() == 90.0, pen.tilt_y.abs() == 90.0) {
    (true, true) => (pen.tilt_y.atan2(pen.tilt_x), 90.0)
    (true, false) => ((0.0).atan2(pen.tilt_x), 90.0)
    (false, true) => (pen.tilt_y.atan2(0.0), 90.0)
    (false, false) => {
      (across, down) = (pen.tilt_x.to_radians().tan(), pen.tilt_y.to_radians().tan())
      (down.atan2(across), across.hypot(down).atan().to_degrees())
    }
  }
}

// How strong a dab is at a pixel, before its flow.
fn strength(brush: Brush, pen: Pen, turn: F64, lean: F64, x: Int, y: Int) -> F64 {
  size = size_at(brush, pen)
  length = size * (1.0 + brush.tilt_stretch * lean / 90.0)
  (drawn_width, drawn_length) = (max(size, 1.0), max(length, 1.0))
  radius = drawn_width / 2.0
  (inner, outer) = (max(radius * brush.hardness - 0.5, 0.0), radius + 0.5)
  (across, down) = (F64(x) + 0.5 - pen.x, F64(y) + 0.5 - pen.y)
  angle = down.atan2(across) - turn
  stretch = drawn_length / drawn_width
  distance = across.hypot(down) * (angle.cos() / stretch).hypot(angle.sin())
  straight = ((outer - distance) / (outer - inner)).clamp(0.0, 1.0)
  smooth = straight * straight * (3.0 - 2.0 * straight)
  lerp(smooth, straight, 1.0 / (outer - inner)) * (size * length) / (drawn_width * drawn_length)
}

// How well a dab meets the paper at a pixel.
fn contact(brush: Brush, pen: Pen, x: Int, y: Int) -> F64 {
  depth = F64(paper.row_depths(y)[x % 256]) / 255.0
  pressed_to = 0.1 + 0.6 * pen.pressure
  (1.0 - 5.0 * brush.grain * (depth - pressed_to)).clamp(0.0, 1.0)
}

// What a pixel's byte moves toward when another is laid on it, given its alpha if that's locked.
fn target(laid: F64, laid_alpha: F64, under: F64, locked_alpha: F64?) -> F64 {
  alpha = locked_alpha else return laid
  laid * alpha / 255.0 + under * (1.0 - laid_alpha / 255.0)
}

// Paints straight onto the picture at full opacity, and then fades the result by the opacity.
// Returns its bytes, unrounded, and how many times each pixel's paint was mixed.
fn painted(scene: Scene) -> (List<F64>, List<Int>) {
  brush = scene.brush
  color = if brush.is_eraser {
    [0.0; 4]
  } else {
    [F64(brush.color.red), F64(brush.color.green), F64(brush.color.blue), 255.0]
  }

  var wet = scene.picture.map(byte => F64(byte)), touches = List.filled(width * height, 0)
  spaced = spaced_dabs(brush, scene.samples)
  pens = if tap_dab(brush, scene.samples, spaced) is some(pen) { spaced + [pen] } else { spaced }
  for i, pen in pens {
    force = lerp(1.0 - brush.pressure_flow, 1.0, pen.pressure)
    (turn, lean) = attitude(pen)

    // The first dab drags nothing, and nor does a tap's.
    last = if 0 < i < spaced.size { pens[i - 1] } else { pen }
    (before, touches_before) = (copy wet, copy touches)
    for y in near(pen.y, brush, height) {
      for x in near(pen.x, brush, width) {
        amount = strength(brush, pen, turn, lean, x, y) * contact(brush, pen, x, y) * force
        if amount == 0.0 { continue }

        // This is the pixel that was at the same place under the last dab.
        (from_x, from_y) = (x - whole(pen.x) + whole(last.x), y - whole(pen.y) + whole(last.y))
        is_dragged = brush.smudge > 0.0 and 0 <= from_x < width and 0 <= from_y < height
        here = y * width + x
        from = if is_dragged { from_y * width + from_x } else { here }

        touches[here] = max(touches[here], touches_before[from]) + if is_dragged { 2 } else { 1 }
        alpha = if scene.protection.is_locked { before[here * 4 + 3] } else { none }
        for channel in 0..4 {
          under = before[here * 4 + channel]
          dragged = target(before[from * 4 + channel], before[from * 4 + 3], under, alpha)
          smudged = lerp(under, dragged, amount * brush.smudge)
          paint = target(color[channel], color[3], smudged, alpha)
          wet[here * 4 + channel] = lerp(smudged, paint, amount * brush.flow)
        }
      }
    }
  }

  for i, edit byte in wet {
    allowed = F64(scene.protection.allowed(i / 4 % width, i / 4 / width)) / 255.0
    byte = lerp(F64(scene.picture[i]), byte, F64(brush.opacity) / 255.0 * allowed)
  }

  (wet, touches)
}

fn whole(position: F64) -> Int { position.floor().to_int() else panic("scenes are small") }

// The columns or rows that are worth looking at, with plenty to spare.
fn near(center: F64, brush: Brush, count: Int) -> List<Int> {
  List
    .filled_by(count, i => i)
    .filter(i => (F64(i) - center).abs() < (brush.size / 2.0 + 3.0) * (1.0 + brush.tilt_stretch))
}

// The engine rounds to a byte twice, by up to half a level each time. Each mixing also rounds
// twice, by up to half of 1/128 of a level. A pixel that no dab reached has to be exactly as it
// was, and so does an unselected one. One that's partly selected is rounded once more, and so is
// the color of locked paint that doesn't smudge.
fn tolerance(scene: Scene, touches: Int, pixel: Int) -> F64 {
  allowed = scene.protection.allowed(pixel % width, pixel / width)
  if touches == 0 or allowed == 0 { return 0.0 }
  is_tinted = scene.protection.is_locked and scene.brush.smudge == 0.0 and not scene.brush.is_eraser
  1.01 + F64(touches) / 128.0 + 0.5 * F64(Int(allowed < 255) + Int(is_tinted))
}

fn expect_as_painted(scene: Scene) {
  (expected, touches) = painted(scene)
  for i, byte in pixels(finished(scene)) {
    expect F64(byte).is_near(expected[i], tolerance(scene, touches[i / 4], i / 4))
  }
}

test "the engine paints what the plain painter does" (seed: u64) {
  expect_as_painted(each_scene(seed))
}

test "so it does if the path ends a hair short of a dab" {
  var scene = each_scene(u64(each(0..20))).to_next_dab(-1e-6)
  end = scene.samples[scene.samples.size - 1]
  if each(false, true) {
    scene.samples.push(Sample(end.x, end.y, 1.0, end.tilt_x, end.tilt_y))
  }

  expect_as_painted(scene)
}

// A blue of 43 at an alpha of 181 is 30.52, which is rounded to 31. With a weight of 164.4 rounded
// to 164, a byte of 181 becomes 84.53 and so 85, where the plain painter has 83.97.
test "so it does where all three of locked paint's roundings go the same way" {
  expect_as_painted(Scene.mixed(16401040846013081268))
}
