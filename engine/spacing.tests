import random

fn dabs(brush: Brush, samples: [Sample]) -> List<Sample> {
  var spacer = Spacer.new(brush), found = List<Sample>()
  for sample in samples {
    while spacer.step_toward(sample) is some(dab) { found.push(dab) }
  }

  found
}

fn are_at(found: [Sample], points: [(F64, F64)]) -> Bool {
  if found.size != points.size { return false }
  for i, (x, y) in points {
    if not (found[i].x.is_near(x, 1e-9) and found[i].y.is_near(y, 1e-9)) { return false }
  }

  true
}

const ten_apart = Brush { size: 40.0, spacing: 0.25 }

test "the first sample gets a dab, and a pen that stays still gets no more" {
  expect are_at(dabs(ten_apart, List.filled(50, Sample(3.5, 4.0))), [(3.5, 4.0)])
}

test "distance is measured along the path, around corners" {
  found = dabs(ten_apart, [Sample(0.0, 0.0), Sample(14.0, 0.0), Sample(14.0, 17.0)])
  expect are_at(found, [(0.0, 0.0), (10.0, 0.0), (14.0, 6.0), (14.0, 16.0)])
}

test "half the pressure gives half the size, and so half the gap" {
  found = dabs(ten_apart, [Sample(0.0, 0.0, 0.5), Sample(11.0, 0.0, 0.5)])
  expect are_at(found, [(0.0, 0.0), (5.0, 0.0), (10.0, 0.0)])
}

test "a slow pen and a fast one put dabs in the same places" {
  steps = each(2, 7, 1000)
  slow = List
    .filled_by(steps + 1, i => F64(i) / F64(steps))
    .map(part => Sample(300.0 * part, 400.0 * part, 0.1 + 0.9 * part))
  fast = dabs(ten_apart, [Sample(0.0, 0.0, 0.1), Sample(300.0, 400.0, 1.0)])
  expect are_at(dabs(ten_apart, slow), fast.map(dab => (dab.x, dab.y)))
}

test "a brush with no size still gets to the end" {
  expect dabs(ten_apart, [Sample(0.0, 0.0, 0.0), Sample(100.1, 0.0, 0.0)]).size == 401
}

// The pen only moves right, so that the distance along its path is just the difference in x.
test "each gap fits its dab's size, and no stretch is left without one" (
  size: u8,
  spacing: u8,
  moves: List<(u8, u8)>,
) {
  brush = Brush { size: F64(size) + 0.5, spacing: (F64(spacing) + 1.0) / 128.0 }
  wanted = (F64(size) + 0.5) * (F64(spacing) + 1.0) / 128.0
  var spacer = Spacer.new(brush), x = 0.0, last_dab: F64? = none
  for (step, force) in moves {
    x += F64(step) / 8.0
    pressure = F64(force) / 255.0
    while spacer.step_toward(Sample(x, 0.0, pressure)) is some(dab) {
      if last_dab is some(before) {
        expect (dab.x - before).is_near(max(wanted * dab.pressure, 0.25), 1e-9)
      }

      last_dab = dab.x
    }

    expect last_dab is some(last) and x - last <= max(wanted * pressure, 0.25) + 1e-9
  }
}

test "a dab that the pen has all but reached waits for it to lift, and is dropped if it moves on" {
  var spacer = Spacer.new(Brush { ..ten_apart, size: 80.0 })
  nearly = Sample(9.999_999, 0.0, 0.5)
  for sample in [Sample(0.0, 0.0, 0.5), nearly] {
    while spacer.step_toward(sample) is some(dab) { expect dab.x == 0.0 }
  }

  expect spacer.last_dab() == nearly

  // The brush swells faster than the pen moves, so no dab is due on the way.
  expect spacer.step_toward(Sample(11.0, 0.0, 1.0)) is none and spacer.last_dab() is none
}

// Its gap starts under the least, and ends up longer than the path.
test "a fast pen doesn't skip the dab that's due just before its brush swells" {
  brush = Brush { size: 100.0, spacing: 0.11 }
  start = [Sample(0.0, 0.0, 0.0), Sample(0.2, 0.0, 0.01)]
  steps = each(1, 1000)
  rest = List
    .filled_by(steps, i => F64(i + 1) / F64(steps))
    .map(part => Sample(0.2 + 10.0 * part, 0.0, 0.01 + 0.99 * part))
  expect are_at(dabs(brush, start + rest), [(0.0, 0.0), (0.25, 0.0)])
}

// Two dabs are at least a quarter of a pixel apart, so one that's missing moves all that follow.
test "more samples along the same path give the same dabs" (seed: u64) {
  var rng = random.new(seed), x = 0.0
  brush = Brush { size: 1.0 + 200.0 * rng.float(), spacing: 0.01 + 0.3 * rng.float() }
  fast = List.filled_by(30, _ => {
    x += 0.01 + 20.0 * rng.float().powi(4)
    Sample(x, 0.0, rng.float().powi(6))
  })

  var slow: List<Sample> = [fast[0]]
  for i in 1..fast.size {
    for step in 1..=50 { slow.push(between(fast[i - 1], fast[i], F64(step) / 50.0)) }
  }

  expect are_at(dabs(brush, slow), dabs(brush, fast).map(dab => (dab.x, dab.y)))
}

// Returns a pen that lands with no pressure, and is at its firmest just once. It wanders `length`
// in all, in uneven steps, and often stays in place.
fn any_press(edit rng: random.Rng, firmest: F64, length: F64) -> List<Sample> {
  count = 2 + rng.below(7)
  peak = 1 + rng.below(count - 1)
  var samples: List<Sample> = [Sample(0.0, 0.0, 0.0)], x = 0.0, y = 0.0, to_go = length
  for i in 1..count {
    step = if i == count - 1 { to_go } else { to_go * max(1.5 * rng.float() - 0.5, 0.0) }
    turn = 7.0 * rng.float()
    (x, y, to_go) = (x + step * turn.cos(), y + step * turn.sin(), to_go - step)
    samples.push(Sample(x, y, if i == peak { firmest } else { 0.999 * firmest * rng.float() }))
  }

  samples
}

// The dab that it lands with has no size, so it's the others that have to make the dot.
test "a press within the width of its dot gets one of nearly its full weight" (seed: u64) {
  var rng = random.new(seed)
  for _ in 0..50 {
    (size, spacing) = (0.1 * (12.0 * rng.float()).exp2(), 0.002 * (12.0 * rng.float()).exp2())
    firmest = 0.01 + 0.99 * rng.float()
    dot_width = max(size * firmest, 1.0)
    samples = any_press(edit rng, firmest, 0.999 * dot_width * rng.float().powi(1 + rng.below(3)))

    var spacer = Spacer.new(Brush { size, spacing }), has_dot = false
    for sample in samples {
      while spacer.step_toward(sample) is some(dab) {
        if dab.pressure >= 0.9 * firmest { has_dot = true }
      }
    }

    if spacer.last_dab() is some(dab) and dab.pressure >= 0.9 * firmest { has_dot = true }

    // Lifting the pen adds the dot if it's missing, and never darkens one that's there.
    expect spacer.tap() == if has_dot { none } else { samples.max_by(sample => sample.pressure) }
  }
}

test "a press that ends a hair short of a firm dab has that as its dot, and no second one" {
  var spacer = Spacer.new(Brush { size: 1.0, spacing: 0.002 })
  firmest = Sample(0.499_991, 0.0, 0.7)
  for sample in [Sample(0.0, 0.0, 0.0), firmest] {
    while spacer.step_toward(sample) is some(dab) { expect dab.pressure < 0.4 }
  }

  expect spacer.last_dab() == firmest and spacer.tap() is none
}
