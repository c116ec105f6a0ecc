import random

fn dabs(brush: Brush, samples: [Sample]) -> List<Sample> {
  var spacer = Spacer.new(brush), found = List<Sample>()
  for sample in samples {
    while spacer.step_toward(sample) is some(dab) { found.push(dab) }
  }

  found
}

fn are_at(found: [Sample], points: [(F64, F64)]) -> Bool {
  if found.size != points.size { return false }
  for i, (x, y) in points {
    if not (found[i].x.is_near(x, 1e-9) and found[i].y.is_near(y, 1e-9)) { return false }
  }

  true
}

const ten_apart = Brush { size: 40.0, spacing: 0.25 }

test "the first sample gets a dab, and a pen that stays still gets no more" {
  expect are_at(dabs(ten_apart, List.filled(50, Sample(3.5, 4.0))), [(3.5, 4.0)])
}

test "distance is measured along the path, around corners" {
  found = dabs(ten_apart, [Sample(0.0, 0.0), Sample(14.0, 0.0), Sample(14.0, 17.0)])
  expect are_at(found, [(0.0, 0.0), (10.0, 0.0), (14.0, 6.0), (14.0, 16.0)])
}

test "half the pressure gives half the size, and so half the gap" {
  found = dabs(ten_apart, [Sample(0.0, 0.0, 0.5), Sample(11.0, 0.0, 0.5)])
  expect are_at(found, [(0.0, 0.0), (5.0, 0.0), (10.0, 0.0)])
}

test "a slow pen and a fast one put dabs in the same places" {
  steps = each(2, 7, 1000)
  slow = List
    .filled_by(steps + 1, i => F64(i) / F64(steps))
    .map(part => Sample(300.0 * part, 400.0 * part, 0.1 + 0.9 * part))
  fast = dabs(ten_apart, [Sample(0.0, 0.0, 0.1), Sample(300.0, 400.0, 1.0)])
  expect are_at(dabs(ten_apart, slow), fast.map(dab => (dab.x, dab.y)))
}

test "a brush with no size still gets to the end" {
  expect dabs(ten_apart, [Sample(0.0, 0.0, 0.0), Sample(100.1, 0.0, 0.0)]).size == 401
}

// The pen only moves right, so that the distance along its path is just the difference in x.
test "each gap fits its dab's size, and no stretch is left without one" (
  size: u8,
  spacing: u8,
  moves: List<(u8, u8)>,
) {
  brush = Brush { size: F64(size) + 0.5, spacing: (F64(spacing) + 1.0) / 128.0 }
  wanted = (F64(size) + 0.5) * (F64(spacing) + 1.0) / 128.0
  var spacer = Spacer.new(brush), x = 0.0, last_dab: F64? = none
  for (step, force) in moves {
    x += F64(step) / 8.0
    pressure = F64(force) / 255.0
    while spacer.step_toward(Sample(x, 0.0, pressure)) is some(dab) {
      if last_dab is some(before) {
        expect (dab.x - before).is_near(max(wanted * dab.pressure, 0.25), 1e-9)
      }

      last_dab = dab.x
    }

    expect last_dab is some(last) and x - last <= max(wanted * pressure, 0.25) + 1e-9
  }
}

// Its gap starts under the least, and ends up longer than the path.
test "a fast pen doesn't skip the dab that's due just before its brush swells" {
  brush = Brush { size: 100.0, spacing: 0.11 }
  start = [Sample(0.0, 0.0, 0.0), Sample(0.2, 0.0, 0.01)]
  steps = each(1, 1000)
  rest = List
    .filled_by(steps, i => F64(i + 1) / F64(steps))
    .map(part => Sample(0.2 + 10.0 * part, 0.0, 0.01 + 0.99 * part))
  expect are_at(dabs(brush, start + rest), [(0.0, 0.0), (0.25, 0.0)])
}

// Two dabs are at least a quarter of a pixel apart, so one that's missing moves all that follow.
test "more samples along the same path give the same dabs" (seed: u64) {
  var rng = random.new(seed), x = 0.0
  brush = Brush { size: 1.0 + 200.0 * rng.float(), spacing: 0.01 + 0.3 * rng.float() }
  fast = List.filled_by(30, _ => {
    x += 0.01 + 20.0 * rng.float().powi(4)
    Sample(x, 0.0, rng.float().powi(6))
  })

  var slow: List<Sample> = [fast[0]]
  for i in 1..fast.size {
    for step in 1..=50 { slow.push(between(fast[i - 1], fast[i], F64(step) / 50.0)) }
  }

  expect are_at(dabs(brush, slow), dabs(brush, fast).map(dab => (dab.x, dab.y)))
}
