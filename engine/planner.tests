import random

test "a dab that the pen has all but reached waits for it to lift, and is dropped if it moves on" {
  var planner = Planner.new(Brush { size: 80.0, spacing: 0.25 })
  nearly = Sample(9.999_999, 0.0, 0.5)
  for sample in [Sample(0.0, 0.0, 0.5), nearly] {
    while planner.step_toward(sample) is some(dab) { expect dab.x == 0.0 }
  }

  expect planner.owed_at_end() == nearly

  // The brush swells faster than the pen moves, so no dab is due on the way.
  expect planner.step_toward(Sample(11.0, 0.0, 1.0)) is none and planner.owed_at_end() is none
}

// Returns a pen that lands with no pressure, and is at its firmest just once. It wanders `length`
// in all, in uneven steps, and often stays in place.
fn any_press(edit rng: random.Rng, firmest: F64, length: F64) -> List<Sample> {
  count = 2 + rng.below(7)
  peak = 1 + rng.below(count - 1)
  var samples: List<Sample> = [Sample(0.0, 0.0, 0.0)], x = 0.0, y = 0.0, to_go = length
  for i in 1..count {
    step = if i == count - 1 { to_go } else { to_go * max(1.5 * rng.float() - 0.5, 0.0) }
    turn = 7.0 * rng.float()
    (x, y, to_go) = (x + step * turn.cos(), y + step * turn.sin(), to_go - step)
    samples.push(Sample(x, y, if i == peak { firmest } else { 0.999 * firmest * rng.float() }))
  }

  samples
}

// The dab that it lands with has no size, so it's the others that have to make the dot.
test "a press within the width of its dot gets one of nearly its full weight" (seed: u64) {
  var rng = random.new(seed)
  for _ in 0..50 {
    (size, spacing) = (0.1 * (12.0 * rng.float()).exp2(), 0.002 * (12.0 * rng.float()).exp2())
    firmest = 0.01 + 0.99 * rng.float()
    dot_width = max(size * firmest, 1.0)
    samples = any_press(edit rng, firmest, 0.999 * dot_width * rng.float().powi(1 + rng.below(3)))

    var planner = Planner.new(Brush { size, spacing }), has_dot = false
    for sample in samples {
      while planner.step_toward(sample) is some(dab) {
        if dab.pressure >= 0.9 * firmest { has_dot = true }
      }
    }

    if planner.owed_at_end() is some(dab) and dab.pressure >= 0.9 * firmest { has_dot = true }

    // Lifting the pen adds the dot if it's missing, and never darkens one that's there.
    expect planner.owed_to_tap()
      == if has_dot { none } else { samples.max_by(sample => sample.pressure) }
  }
}

test "a press that ends a hair short of a firm dab has that as its dot, and no second one" {
  var planner = Planner.new(Brush { size: 1.0, spacing: 0.002 })
  firmest = Sample(0.499_991, 0.0, 0.7)
  for sample in [Sample(0.0, 0.0, 0.0), firmest] {
    while planner.step_toward(sample) is some(dab) { expect dab.pressure < 0.4 }
  }

  expect planner.owed_at_end() == firmest and planner.owed_to_tap() is none
}
