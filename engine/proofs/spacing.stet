// Why the spacer's claims hold, in spite of rounding.

part of spacing

import ../sample { taxi_distance }
import ./lengths { length_scales }

const most_eighths = 100_000_000

spec fn eighths(from: Sample, to: Sample) -> Int {
  opaque

  claim 0 <= result < most_eighths

  (taxi_distance(from, to) * 8.0).to_int_clamped(0, most_eighths - 1)
}

proof fn dab_fits(brush: Brush, from: Sample, to: Sample, since_dab: F64, fraction: F64) {
  require 0.0 <= since_dab <= 2e12, since_dab < max(gap(brush, from), min_gap)
  require is_due_at(since_dab, distance(from, to), gap(brush, from), gap(brush, to), fraction)

  spec dab = between(from, to, fraction)
  claim fits(brush, dab, since_dab + distance(from, dab))

  splits_the_distance(from, to, fraction)
  gap_is_linear(brush, from, to, fraction)
  spec full = brush.spacing * brush.size
  spec asked = gap(brush, from) + (gap(brush, to) - gap(brush, from)) * fraction
  prove 0.0 <= full <= 1.1e12
  prove 0.0 <= gap(brush, from) + gap(brush, to) <= 2.1 * full + 1e-8
  prove since_dab <= 1.1 * full + 1.0
  prove 0.0 <= fraction * distance(from, to) <= 4e6
  prove asked.abs() <= 1e13
  errors_add_up(
    since_dab,
    distance(from, dab),
    fraction * distance(from, to),
    asked,
    wanted_gap(brush, dab),
    gap(brush, from) + gap(brush, to),
    full,
  )
}

proof fn errors_add_up(
  since_dab: F64,
  step: F64,
  planned: F64,
  asked: F64,
  wanted: F64,
  both_gaps: F64,
  full: F64,
) {
  spec error = 2e-6 + 1e-12 * both_gaps

  require 0.0 <= full <= 1.1e12, 0.0 <= both_gaps <= 2.1 * full + 1e-8
  require 0.0 <= since_dab <= 1.1 * full + 1.0,
    0.0 <= planned <= 4e6,
    (step - planned).abs() <= 2e-6
  require asked.abs() <= 1e13
  require (max(asked, min_gap) - wanted).abs() <= 1e-9 + 1e-12 * full
  require since_dab + planned >= min_gap - 2e-6
  require asked - error <= since_dab + planned <= max(asked, min_gap) + error

  claim (since_dab + step - wanted).abs() <= 1e-5 + 1e-11 * full
}

proof fn arrival_fits(brush: Brush, pen: Sample, since_dab: F64) {
  require since_dab < max(gap(brush, pen), min_gap)

  claim since_dab <= wanted_gap(brush, pen) + slack(brush)

  gap_is_linear(brush, pen, pen, 1.0)
}

proof fn gets_closer(from: Sample, to: Sample, since_dab: F64, fraction: F64) {
  require 0.0 <= fraction <= 1.0, since_dab + fraction * distance(from, to) >= min_gap - 2e-6
  claim if since_dab == 0.0 { eighths(between(from, to, fraction), to) < eighths(from, to) }

  spec pen = between(from, to, fraction)
  closes_in(from.x, to.x, fraction, pen.x)
  closes_in(from.y, to.y, fraction, pen.y)
  prove taxi_distance(pen, to)
    <= taxi_distance(from, to) - taxi_distance(from, to) * fraction + 1e-6
  prove fraction * distance(from, to) <= taxi_distance(from, to) * fraction + 1e-6
}

// The same along one axis.
proof fn closes_in(from: F64, to: F64, fraction: F64, pen: F64) {
  require from.abs() <= 1e6, to.abs() <= 1e6, pen.abs() <= 1e6, 0.0 <= fraction <= 1.0
  require (pen - (from + (to - from) * fraction)).abs() <= 1e-8

  claim (to - pen).abs() <= (to - from).abs() - (to - from).abs() * fraction + 1e-7

  spec (way, moved) = (to - from, (to - from) * fraction)
  if way < 0.0 {
    prove way - 1e-9 <= moved <= 1e-9 and (way.abs() * fraction + moved).abs() <= 1e-9
  }
}

proof fn splits_the_distance(from: Sample, to: Sample, fraction: F64) {
  require 0.0 <= fraction <= 1.0

  spec pen = between(from, to, fraction)
  claim (distance(from, pen) - fraction * distance(from, to)).abs() <= 2e-6
  claim is_on_the_way(from, pen, to)

  length_scales(to.x - from.x, to.y - from.y, fraction, pen.x - from.x, pen.y - from.y)
  length_scales(to.x - from.x, to.y - from.y, 1.0 - fraction, to.x - pen.x, to.y - pen.y)
  prove (distance(from, pen) - fraction * distance(from, to)).abs() <= 2e-6
  prove (distance(pen, to) - (1.0 - fraction) * distance(from, to)).abs() <= 2e-6
}

pub proof fn gap_is_linear(brush: Brush, from: Sample, to: Sample, fraction: F64) {
  require 0.0 <= fraction <= 1.0

  spec full = brush.spacing * brush.size
  spec steady = gap(brush, from) + (gap(brush, to) - gap(brush, from)) * fraction
  claim gap(brush, from) <= 1.01 * full + 1e-9 and gap(brush, to) <= 1.01 * full + 1e-9
  claim (max(gap(brush, to), min_gap) - wanted_gap(brush, to)).abs() <= 1e-9 + 1e-12 * full
  claim (max(steady, min_gap) - wanted_gap(brush, between(from, to, fraction))).abs()
    <= 1e-9 + 1e-12 * full

  spec pressure = from.pressure + (to.pressure - from.pressure) * fraction
  spec planned = full * (1.0 - brush.pressure_size * (1.0 - pressure))
  spec found = full * (1.0 - brush.pressure_size * (1.0 - between(from, to, fraction).pressure))
  prove (steady - planned).abs() <= 1e-10 + 1e-13 * full
  nearly_the_same_gap(full, brush.pressure_size, pressure, between(from, to, fraction).pressure)
  floors_are_close(steady, planned, found, full)
}

proof fn nearly_the_same_gap(full: F64, loss: F64, pressure: F64, other: F64) {
  require 0.0 <= full <= 1.1e12,
    0.0 <= loss <= 1.0,
    0.0 <= other <= 1.0,
    pressure.abs() <= 3.0,
    (other - pressure).abs() <= 1e-14

  claim (full * (1.0 - loss * (1.0 - pressure)) - full * (1.0 - loss * (1.0 - other))).abs()
    <= 1e-10 + 1e-13 * full
}

proof fn floors_are_close(a: F64, b: F64, c: F64, full: F64) {
  require 0.0 <= full <= 1.1e12, a.abs() <= 1e13, b.abs() <= 1e13, c.abs() <= 1e13
  require (a - b).abs() <= 1e-10 + 1e-13 * full, (b - c).abs() <= 1e-10 + 1e-13 * full

  claim (max(a, min_gap) - max(c, min_gap)).abs() <= 1e-9 + 1e-12 * full
}

// A line that has reached zero at `zero`, or starts above it, is no lower than that further on.
proof fn stays_up(start: F64, end: F64, zero: F64, part: F64) {
  require start.abs() <= 1e13, 0.0 <= end <= 1e13, 0.0 <= zero <= part <= 1.0
  require start >= 0.0 or is_zero_at(start, end, zero)

  claim start + (end - start) * part >= -5e-14 * (start.abs() + end) - 1e-20
}

// Whether the distance since the last dab comes to the gap, a part of the way along a line.
spec fn is_due_at(since_dab: F64, length: F64, first_gap: F64, last_gap: F64, part: F64) -> Bool {
  traveled = since_dab + part * length
  asked = first_gap + (last_gap - first_gap) * part
  error = 2e-6 + 1e-12 * (first_gap + last_gap)
  0.0 <= part <= 1.0
    and traveled >= min_gap - 2e-6
    and asked - error <= traveled <= max(asked, min_gap) + error
}

spec fn is_zero_at(start: F64, end: F64, part: F64) -> Bool {
  (start + (end - start) * part).abs() <= 1e-14 * (start.abs() + end.abs()) + 1e-30
}

spec fn is_in_range(since_dab: F64, length: F64, first_gap: F64, last_gap: F64) -> Bool {
  0.0 <= since_dab < max(first_gap, min_gap)
    and 0.0 <= length <= 3e6
    and 0.0 <= first_gap <= 1.1e12
    and 0.0 <= last_gap <= 1.1e12
}

// Whether `part` is the first place that's the least gap from the last dab.
spec fn is_apart_from(since_dab: F64, length: F64, part: F64) -> Bool {
  0.0 <= part <= 1.0
    and since_dab + part * length >= min_gap - 1e-6
    and if since_dab >= min_gap { part == 0.0 } else { since_dab + part * length <= min_gap + 1e-6 }
}

proof fn is_far_enough(since_dab: F64, length: F64, part: F64) {
  require 0.0 <= since_dab <= 2e12, 0.0 <= length <= 3e6, 0.0 <= part <= 1.0
  require if since_dab - min_gap < 0.0 {
    is_zero_at(since_dab - min_gap, since_dab + length - min_gap, part)
  } else {
    part == 0.0
  }

  claim is_apart_from(since_dab, length, part)
}

proof fn due_when_apart(since_dab: F64, length: F64, first_gap: F64, last_gap: F64, apart: F64) {
  require is_in_range(since_dab, length, first_gap, last_gap),
    is_apart_from(since_dab, length, apart)

  spec start = since_dab - first_gap
  spec end = since_dab + length - last_gap
  claim if since_dab < min_gap
      and start + (end - start) * apart >= -1e-6 - 2e-13 * (first_gap + last_gap) {
    is_due_at(since_dab, length, first_gap, last_gap, apart)
  }
}

proof fn due_when_spaced(since_dab: F64, length: F64, first_gap: F64, last_gap: F64, spaced: F64) {
  require is_in_range(since_dab, length, first_gap, last_gap), 0.0 <= spaced <= 1.0
  require is_zero_at(since_dab - first_gap, since_dab + length - last_gap, spaced)
  require since_dab + spaced * length >= min_gap - 2e-6

  claim is_due_at(since_dab, length, first_gap, last_gap, spaced)
}

proof fn due_at_the_later(
  since_dab: F64,
  length: F64,
  first_gap: F64,
  last_gap: F64,
  spaced: F64,
  apart: F64,
) {
  spec start = since_dab - first_gap
  spec end = since_dab + length - last_gap

  require is_in_range(since_dab, length, first_gap, last_gap),
    is_apart_from(since_dab, length, apart)
  require end >= 0.0, 0.0 <= spaced <= 1.0
  require if start < 0.0 { is_zero_at(start, end, spaced) } else { spaced == 0.0 }

  claim is_due_at(since_dab, length, first_gap, last_gap, max(spaced, apart))

  if start < 0.0 and spaced >= apart {
    due_when_spaced(since_dab, length, first_gap, last_gap, spaced)
  } else {
    stays_up(start, end, spaced, apart)
    due_when_apart(since_dab, length, first_gap, last_gap, apart)
  }
}

// Whether the distance since the last dab is still within the gap, a part of the way along a line.
spec fn is_in_time(since_dab: F64, length: F64, first_gap: F64, last_gap: F64, part: F64) -> Bool {
  asked = first_gap + (last_gap - first_gap) * part
  since_dab + part * length <= max(asked, min_gap) + 2e-6 + 1e-12 * (first_gap + last_gap)
}

// Whether no dab was due before `stop`, a part of the way along a line.
spec fn is_in_time_until(
  since_dab: F64,
  length: F64,
  first_gap: F64,
  last_gap: F64,
  stop: F64,
) -> Bool {
  opaque

  every part: Fraction {
    if part <= stop { is_in_time(since_dab, length, first_gap, last_gap, part) }
  }
}

proof fn in_time_while_near(since_dab: F64, length: F64, first_gap: F64, last_gap: F64, stop: F64) {
  require is_in_range(since_dab, length, first_gap, last_gap), 0.0 <= stop <= 1.0

  claim if since_dab + stop * length <= min_gap + 1e-6 or stop == 0.0 {
    is_in_time_until(since_dab, length, first_gap, last_gap, stop)
  }
}

// Whether a line is at or below zero a part of the way along, but for rounding.
spec fn is_down_at(start: F64, end: F64, part: F64) -> Bool {
  start + (end - start) * part <= 5e-14 * (start.abs() + end.abs()) + 1e-20
}

proof fn stays_down(start: F64, end: F64, other: F64, part: F64) {
  require start.abs() <= 1e13, end.abs() <= 1e13, 0.0 <= other <= 1.0, 0.0 <= part <= 1.0

  claim if start < 0.0 and end < 0.0 { is_down_at(start, end, part) }
  claim if start < 0.0 <= end and part <= other and is_zero_at(start, end, other) {
    is_down_at(start, end, part)
  }

  claim if end < 0.0 <= start and other <= part and start + (end - start) * other < 0.0 {
    is_down_at(start, end, part)
  }

  if start < 0.0 <= end and part <= other and is_zero_at(start, end, other) {
    is_down_before_zero(start, end, other, part)
  }
}

proof fn is_down_before_zero(start: F64, end: F64, zero: F64, part: F64) {
  require -1e13 <= start < 0.0, 0.0 <= end <= 1e13, 0.0 <= part <= zero <= 1.0
  require is_zero_at(start, end, zero)

  claim is_down_at(start, end, part)

  prove start + (end - start) * part <= start + (end - start) * zero
}

proof fn in_time_while_short(
  since_dab: F64,
  length: F64,
  first_gap: F64,
  last_gap: F64,
  spaced: F64,
) {
  spec start = since_dab - first_gap
  spec end = since_dab + length - last_gap

  require is_in_range(since_dab, length, first_gap, last_gap), 0.0 <= spaced <= 1.0

  claim if start < 0.0 and (end < 0.0 or is_zero_at(start, end, spaced)) {
    is_in_time_until(since_dab, length, first_gap, last_gap, spaced)
  }

  if start < 0.0 and (end < 0.0 or is_zero_at(start, end, spaced)) {
    prove every part: Fraction {
      if part <= spaced { is_in_time(since_dab, length, first_gap, last_gap, part) }
    } by {
      stays_down(start, end, spaced, part)
    }
  }
}

proof fn in_time_while_swelling(
  since_dab: F64,
  length: F64,
  first_gap: F64,
  last_gap: F64,
  apart: F64,
) {
  spec start = since_dab - first_gap
  spec end = since_dab + length - last_gap

  require is_in_range(since_dab, length, first_gap, last_gap), 0.0 <= apart <= 1.0
  require is_in_time_until(since_dab, length, first_gap, last_gap, apart)

  claim if end < 0.0 <= start and start + (end - start) * apart < 0.0 {
    is_in_time_until(since_dab, length, first_gap, last_gap, 1.0)
  }

  if end < 0.0 <= start and start + (end - start) * apart < 0.0 {
    prove every part: Fraction { is_in_time(since_dab, length, first_gap, last_gap, part) } by {
      stays_down(start, end, apart, part)
    }
  }
}
