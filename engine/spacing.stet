// Decides where along the pen's path the dabs go.
//
// The path runs straight from each sample to the next. A dab is due where the distance along it
// since the last dab reaches the spacing for the brush's size at that very point. So a brush that
// shrinks quickly leaves no hole behind its last large dab.

part proofs/spacing

import ./sample { Sample, between, distance }
import ./settings { Brush, Fraction, diameter }

// Dabs are never closer than this many pixels, or a brush that shrinks to nothing would need
// endlessly many.
pub const min_gap = 0.25

pub type Spacer {
  pub readonly brush: Brush,
  // Where it has got to, and how far that is along the path from the last dab.
  pub readonly pen: Sample? = none,
  since_dab: F64 = 0.0,
}
  // No dab is ever overdue.
  claim 0.0 <= @since_dab <= 2e12
  claim if @pen is some(pen) { @since_dab < max(gap(@brush, pen), min_gap) }

pub fn Spacer.new(brush: Brush) -> Spacer { Spacer { brush } }

// Moves toward a sample, and stops at the first dab on the way. Returns the pen's state there, or
// none once it has reached the sample.
pub inline fn Spacer.step_toward(edit self, target: Sample) -> Sample? {
  // A dab is on the way to the sample, one gap along the path from the last dab.
  claim if old @pen is some(pen) and result is some(dab) {
    is_on_the_way(pen, dab, target) and fits(@brush, dab, old @since_dab + distance(pen, dab))
  }

  // The pen only gets to the sample if no dab is due there.
  claim if old @pen is some(pen) and result is none {
    @since_dab == old @since_dab + distance(pen, target)
      and @since_dab <= wanted_gap(@brush, target) + slack(@brush)
  }

  // Nor does it pass a place where one was due. A dab has the pen's state where it stops.
  claim if old @pen is some(pen) { stops_in_time(@brush, old @since_dab, pen, target, result) }

  claim if old @pen is none { identical(result, some(target)) }
  claim if result is not none { @since_dab == 0.0 }
  claim identical(@pen, some(result else target)) and identical(@brush, old @brush)
  claim if result is not none { @steps_left(target) < (old self).steps_left(target) }

  pen = @pen else {
    (@pen, @since_dab) = (target, 0.0)
    return target
  }

  length = distance(pen, target)
  if next_dab(@since_dab, length, gap(@brush, pen), gap(@brush, target)) is some(fraction) {
    proof gets_closer(pen, target, @since_dab, fraction)
    proof splits_the_distance(pen, target, fraction)
    proof dab_fits(@brush, pen, target, @since_dab, fraction)
    dab = between(pen, target, fraction)
    (@pen, @since_dab) = (dab, 0.0)
    return dab
  }

  proof arrival_fits(@brush, target, @since_dab + length)
  @since_dab += length
  @pen = target
  none
}

// Whether it's within `leeway` pixels of where a dab is due, for a pen with that pressure.
pub inline fn Spacer.is_due_within(self, pen: Sample, leeway: F64) -> Bool {
  (max(gap(@brush, pen), min_gap) - @since_dab).abs() <= leeway
}

fn gap(brush: Brush, pen: Sample) -> F64 {
  claim 0.0 <= result <= 1.1e12

  brush.spacing * diameter(brush, pen.pressure)
}

// Returns how far along a line a dab is due, as a fraction, if one is. The brush asks for
// `first_gap` at the line's start, and `last_gap` at its end.
fn next_dab(since_dab: F64, length: F64, first_gap: F64, last_gap: F64) -> F64? {
  proved require is_in_range(since_dab, length, first_gap, last_gap)

  claim if result is some(part) { is_due_at(since_dab, length, first_gap, last_gap, part) }
  claim if result is none { since_dab + length < max(last_gap, min_gap) }

  // It doesn't pass a place where one was due.
  claim is_in_time_until(since_dab, length, first_gap, last_gap, result else 1.0)

  at_end = since_dab + length
  proof in_time_while_near(since_dab, length, first_gap, last_gap, 1.0)
  apart = try reaches_zero(since_dab - min_gap, at_end - min_gap)
  (start, end) = (since_dab - first_gap, at_end - last_gap)
  proof is_far_enough(since_dab, length, apart)
  proof in_time_while_near(since_dab, length, first_gap, last_gap, apart)
  if reaches_zero(start, end) is some(spaced) {
    proof due_at_the_later(since_dab, length, first_gap, last_gap, spaced, apart)
    proof in_time_while_short(since_dab, length, first_gap, last_gap, spaced)
    return max(spaced, apart)
  }

  proof due_when_apart(since_dab, length, first_gap, last_gap, apart)
  proof in_time_while_short(since_dab, length, first_gap, last_gap, 1.0)
  proof in_time_while_swelling(since_dab, length, first_gap, last_gap, apart)

  // A tiny brush that swells can be due a dab on the way, though none is due by the end.
  if start >= 0.0 and start + (end - start) * apart >= 0.0 { apart } else { none }
}

// For a number that changes steadily from `start` to `end`, returns the fraction of the way from
// which it's no longer negative, or none if it ends negative.
fn reaches_zero(start: F64, end: F64) -> F64? {
  proved require start.abs() <= 1e13, end.abs() <= 1e13

  claim (result is none) == (end < 0.0)
  claim if result is some(part) { 0.0 <= part <= 1.0 and (start < 0.0 or part == 0.0) }
  claim if result is some(part) and start < 0.0 { is_zero_at(start, end, part) }

  if end < 0.0 { none } else if start >= 0.0 { 0.0 } else { start / (start - end) }
}

// What the claims of `step_toward` are made of

// The gap before a dab, as the README gives it.
spec fn wanted_gap(brush: Brush, dab: Sample) -> F64 {
  max(brush.spacing * brush.size * (1.0 - brush.pressure_size * (1.0 - dab.pressure)), 0.25)
}

// How much of that gap is left.
pub spec fn Spacer.wanted_to_go(self, pen: Sample) -> F64 { wanted_gap(@brush, pen) - @since_dab }

// What rounding may add to a gap or take from it, in pixels.
spec fn slack(brush: Brush) -> F64 { 1e-5 + 1e-11 * (brush.spacing * brush.size) }

spec fn fits(brush: Brush, dab: Sample, length: F64) -> Bool {
  opaque
  (length - wanted_gap(brush, dab)).abs() <= slack(brush)
}

spec fn is_on_the_way(from: Sample, pen: Sample, to: Sample) -> Bool {
  opaque
  distance(from, pen) + distance(pen, to) <= distance(from, to) + 1e-5
}

spec fn stops_in_time(
  brush: Brush,
  since_dab: F64,
  from: Sample,
  to: Sample,
  dab: Sample?,
) -> Bool {
  opaque

  any stop: Fraction {
    is_in_time_until(since_dab, distance(from, to), gap(brush, from), gap(brush, to), stop)
      and if dab is some(pen) { identical(pen, between(from, to, stop)) } else { stop == 1.0 }
  }
}

// There are fewer dabs than this on the way to a sample. Only the first can be nearer than
// `min_gap`.
pub spec fn Spacer.steps_left(self, target: Sample) -> Int {
  claim result >= 0

  pen = @pen else return 2 * most_eighths
  eighths(pen, target) + if @since_dab == 0.0 { 0 } else { most_eighths }
}
