// Decides where along the pen's path the dabs go.
//
// The path runs straight from each sample to the next. A dab is due where the distance along it
// since the last dab reaches the spacing for the brush's size at that very point. So a brush that
// shrinks quickly leaves no hole behind its last large dab.

part proofs/spacing

import ./dab { min_radius }
import ./sample { Sample, between, distance, taxi_distance }
import ./settings { Brush, Fraction, diameter, feels_pressure }

// Dabs are never closer than this many pixels, or a brush that shrinks to nothing would need
// endlessly many.
pub const min_gap = 0.25

// How many pixels a path may end from a dab, and still get it. Each dab is measured from the last,
// so their rounding adds up: by less than this for each pixel of the path, and to less than the
// most on the longest straight line.
const leeway_per_pixel = 4e-10
const least_leeway = 1e-5
const most_leeway = 5e-4

// A tap already has its dot if a dab had this much of its firmest pressure.
const nearly_full = 0.9

// This is all that's carried from one sample to the next, so it can't matter where a call ends.
pub type Spacer {
  pub readonly brush: Brush,
  // Where it has got to, and the last sample that it reached.
  pen: Sample? = none,
  last_sample: Sample? = none,
  since_dab: F64 = 0.0,
  // The sample at which the pen all but reached its next dab, if it's still there.
  near_miss: Sample? = none,
  traveled: F64 = 0.0,
  // The sample with the most pressure, if that's more than the pen landed with.
  firmest: Sample? = none,
  most_pressure: F64 = 0.0,
  // The most pressure that a dab has had, leaving out the one that the pen landed with.
  most_stamped: F64 = 0.0,
}
  // No dab is ever overdue.
  claim 0.0 <= @since_dab <= 2e12
  claim if @pen is some(pen) { @since_dab < max(gap(@brush, pen), min_gap) }

  // It has a near miss if the pen is very near a dab, and only if it's fairly near.
  claim @traveled >= 0.0
  claim if @pen is some(pen) and is_due_within(@brush, pen, @since_dab, least_leeway) {
    @near_miss is not none
  }

  claim if @near_miss is some(dab) { is_due_within(@brush, dab, @since_dab, most_leeway) }

pub fn Spacer.new(brush: Brush) -> Spacer { Spacer { brush } }

// Moves toward a sample, and stops at the first dab on the way. Returns the pen's state there, or
// none once it has reached the sample.
pub inline fn Spacer.step_toward(edit self, target: Sample) -> Sample? {
  // A dab is on the way to the sample, one gap along the path from the last dab.
  claim if old @pen is some(pen) and result is some(dab) {
    is_on_the_way(pen, dab, target) and fits(@brush, dab, old @since_dab + distance(pen, dab))
  }

  // The pen only gets to the sample if no dab is due there.
  claim if old @pen is some(pen) and result is none {
    @since_dab == old @since_dab + distance(pen, target)
      and @since_dab <= wanted_gap(@brush, target) + slack(@brush)
  }

  // Nor does it pass a place where one was due. A dab has the pen's state where it stops.
  claim if old @pen is some(pen) { stops_in_time(@brush, old @since_dab, pen, target, result) }

  claim if old @pen is none { identical(result, some(target)) }
  claim if result is not none { @since_dab == 0.0 }
  claim identical(@pen, some(result else target)) and identical(@brush, old @brush)
  claim if result is not none { @steps_left(target) < (old self).steps_left(target) }

  pen = @pen else {
    (@pen, @since_dab, @near_miss, @most_pressure) = (target, 0.0, none, target.pressure)
    return target
  }

  length = distance(pen, target)
  if next_dab(@since_dab, length, gap(@brush, pen), gap(@brush, target)) is some(fraction) {
    proof gets_closer(pen, target, @since_dab, fraction)
    proof splits_the_distance(pen, target, fraction)
    proof dab_fits(@brush, pen, target, @since_dab, fraction)
    dab = between(pen, target, fraction)
    (@pen, @since_dab, @near_miss) = (dab, 0.0, none)
    @most_stamped = max(@most_stamped, dab.pressure)
    return dab
  }

  proof arrival_fits(@brush, target, @since_dab + length)
  if target.pressure > @most_pressure { (@firmest, @most_pressure) = (target, target.pressure) }
  if @last_sample is some(last) { @traveled += distance(last, target) }
  @since_dab += length
  (@pen, @last_sample) = (target, target)

  // Pressing harder in place widens the gap, but doesn't take back a dab that was already due.
  leeway = (leeway_per_pixel * @traveled).clamp(least_leeway, most_leeway)
  if not (@near_miss is some(earlier) and is_due_within(@brush, earlier, @since_dab, leeway)) {
    @near_miss = if is_due_within(@brush, target, @since_dab, leeway) { target } else { none }
  }

  none
}

inline fn is_due_within(brush: Brush, pen: Sample, since_dab: F64, leeway: F64) -> Bool {
  (max(gap(brush, pen), min_gap) - since_dab).abs() <= leeway
}

// Rounding can leave the pen a hair short of a dab. If it goes on, it gets that dab as usual, and
// if it lifts there, this returns it.
pub fn Spacer.last_dab(self) -> Sample? {
  spec is_ordinary = @brush.spacing * @brush.size <= 1e6
  claim if is_ordinary and @pen is some(pen) and wanted_gap(@brush, pen) - @since_dab <= 1e-6 {
    result is not none
  }

  claim if is_ordinary and result is some(dab) {
    (wanted_gap(@brush, dab) - @since_dab).abs() < 1e-3
  }

  proof if @pen is some(pen) { gap_is_linear(@brush, pen, pen, 1.0) }
  proof if @near_miss is some(dab) { gap_is_linear(@brush, dab, dab, 1.0) }
  @near_miss
}

// The gap before a dab, as the README gives it.
spec fn wanted_gap(brush: Brush, dab: Sample) -> F64 {
  max(brush.spacing * brush.size * (1.0 - brush.pressure_size * (1.0 - dab.pressure)), 0.25)
}

// What rounding may add to a gap or take from it, in pixels.
spec fn slack(brush: Brush) -> F64 { 1e-5 + 1e-11 * (brush.spacing * brush.size) }

spec fn fits(brush: Brush, dab: Sample, length: F64) -> Bool {
  opaque
  (length - wanted_gap(brush, dab)).abs() <= slack(brush)
}

spec fn is_on_the_way(from: Sample, pen: Sample, to: Sample) -> Bool {
  opaque
  distance(from, pen) + distance(pen, to) <= distance(from, to) + 1e-5
}

spec fn stops_in_time(
  brush: Brush,
  since_dab: F64,
  from: Sample,
  to: Sample,
  dab: Sample?,
) -> Bool {
  opaque

  any stop: Fraction {
    is_in_time_until(since_dab, distance(from, to), gap(brush, from), gap(brush, to), stop)
      and if dab is some(pen) { identical(pen, between(from, to, stop)) } else { stop == 1.0 }
  }
}

// There are fewer dabs than this on the way to a sample. Only the first can be nearer than
// `min_gap`.
pub spec fn Spacer.steps_left(self, target: Sample) -> Int {
  claim result >= 0

  pen = @pen else return 2 * most_eighths
  eighths(pen, target) + if @since_dab == 0.0 { 0 } else { most_eighths }
}

// A pen lands lightly and then presses, so the dabs of a tap can all miss its pressure, and leave
// only a speck. If the stroke was such a tap, this returns the dab that it's owed as the pen lifts.
pub fn Spacer.tap(self) -> Sample? {
  firmest = try @firmest
  is_short = @traveled < max(diameter(@brush, firmest.pressure), 2.0 * min_radius)
  lacks_dot = max(@most_stamped, @last_dab()?.pressure else 0.0) < nearly_full * firmest.pressure
  if is_short and lacks_dot and feels_pressure(@brush) { firmest } else { none }
}

fn gap(brush: Brush, pen: Sample) -> F64 {
  claim 0.0 <= result <= 1.1e12

  brush.spacing * diameter(brush, pen.pressure)
}

// Returns how far along a line a dab is due, as a fraction, if one is. The brush asks for
// `first_gap` at the line's start, and `last_gap` at its end.
fn next_dab(since_dab: F64, length: F64, first_gap: F64, last_gap: F64) -> F64? {
  proved require is_in_range(since_dab, length, first_gap, last_gap)

  claim if result is some(part) { is_due_at(since_dab, length, first_gap, last_gap, part) }
  claim if result is none { since_dab + length < max(last_gap, min_gap) }

  // It doesn't pass a place where one was due.
  claim is_in_time_until(since_dab, length, first_gap, last_gap, result else 1.0)

  at_end = since_dab + length
  proof in_time_while_near(since_dab, length, first_gap, last_gap, 1.0)
  apart = try reaches_zero(since_dab - min_gap, at_end - min_gap)
  (start, end) = (since_dab - first_gap, at_end - last_gap)
  proof is_far_enough(since_dab, length, apart)
  proof in_time_while_near(since_dab, length, first_gap, last_gap, apart)
  if reaches_zero(start, end) is some(spaced) {
    proof due_at_the_later(since_dab, length, first_gap, last_gap, spaced, apart)
    proof in_time_while_short(since_dab, length, first_gap, last_gap, spaced)
    return max(spaced, apart)
  }

  proof due_when_apart(since_dab, length, first_gap, last_gap, apart)
  proof in_time_while_short(since_dab, length, first_gap, last_gap, 1.0)
  proof in_time_while_swelling(since_dab, length, first_gap, last_gap, apart)

  // A tiny brush that swells can be due a dab on the way, though none is due by the end.
  if start >= 0.0 and start + (end - start) * apart >= 0.0 { apart } else { none }
}

// For a number that changes steadily from `start` to `end`, returns the fraction of the way from
// which it's no longer negative, or none if it ends negative.
fn reaches_zero(start: F64, end: F64) -> F64? {
  proved require start.abs() <= 1e13, end.abs() <= 1e13

  claim (result is none) == (end < 0.0)
  claim if result is some(part) { 0.0 <= part <= 1.0 and (start < 0.0 or part == 0.0) }
  claim if result is some(part) and start < 0.0 { is_zero_at(start, end, part) }

  if end < 0.0 { none } else if start >= 0.0 { 0.0 } else { start / (start - end) }
}
