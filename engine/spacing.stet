// Decides where along the pen's path the dabs go.
//
// The path runs straight from each sample to the next. A dab is due where the distance along it
// since the last dab reaches the spacing for the brush's size at that very point. So a brush that
// shrinks quickly leaves no hole behind its last large dab.

import ./sample { Sample, between, distance }
import ./settings { Brush, diameter, feels_pressure }

// Dabs are never closer than this many pixels, or a brush that shrinks to nothing would need
// endlessly many.
pub const min_gap = 0.25

// This is all that's carried from one sample to the next, so it can't matter where a call ends.
pub type Spacer {
  pen: Sample? = none,
  since_dab: F64 = 0.0,
  traveled: F64 = 0.0,
  // The sample with the most pressure, if that's more than the pen landed with.
  firmest: Sample? = none,
  most_pressure: F64 = 0.0,
}

pub fn Spacer.new() -> Spacer { Spacer {} }

// Moves the pen to a sample, and calls `stamp` with the pen's state at each dab on the way.
pub inline fn Spacer.move_to(edit self, brush: Brush, target: Sample, stamp: fn(Sample)) {
  var pen = @pen else {
    @pen = target
    @most_pressure = target.pressure
    stamp(target)
    return
  }

  @traveled += distance(pen, target)
  if target.pressure > @most_pressure {
    @firmest = target
    @most_pressure = target.pressure
  }

  while next_dab(brush, pen, target, @since_dab) is some(fraction) {
    pen = between(pen, target, fraction)
    @since_dab = 0.0
    stamp(pen)
  }

  @since_dab += distance(pen, target)
  @pen = target
}

// A pen lands lightly and then presses, so a tap that's too short for a second dab would leave only
// a speck. If the stroke was such a tap, this returns the dab that it's owed as the pen lifts.
pub fn Spacer.tap(self, brush: Brush) -> Sample? {
  firmest = try @firmest
  is_short = @traveled < min(gap(brush, firmest), diameter(brush, firmest.pressure) / 2.0)
  if is_short and feels_pressure(brush) { firmest } else { none }
}

fn gap(brush: Brush, pen: Sample) -> F64 { brush.spacing * diameter(brush, pen.pressure) }

// Returns how far from one sample to the next a dab is due, as a fraction, if one is.
fn next_dab(brush: Brush, from: Sample, to: Sample, since_dab: F64) -> F64? {
  at_end = since_dab + distance(from, to)
  apart = try reaches_zero(since_dab - min_gap, at_end - min_gap)
  (start, end) = (since_dab - gap(brush, from), at_end - gap(brush, to))
  if reaches_zero(start, end) is some(spaced) { return max(spaced, apart) }

  // A tiny brush that swells can be due a dab on the way, though none is due by the end.
  if start >= 0.0 and start + (end - start) * apart >= 0.0 { apart } else { none }
}

// For a number that changes steadily from `start` to `end`, returns the fraction of the way from
// which it's no longer negative, or none if it ends negative.
fn reaches_zero(start: F64, end: F64) -> F64? {
  if end < 0.0 { none } else if start >= 0.0 { 0.0 } else { start / (start - end) }
}
