// Keeps a tap from leaving only a speck. A pen lands lightly and then presses, so dabs that are
// spaced by distance can all miss its pressure. It's then owed a dot as the pen lifts.

import ./dab { min_radius }
import ./sample { Sample }
import ./settings { Brush, diameter, feels_pressure }

// A tap already has its dot if a dab had this much of its firmest pressure.
const nearly_full = 0.9

// What has to be known of any stroke, in case it turns out to be a tap.
pub type Tap {
  // The first sample with the most pressure, if that's more than the pen landed with.
  pub readonly firmest: Sample? = none,
  pub readonly most_pressure: F64 = 0.0,
  // The most pressure that a dab has had, leaving out the one that the pen landed with.
  pub readonly most_stamped: F64 = 0.0,
}

pub fn Tap.new() -> Tap { Tap {} }

// Notes the first sample, and forgets the dab that it got.
pub inline fn Tap.note_landing(edit self, sample: Sample) {
  self = Tap { most_pressure: sample.pressure }
}

pub inline fn Tap.note_dab(edit self, dab: Sample) {
  if dab.pressure > @most_stamped { @most_stamped = dab.pressure }
}

pub inline fn Tap.note_sample(edit self, sample: Sample) {
  if sample.pressure > @most_pressure { (@firmest, @most_pressure) = (sample, sample.pressure) }
}

// Returns the dot that's owed, if any, when the pen lifts after `traveled` pixels of path.
pub fn Tap.owed(self, brush: Brush, traveled: F64) -> Sample? {
  firmest = try @firmest
  is_short = traveled < max(diameter(brush, firmest.pressure), 2.0 * min_radius)
  lacks_dot = @most_stamped < nearly_full * firmest.pressure
  if is_short and lacks_dot and feels_pressure(brush) { firmest } else { none }
}
