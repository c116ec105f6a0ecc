// Keeps a line from losing its last dot, when rounding leaves the pen a hair short of it. If the
// pen goes on, the spacer places that dab as usual. If it lifts there, the dab is owed.

import ./sample { Sample }
import ./spacing { Spacer }

// A dab is owed if the path ends within a leeway of it. All three of these are in pixels.

// The leeway of a short path.
const least_leeway = 1e-5

// Each dab is measured from the one before, so rounding adds up along the path. It adds less than
// this for each pixel, so a long path's leeway grows at this rate.
const leeway_per_pixel = 4e-10

// The leeway stops growing here, which is enough for the longest straight line.
const most_leeway = 5e-4

// `owed` is the sample at which the pen all but reached its next dab, if it's still there.
pub type LineEnd { pub readonly owed: Sample? = none }

pub fn LineEnd.new() -> LineEnd { LineEnd {} }

pub inline fn LineEnd.note_dab(edit self) { @owed = none }

// Notes a sample that the spacer has reached, at the end of `traveled` pixels of path.
pub inline fn LineEnd.note_sample(edit self, sample: Sample, spacer: Spacer, traveled: F64) {
  proved require identical(spacer.pen, some(sample)), traveled >= 0.0

  claim @agrees_with(spacer)

  leeway = (leeway_per_pixel * traveled).clamp(least_leeway, most_leeway)

  // Pressing harder in place widens the gap, but doesn't take back a dab that was already owed.
  if @owed is some(earlier) and spacer.is_due_within(earlier, leeway) { return }
  @owed = if spacer.is_due_within(sample, leeway) { sample } else { none }
}

// Whether a dab is owed if the pen is very near one, and only if it's fairly near.
pub spec fn LineEnd.agrees_with(self, spacer: Spacer) -> Bool {
  if @owed is some(dab) { return spacer.is_due_within(dab, most_leeway) }
  not (spacer.pen is some(pen) and spacer.is_due_within(pen, least_leeway))
}
