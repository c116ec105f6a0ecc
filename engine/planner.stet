// Decides which dabs a stroke gets. The spacer places those along the path, and two more may be
// owed as the pen lifts: one at a line's end, and a tap's dot.

part proofs/planner

import ./dab { Dab }
import ./line_end { LineEnd }
import ./proofs/history { keep_to_their_areas }
import ./rect { UnsignedRect }
import ./sample { Sample, distance }
import ./settings { Brush }
import ./spacing { Spacer, gap_is_linear }
import ./tap { Tap }

// This is all that's carried from one sample to the next, so it can't matter where a call ends.
pub type Planner {
  spacer: Spacer,
  line_end: LineEnd = LineEnd.new(),
  tap: Tap = Tap.new(),
  // The sample that the pen reached most recently, and the length of the path up to there.
  reached: Sample? = none,
  traveled: F64 = 0.0,
}
  claim @traveled >= 0.0 and @line_end.agrees_with(@spacer)

pub fn Planner.new(brush: Brush) -> Planner { Planner { spacer: Spacer.new(brush) } }

pub inline fn Planner.brush(self) -> read Brush { @spacer.brush }

// Moves toward a sample, and stops at the first dab on the way. Returns the pen's state there, or
// none once it has reached the sample.
pub inline fn Planner.step_toward(edit self, target: Sample) -> Sample? {
  // Its dabs are just the spacer's, so what's proved of their spacing holds for a stroke.
  claim identical((@spacer, result), spacer_step(old @spacer, target))
  claim identical(@brush(), (old self).brush())
  claim if result is not none { @steps_left(target) < (old self).steps_left(target) }

  if @spacer.step_toward(target) is some(dab) {
    @line_end.note_dab()
    @tap.note_dab(dab)
    return dab
  }

  if @reached is some(previous) {
    @traveled += distance(previous, target)
    @tap.note_sample(target)
  } else {
    @tap.note_landing(target)
  }

  @reached = target
  @line_end.note_sample(target, @spacer, @traveled)
  none
}

// Returns the dab that's owed if the pen lifts now, because the path ends a hair short of it.
pub fn Planner.owed_at_end(self) -> Sample? {
  spec is_ordinary = @brush().spacing * @brush().size <= 1e6
  claim if is_ordinary and @spacer.pen is some(pen) and @spacer.wanted_to_go(pen) <= 1e-6 {
    result is not none
  }

  claim if is_ordinary and result is some(dab) { @spacer.wanted_to_go(dab).abs() < 1e-3 }

  proof if @spacer.pen is some(pen) { gap_is_linear(@brush(), pen, pen, 1.0) }
  proof if @line_end.owed is some(dab) { gap_is_linear(@brush(), dab, dab, 1.0) }
  @line_end.owed
}

// Returns the dab that's owed if the pen lifts now, because the stroke is a tap that lacks its dot.
pub fn Planner.owed_to_tap(self) -> Sample? {
  // The dab at the end is stamped first, and may be the dot.
  var tap = @tap
  if @owed_at_end() is some(dab) { tap.note_dab(dab) }
  tap.owed(@brush(), @traveled)
}

// Returns the dabs that are owed as the pen lifts, in the order that they're stamped.
pub fn Planner.lifting_dabs(self, canvas: UnsignedRect) -> List<Dab> {
  claim keep_to_their_areas(result, canvas)

  var dabs = List<Dab>()
  if @owed_at_end() is some(pen) { dabs.push(Dab(@brush(), pen, canvas)) }

  // The pen may have skidded on from there, so this doesn't smudge, or it would pull paint back.
  if @owed_to_tap() is some(pen) {
    dabs.push(Dab(Brush { ..@brush(), smudge: 0.0 }, pen, canvas))
  }

  dabs
}
