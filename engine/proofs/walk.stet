// Which dabs a stroke should have, as a function of its samples. This is only for proofs, and knows
// nothing of calls or batches.

import ../dab { Dab }
import ../planner { Planner }
import ../rect { UnsignedRect }
import ../sample { Sample }
import ../settings { Brush }

// Where the planner has got to, and the dabs on the way.
pub spec data Walk { planner: Planner, dabs: List<Dab> }

pub spec fn walk(brush: Brush, samples: [Sample], canvas: UnsignedRect) -> Walk {
  last = samples.last() else return Walk { planner: Planner.new(brush), dabs: [] }
  walk(brush, samples[..samples.size - 1], canvas).to(last, canvas)
}

pub spec fn Walk.to(self, target: Sample, canvas: UnsignedRect) -> Walk {
  decreases @planner.steps_left(target)

  (planner, found) = step(@planner, target, canvas) else return self
  dab = found else return Walk { planner, dabs: @dabs }
  Walk { planner, dabs: @dabs + [dab] }.to(target, canvas)
}

// This is ordinary code so that it can edit a planner, but only `Walk.to` and proofs call it.
// A proof takes the answer to be none if the call would panic.
pub fn step(planner: Planner, target: Sample, canvas: UnsignedRect) -> (Planner, Dab?)? {
  claim if result is some((next, some(_))) { next.steps_left(target) < planner.steps_left(target) }

  var next = planner
  pen = next.step_toward(target) else return (next, none)
  (next, Dab(planner.brush(), pen, canvas))
}

// Returns a finished stroke's dabs, which include those that it gets as the pen lifts.
pub spec fn all_dabs(brush: Brush, samples: [Sample], canvas: UnsignedRect) -> List<Dab> {
  path = walk(brush, samples, canvas)
  path.dabs + path.planner.lifting_dabs(canvas)
}
