// Why the planner always reaches a sample, and why a short press gets its dot.

part of planner

import ../settings { diameter, feels_pressure }

// Takes a step with a copy of a spacer, so that a claim can say what one does.
fn spacer_step(spacer: Spacer, target: Sample) -> (Spacer, Sample?) {
  var next = spacer
  dab = next.step_toward(target)
  (next, dab)
}

pub spec fn Planner.steps_left(self, target: Sample) -> Int { @spacer.steps_left(target) }

pub spec fn path_length(samples: [Sample]) -> F64 {
  if samples.size < 2 { return 0.0 }
  last = samples.size - 1
  path_length(samples[..last]) + distance(samples[last - 1], samples[last])
}

// Whether it knows what a tap depends on, after some samples whose firmest dab had `most` pressure.
pub spec fn Planner.has_followed(self, samples: [Sample], most: F64) -> Bool {
  identical(@reached, samples.last())
    and identical(@traveled, path_length(samples))
    and (every sample in samples { sample.pressure <= @tap.most_pressure })
    and (samples.is_empty() or any sample in samples { sample.pressure == @tap.most_pressure })
    and 0.0 <= @tap.most_stamped <= most
    and if @tap.firmest is some(firmest) {
      firmest.pressure == @tap.most_pressure
    } else {
      @tap.most_pressure <= most
    }
}

// At the end of a short press, a dab has had nearly its firmest pressure, or one is still to come.
pub proof fn owes_a_dot(planner: Planner, samples: [Sample], firmest: Sample, most: F64) {
  require planner.has_followed(samples, most), feels_pressure(planner.brush())
  require any sample in samples { sample.pressure == firmest.pressure }
  require every sample in samples { sample.pressure <= firmest.pressure }
  require path_length(samples) < max(diameter(planner.brush(), firmest.pressure), 1.0)

  claim most >= 0.9 * firmest.pressure
    or (planner.owed_at_end() is some(last) and last.pressure >= 0.9 * firmest.pressure)
    or (planner.owed_to_tap() is some(dot) and dot.pressure == firmest.pressure)

  // With floats, it takes the prover a long search to see that such a dot is firm enough.
  claim firmest.pressure >= 0.9 * firmest.pressure

  prove planner.tap.most_pressure == firmest.pressure
}
