// What a stylus reports.

import ./rect { max_distance }

// The pen at one moment. Positions are in pixels, and the center of the top left pixel is at
// (0.5, 0.5). A bad reading is refused as its sample is made, so it can't spoil a whole batch.
pub type Sample { pub readonly x: F64, pub readonly y: F64, pub readonly pressure: F64 }

pub type SampleError = bad_position | bad_pressure

SampleError is Shown {
  fn text(self) -> Text {
    match self {
      :bad_position => "a position must be within {max_distance} pixels of the origin on each axis"
      :bad_pressure => "pressure must be from 0 to 1"
    }
  }
}

pub fn Sample.new(x: F64, y: F64, pressure: F64 = 1.0) -> Sample fails SampleError {
  if not (x.abs() <= F64(max_distance) and y.abs() <= F64(max_distance)) { fail :bad_position }
  if not (0.0 <= pressure <= 1.0) { fail :bad_pressure }
  Sample { x, y, pressure }
}

pub fn distance(from: Sample, to: Sample) -> F64 {
  (across, down) = (to.x - from.x, to.y - from.y)
  (across * across + down * down).sqrt()
}

// Returns the pen as it was a fraction of the way from one sample to the next.
pub fn between(from: Sample, to: Sample, fraction: F64) -> Sample {
  Sample {
    x: from.x + (to.x - from.x) * fraction,
    y: from.y + (to.y - from.y) * fraction,
    pressure: from.pressure + (to.pressure - from.pressure) * fraction,
  }
}
