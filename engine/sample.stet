// What a stylus reports.

import ./rect { max_distance }

// The pen at one moment. Positions are in pixels, and the center of the top left pixel is at
// (0.5, 0.5). A bad reading is refused as its sample is made, so it can't spoil a whole batch.
pub type Sample {
  pub readonly x: F64,
  pub readonly y: F64,
  pub readonly pressure: F64,
  // How many degrees the pen leans to the right and down. As in a browser, each is the pen's
  // angle from upright when it's seen along the other axis.
  pub readonly tilt_x: F64,
  pub readonly tilt_y: F64,
}
  claim @x.abs() <= max_position and @y.abs() <= max_position and 0.0 <= @pressure <= 1.0

const max_position = F64(max_distance)

// The tilt of a pen that's lying down.
pub const max_tilt = 90.0

pub type SampleError = bad_position | bad_pressure | bad_tilt

SampleError is Shown {
  fn text(self) -> Text {
    match self {
      :bad_position => "a position must be within {max_distance} pixels of the origin on each axis"
      :bad_pressure => "pressure must be from 0 to 1"
      :bad_tilt => "tilt must be from -{max_tilt} to {max_tilt} degrees"
    }
  }
}

pub fn Sample.new(
  x: F64,
  y: F64,
  pressure: F64 = 1.0,
  tilt_x: F64 = 0.0,
  tilt_y: F64 = 0.0,
) -> Sample fails SampleError {
  if not (x.abs() <= max_position and y.abs() <= max_position) { fail :bad_position }
  if not (0.0 <= pressure <= 1.0) { fail :bad_pressure }
  if not (tilt_x.abs() <= max_tilt and tilt_y.abs() <= max_tilt) { fail :bad_tilt }
  Sample { x, y, pressure, tilt_x, tilt_y }
}

pub fn distance(from: Sample, to: Sample) -> F64 {
  claim 0.0 <= result <= 3e6 and result <= taxi_distance(from, to) + 1e-8

  (across, down) = (to.x - from.x, to.y - from.y)
  (across * across + down * down).sqrt()
}

// The distance along one axis and then the other, which is easier to reason about.
pub spec fn taxi_distance(from: Sample, to: Sample) -> F64 {
  (to.x - from.x).abs() + (to.y - from.y).abs()
}

// Returns the pen as it was a fraction of the way from one sample to the next.
pub fn between(from: Sample, to: Sample, fraction: F64) -> Sample {
  proved require 0.0 <= fraction <= 1.0

  claim (result.x - (from.x + (to.x - from.x) * fraction)).abs() <= 1e-8
  claim (result.y - (from.y + (to.y - from.y) * fraction)).abs() <= 1e-8
  claim (result.pressure - (from.pressure + (to.pressure - from.pressure) * fraction)).abs()
    <= 1e-14

  // The clamps only take back a rounding that went past the end of a range.
  Sample {
    x: (from.x + (to.x - from.x) * fraction).clamp(-max_position, max_position),
    y: (from.y + (to.y - from.y) * fraction).clamp(-max_position, max_position),
    pressure: (from.pressure + (to.pressure - from.pressure) * fraction).clamp(0.0, 1.0),
    tilt_x: tilt_between(from.tilt_x, to.tilt_x, fraction),
    tilt_y: tilt_between(from.tilt_y, to.tilt_y, fraction),
  }
}

// This ends exactly at `to`, since a flat pen points another way if a tilt is just short of 90.
inline fn tilt_between(from: F64, to: F64, fraction: F64) -> F64 {
  if fraction == 1.0 { to } else { from + (to - from) * fraction }
}
