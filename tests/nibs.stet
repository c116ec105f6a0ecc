// Random dabs of any shape, for the tests of what memory a dab takes.

import math { tau }
import random { Rng }
import ../brush { Brush, Sample }

// The side of the canvas that they're for.
pub const extent = 512

// Returns what a browser reports for a pen that's `lean` degrees from upright, and points `turn`
// radians from the right. Each tilt is the pen's angle as it's seen along the other axis.
pub fn leaning_pen(x: F64, y: F64, lean: F64, turn: F64) -> Sample {
  (out, up) = (lean.to_radians().sin(), lean.to_radians().cos())
  (tilt_x, tilt_y) = ((out * turn.cos()).atan2(up), (out * turn.sin()).atan2(up))
  Sample(x, y, 1.0, tilt_x.to_degrees(), tilt_y.to_degrees()) catch _ { panic("it's in range") }
}

// A pen that's quite flat can only point along an axis or a diagonal, and this can point anywhere.
pub const nearly_flat = 89.99

// The pen lies nearly flat, and points `turn` radians from the right.
pub type Nib { pub readonly brush: Brush, pub readonly pen: Sample, turn: F64 }

// Every size and stretch is as likely as one that's twice as large.
pub fn Nib.new(edit rng: Rng) -> Nib {
  size = 0.25 * (11.0 * rng.float()).exp2()
  tilt_stretch = if rng.below(4) == 0 { 0.0 } else { (16.0 * rng.float() - 3.0).exp2() }
  turn = tau * rng.float()
  (x, y) = (F64(extent) * rng.float(), F64(extent) * rng.float())
  pen = leaning_pen(x, y, nearly_flat, turn)
  Nib { brush: Brush { size, tilt_stretch, hardness: rng.float() }, pen, turn }
}

// Returns how far a point is outside the dab, or less. It takes the dab to have round ends.
pub fn Nib.distance_to(self, x: Int, y: Int) -> F64 {
  (across, down) = (F64(x) - @pen.x, F64(y) - @pen.y)
  along = across * @turn.cos() + down * @turn.sin()
  beside = down * @turn.cos() - across * @turn.sin()
  (width, length) = (max(@brush.size, 1.0), max(@brush.size * (1.0 + @brush.tilt_stretch), 1.0))
  reach = width / 2.0 + 0.5
  max(along.abs() - reach * (length / width - 1.0), 0.0).hypot(beside) - reach
}
