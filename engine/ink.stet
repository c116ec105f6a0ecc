// What a stroke lays down, and how much of that the picture takes.

import ./image { Color, Image, channels }
import ./protection { Protection }
import ./settings { Brush }

// An eraser has no color.
pub data Ink { color: Color?, opacity: u8, protection: Protection }

pub fn Ink.new(brush: Brush, protection: Protection = Protection {}) -> Ink {
  Ink {
    color: if brush.is_eraser { none } else { brush.color },
    opacity: brush.opacity,
    protection,
  }
}

pub inline fn Ink.rgba(self) -> [u8; channels] {
  if @color is some(color) { color.rgba() } else { [0; channels] }
}

// Whether it can make an opaque pixel less so.
pub fn Ink.erases(self) -> Bool { @color is none }

// Whether a picture needs no alphas, even with this on it.
pub fn Ink.leaves_opaque(self, picture: Image) -> Bool { picture.depth == 3 and not @erases() }
