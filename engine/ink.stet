// What a stroke lays down, and how much of that the picture takes.

import ./blend { Weights, mix_pixels, scale }
import ./image { Color, Image, channels }
import ./pixels { Pixels, group }
import ./protection { Protection }
import ./settings { Brush }

// An eraser has no color.
pub data Ink { color: Color?, opacity: u8, protection: Protection }

pub fn Ink.new(brush: Brush, protection: Protection = Protection {}) -> Ink {
  Ink {
    color: if brush.is_eraser { none } else { brush.color },
    opacity: brush.opacity,
    protection,
  }
}

pub inline fn Ink.rgba(self) -> [u8; channels] {
  if @color is some(color) { color.rgba() } else { [0; channels] }
}

// Whether it can make an opaque pixel less so.
pub fn Ink.erases(self) -> Bool { @color is none and not @protection.is_alpha_locked }

// Whether a picture needs no alphas, even with this on it.
pub fn Ink.leaves_opaque(self, picture: Image) -> Bool { picture.depth == 3 and not @erases() }

// Returns the byte that it moves a channel of a pixel toward, given that pixel's alpha.
pub spec fn Ink.paint_on(self, under: u8, alpha: u8, channel: Int) -> u8 {
  paint = @rgba()[channel.floor_mod(channels)]
  if not @protection.is_alpha_locked { return paint }
  if @color is none { under } else { scale(paint, alpha) }
}

// Does the same for a group. `paint` has the ink's own bytes for each pixel.
pub inline fn Ink.paint_on_pixels(self, under: Pixels, paint: Pixels) -> Pixels {
  proved require every k in 0..paint.size { paint[k] == @rgba()[k % channels] }

  claim every k in 0..result.size {
    result[k] == @paint_on(under[k], under[k / channels * channels + 3], k % channels)
  }

  if not @protection.is_alpha_locked { return paint }
  if @color is none { return under }
  var spread = pixels.blank, alphas: Weights = [0; 2 * group]
  for k in 0..spread.size { spread[k] = under[k / channels * channels + 3] }
  for k in 0..alphas.size { alphas[k] = spread.load_le16(2 * k) >> 8 }
  mix_pixels(pixels.blank, paint, alphas)
}
