// What a canvas protects from its strokes. It's applied as a stroke is laid over the picture, so
// what's protected is safe whatever the dabs have done.

import ./blend { Weights, mix, mix_pixels, scale, scale_weights }
import ./image { channels }
import ./pixels { Pixels }
import ./rect { Extent, Rect }
import ./selection { Selection }

pub data Protection { selection: Selection? = none, is_alpha_locked: Bool = false }

pub inline fn Protection.is_off(self) -> Bool { @selection is none and not @is_alpha_locked }

// How much of a stroke a pixel allows, in 255ths.
pub spec fn Protection.allowed(self, x: Int, y: Int) -> u8 {
  if @selection is some(selection) { selection.at(x, y) } else { 255 }
}

// Returns the part of an area that's in the selection's rectangle.
pub fn Protection.cut(self, area: Rect) -> Rect {
  kept = @selection?.area else return area
  area.clip(kept.left, kept.top, kept.right, kept.bottom)
}

// Moves a channel of a pixel toward some paint, by as much of `weight` as the pixel allows.
pub spec fn Protection.mixed(
  self,
  under: u8,
  paint: u8,
  weight: u8,
  x: Int,
  y: Int,
  channel: Int,
) -> u8 {
  if @is_alpha_locked and channel == 3 { return under }
  mix(under, paint, scale(weight, @allowed(x, y)))
}

// Does the same for the group of pixels from `x` on.
pub inline fn Protection.mix_pixels(
  self,
  under: Pixels,
  paint: Pixels,
  weights: Weights,
  x: Extent,
  y: Extent,
) -> Pixels {
  claim every k in 0..result.size {
    result[k] == @mixed(under[k], paint[k], u8(weights[k / 2]), x + k / channels, y, k % channels)
  }

  var allowed = copy weights
  if @selection is some(selection) { allowed = scale_weights(weights, selection.load(x, y)) }
  var mixed = mix_pixels(under, paint, allowed)
  if @is_alpha_locked {
    for k in 0..mixed.size {
      mixed[k] = if k % channels == 3 { under[k] } else { mixed[k] }
    }
  }

  mixed
}
