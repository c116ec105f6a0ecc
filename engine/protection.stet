// What a canvas protects from its strokes and writes. It's applied as a stroke is laid over the
// picture, so what's protected is safe whatever the dabs have done. A write is checked beforehand.

import ./blend { Weights, mix, mix_pixels, scale, scale_weights }
import ./image { Channel, Image, channels }
import ./pixels { Pixels, group }
import ./rect { Extent, UnsignedRect }
import ./rows { byte_at, group_at }
import ./selection { Selection }

pub data Protection { selection: Selection? = none, is_alpha_locked: Bool = false }

pub inline fn Protection.is_off(self) -> Bool { @selection is none and not @is_alpha_locked }

// How much of a stroke a pixel allows, in 255ths.
pub spec fn Protection.allowed(self, x: Int, y: Int) -> u8 {
  if @selection is some(selection) { selection.at(x, y) } else { 255 }
}

// Returns the part of an area that's in the selection's rectangle.
pub fn Protection.cut(self, area: UnsignedRect) -> UnsignedRect {
  kept = @selection?.area else return area
  area.clip(kept.left, kept.top, kept.right, kept.bottom)
}

// Moves a channel of a pixel toward some paint, by as much of `weight` as the pixel allows.
pub spec fn Protection.mixed(
  self,
  under: u8,
  paint: u8,
  weight: u8,
  x: Int,
  y: Int,
  channel: Int,
) -> u8 {
  if @is_alpha_locked and channel == 3 { return under }
  mix(under, paint, scale(weight, @allowed(x, y)))
}

// Does the same for the group of pixels from `x` on.
pub inline fn Protection.mix_pixels(
  self,
  under: Pixels,
  paint: Pixels,
  weights: Weights,
  x: Extent,
  y: Extent,
) -> Pixels {
  claim every k in 0..result.size {
    result[k] == @mixed(under[k], paint[k], u8(weights[k / 2]), x + k / channels, y, k % channels)
  }

  var allowed = copy weights
  if @selection is some(selection) { allowed = scale_weights(weights, selection.load(x, y)) }
  var mixed = mix_pixels(under, paint, allowed)
  if @is_alpha_locked {
    for k in 0..mixed.size {
      mixed[k] = if k % channels == 3 { under[k] } else { mixed[k] }
    }
  }

  mixed
}

// Whether a channel of a pixel is protected.
pub spec fn Protection.keeps(self, x: Int, y: Int, channel: Int) -> Bool {
  @allowed(x, y) == 0 or @is_alpha_locked and channel == 3
}

// Whether `rows` has the picture's own byte for each one in an area that's protected, as far as a
// pixel.
pub spec fn Protection.is_kept_by(
  self,
  picture: Image,
  area: UnsignedRect,
  rows: [u8],
  end_x: Int,
  end_y: Int,
) -> Bool {
  every x: Extent {
    every y: Extent {
      every channel: Channel {
        if area.has(x, y) and (y < end_y or y == end_y and x < end_x) and @keeps(x, y, channel) {
          byte_at(rows, area, x, y, channel) == picture.byte(x, y, channel)
        }
      }
    }
  }
}

// Whether writing `rows` over an area of a picture would leave all that's protected as it is.
pub fn Protection.permits(self, picture: Image, area: UnsignedRect, rows: [u8]) -> Bool {
  proved require area.is_inside(picture.bounds()),
    rows.size == area.width() * area.height() * channels

  claim result == @is_kept_by(picture, area, rows, 0, area.bottom)

  if @is_off() or area.is_empty() { return true }
  if picture.depth == 3 {
    @permits_at_depth<3>(picture, area, rows)
  } else {
    @permits_at_depth<channels>(picture, area, rows)
  }
}

simd fn Protection.permits_at_depth<n>(
  self,
  picture: Image,
  area: UnsignedRect,
  rows: [u8],
) -> Bool {
  proved require n == picture.depth, area.is_inside(picture.bounds())
  proved require rows.size == area.width() * area.height() * channels

  claim result == @is_kept_by(picture, area, rows, 0, area.bottom)

  for y in area.top..area.bottom {
    for across in 0..area.width().ceil_div(group) {
      invariant @is_kept_by(picture, area, rows, area.left + across * group, y)

      x = area.left + across * group
      given = group_at(rows, area, x, y)
      under = picture.load<n>(x, y)
      if not @permits_pixels(under, given, x, y, area.right) { return false }
      prove every column in x..min(x + group, area.right) {
        every channel: Channel {
          if @keeps(column, y, channel) {
            byte_at(rows, area, column, y, channel) == picture.byte(column, y, channel)
          }
        }
      } by {
        spec k = (column - x) * channels + channel
        prove given[k] == byte_at(rows, area, column, y, channel)
      }
    }
  }

  true
}

// Does the same for those pixels of the group from `x` on that are left of `right`.
inline fn Protection.permits_pixels(
  self,
  under: Pixels,
  given: Pixels,
  x: Extent,
  y: Extent,
  right: Extent,
) -> Bool {
  claim result == every k in 0..under.size {
    if x + k / channels < right and @keeps(x + k / channels, y, k % channels) {
      given[k] == under[k]
    }
  }

  allowed = if @selection is some(selection) { selection.load(x, y) } else { [u8(255); group] }
  var is_harmed = false
  for k in 0..under.size {
    is_kept = (allowed[k / channels] == 0) | (@is_alpha_locked & (k % channels == 3))
    is_harmed |= is_kept & (under[k] != given[k]) & (x + k / channels < right)
  }

  not is_harmed
}
