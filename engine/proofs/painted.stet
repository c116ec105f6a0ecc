// What a stroke's dabs should leave at a pixel, and why that keeps what's protected.

import ../blend { weight }
import ../dab { Dab }
import ../image { Channel, Image, channels }
import ../ink { Ink }
import ../protection { Protection }
import ../rect { Extent }
import ../settings { Brush }
import ../wet { Wet, mixes_by_its_opacity }
import ./history { covered }

// Returns a channel of a pixel, once a brush's dabs have been stamped on a picture.
pub spec fn painted(
  picture: Image,
  protection: Protection,
  brush: Brush,
  dabs: [Dab],
  x: Extent,
  y: Extent,
  channel: Channel,
) -> u8 {
  opaque

  (under, ink) = (picture.byte(x, y, channel), Ink(brush, protection))
  if brush.smudge == 0.0 {
    paint = ink.paint_on(under, picture.byte(x, y, 3), channel)
    protection.mixed(under, paint, weight(covered(dabs, x, y), ink.opacity), x, y, channel)
  } else if ink.leaves_opaque(picture) {
    Wet<3>.new(ink).after(picture, dabs)?.over(under, x, y, channel) else under
  } else {
    Wet<channels>.new(ink).after(picture, dabs)?.over(under, x, y, channel) else under
  }
}

// No number of dabs changes an unselected pixel, or a locked alpha.
pub proof fn keeps_what_is_protected(
  picture: Image,
  protection: Protection,
  brush: Brush,
  dabs: [Dab],
  x: Extent,
  y: Extent,
  channel: Channel,
) {
  spec under = picture.byte(x, y, channel)
  claim if protection.allowed(x, y) == 0 or protection.is_alpha_locked and channel == 3 {
    painted(picture, protection, brush, dabs, x, y, channel) == under
  }

  spec ink = Ink(brush, protection)
  mixes_by_its_opacity(Wet<3>.new(ink), picture, dabs, under, x, y, channel)
  mixes_by_its_opacity(Wet<channels>.new(ink), picture, dabs, under, x, y, channel)
}
