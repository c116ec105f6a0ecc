// What the ceiling on a stroke's opacity means, and why no dabs can break it.

import ../blend { mix, scale, weight }
import ../dab { Dab }
import ../image { Channel, Image, channels }
import ../ink { Ink }
import ../protection { Protection }
import ../rect { Extent }
import ../settings { Brush }
import ../wet { Wet, mixes_by_its_opacity }
import ./history { covered }
import ./painted { painted }

// Whether a byte has gone at most the opacity's share of the way to some paint, and not past it.
pub spec fn is_within_share(under: u8, shown: u8, paint: u8, opacity: u8) -> Bool {
  min(under, paint) <= shown <= max(under, paint)
    and 255 * (Int(shown) - under).abs() <= (Int(paint) - under).abs() * opacity + 127
}

// What a stroke finds at one channel of a pixel. `allowed` is the pixel's byte in the selection.
pub spec data Ground { byte: u8, alpha: u8, allowed: u8, is_locked: Bool }

spec fn paint_for(ground: Ground, brush: Brush, channel: Channel) -> u8 {
  match (brush.is_eraser, ground.is_locked) {
    (false, false) => brush.color.rgba()[channel]
    (false, true) => scale(brush.color.rgba()[channel], ground.alpha)
    (true, false) => 0
    (true, true) => ground.byte
  }
}

// A smudge's paint is whatever it has dragged there, so it may go toward either end.
pub spec fn is_under_ceiling(ground: Ground, shown: u8, brush: Brush, channel: Channel) -> Bool {
  opaque

  (under, opacity) = (ground.byte, scale(brush.opacity, ground.allowed))
  if brush.smudge == 0.0 {
    return is_within_share(under, shown, paint_for(ground, brush, channel), opacity)
  }

  is_within_share(under, shown, 0, opacity) or is_within_share(under, shown, 255, opacity)
}

// No number of dabs takes a pixel past the brush's opacity.
pub proof fn keeps_under_the_ceiling(
  picture: Image,
  protection: Protection,
  brush: Brush,
  dabs: [Dab],
  x: Extent,
  y: Extent,
  channel: Channel,
) {
  spec under = picture.byte(x, y, channel)
  spec allowed = protection.allowed(x, y)
  spec ground = Ground {
    byte: under,
    alpha: picture.byte(x, y, 3),
    allowed,
    is_locked: protection.is_alpha_locked,
  }

  claim is_under_ceiling(
    ground,
    painted(picture, protection, brush, dabs, x, y, channel),
    brush,
    channel,
  )

  spec opacity = scale(brush.opacity, allowed)
  spec ink = Ink(brush, protection)
  spec share = weight(covered(dabs, x, y), brush.opacity)
  mix_stays_under(under, paint_for(ground, brush, channel), scale(share, allowed), opacity)
  prove every paint: u8 {
    is_within_share(under, mix(under, paint, opacity), if paint < under { 0 } else { 255 }, opacity)
  }

  mixes_by_its_opacity(Wet<3>.new(ink), picture, dabs, under, x, y, channel)
  mixes_by_its_opacity(Wet<channels>.new(ink), picture, dabs, under, x, y, channel)
}

proof fn mix_stays_under(under: u8, paint: u8, share: u8, opacity: u8) {
  require share <= opacity

  spec shown = mix(under, paint, share)
  claim is_within_share(under, shown, paint, opacity)
  claim is_within_share(under, shown, if paint < under { 0 } else { 255 }, opacity)
}
