// What a stroke should look like, as a function of its samples. This is only for proofs, and knows
// nothing of calls or batches.

import ./blend { mix, scale, weight }
import ./dab { Dab }
import ./history { covered, keep_to_their_areas }
import ./image { Channel, Image, channels }
import ./ink { Ink }
import ./planner { Planner }
import ./protection { Protection }
import ./rect { Area, Extent }
import ./sample { Sample }
import ./settings { Brush }
import ./wet { Wet, mixes_by_its_opacity }

// Where the planner has got to, and the dabs on the way.
pub spec data Walk { planner: Planner, dabs: List<Dab> }

pub spec fn walk(brush: Brush, samples: [Sample], canvas: Area) -> Walk {
  last = samples.last() else return Walk { planner: Planner.new(brush), dabs: [] }
  walk(brush, samples[..samples.size - 1], canvas).to(last, canvas)
}

pub spec fn Walk.to(self, target: Sample, canvas: Area) -> Walk {
  decreases @planner.steps_left(target)

  (planner, found) = step(@planner, target, canvas) else return self
  dab = found else return Walk { planner, dabs: @dabs }
  Walk { planner, dabs: @dabs + [dab] }.to(target, canvas)
}

// A proof takes the answer to be none if the call would panic.
pub fn step(planner: Planner, target: Sample, canvas: Area) -> (Planner, Dab?)? {
  claim if result is some((next, some(_))) { next.steps_left(target) < planner.steps_left(target) }

  var next = planner
  pen = next.step_toward(target) else return (next, none)
  (next, Dab(planner.brush(), pen, canvas))
}

// Returns a finished stroke's dabs, which include those that it gets as the pen lifts.
pub spec fn all_dabs(brush: Brush, samples: [Sample], canvas: Area) -> List<Dab> {
  path = walk(brush, samples, canvas)
  path.dabs + lifting_dabs(path.planner, canvas)
}

// Returns the dab that's due where the path ends, and then a tap's, if there are such.
pub fn lifting_dabs(planner: Planner, canvas: Area) -> List<Dab> {
  claim keep_to_their_areas(result, canvas)

  var dabs = List<Dab>()
  if planner.owed_at_end() is some(pen) { dabs.push(Dab(planner.brush(), pen, canvas)) }

  // The pen may have skidded on from there, so this doesn't smudge, or it would pull paint back.
  if planner.owed_to_tap() is some(pen) {
    dabs.push(Dab(Brush { ..planner.brush(), smudge: 0.0 }, pen, canvas))
  }

  dabs
}

// Returns a channel of a pixel, once a brush's dabs have been stamped on a picture.
pub spec fn painted(
  picture: Image,
  protection: Protection,
  brush: Brush,
  dabs: [Dab],
  x: Extent,
  y: Extent,
  channel: Channel,
) -> u8 {
  opaque

  (under, ink) = (picture.byte(x, y, channel), Ink(brush, protection))
  if brush.smudge == 0.0 {
    paint = ink.paint_on(under, picture.byte(x, y, 3), channel)
    protection.mixed(under, paint, weight(covered(dabs, x, y), ink.opacity), x, y, channel)
  } else if ink.leaves_opaque(picture) {
    Wet<3>.new(ink).after(picture, dabs)?.over(under, x, y, channel) else under
  } else {
    Wet<channels>.new(ink).after(picture, dabs)?.over(under, x, y, channel) else under
  }
}

// Whether a byte has gone at most the opacity's share of the way to some paint, and not past it.
pub spec fn is_on_the_way(under: u8, shown: u8, paint: u8, opacity: u8) -> Bool {
  min(under, paint) <= shown <= max(under, paint)
    and 255 * (Int(shown) - under).abs() <= (Int(paint) - under).abs() * opacity + 127
}

// What a stroke finds at one channel of a pixel. `allowed` is the pixel's byte in the selection.
pub spec data Ground { byte: u8, alpha: u8, allowed: u8, is_locked: Bool }

spec fn paint_for(ground: Ground, brush: Brush, channel: Channel) -> u8 {
  match (brush.is_eraser, ground.is_locked) {
    (false, false) => brush.color.rgba()[channel]
    (false, true) => scale(brush.color.rgba()[channel], ground.alpha)
    (true, false) => 0
    (true, true) => ground.byte
  }
}

// A smudge's paint is whatever it has dragged there, so it may go toward either end.
pub spec fn is_under_ceiling(ground: Ground, shown: u8, brush: Brush, channel: Channel) -> Bool {
  opaque

  (under, opacity) = (ground.byte, scale(brush.opacity, ground.allowed))
  if brush.smudge == 0.0 {
    return is_on_the_way(under, shown, paint_for(ground, brush, channel), opacity)
  }

  is_on_the_way(under, shown, 0, opacity) or is_on_the_way(under, shown, 255, opacity)
}

// No number of dabs takes a pixel past the brush's opacity.
pub proof fn keeps_under_the_ceiling(
  picture: Image,
  protection: Protection,
  brush: Brush,
  dabs: [Dab],
  x: Extent,
  y: Extent,
  channel: Channel,
) {
  spec under = picture.byte(x, y, channel)
  spec allowed = protection.allowed(x, y)
  spec ground = Ground {
    byte: under,
    alpha: picture.byte(x, y, 3),
    allowed,
    is_locked: protection.is_alpha_locked,
  }

  claim is_under_ceiling(
    ground,
    painted(picture, protection, brush, dabs, x, y, channel),
    brush,
    channel,
  )

  spec opacity = scale(brush.opacity, allowed)
  spec ink = Ink(brush, protection)
  spec share = weight(covered(dabs, x, y), brush.opacity)
  mix_stays_under(under, paint_for(ground, brush, channel), scale(share, allowed), opacity)
  prove every paint: u8 {
    is_on_the_way(under, mix(under, paint, opacity), if paint < under { 0 } else { 255 }, opacity)
  }

  mixes_by_its_opacity(Wet<3>.new(ink), picture, dabs, under, x, y, channel)
  mixes_by_its_opacity(Wet<channels>.new(ink), picture, dabs, under, x, y, channel)
}

// No number of dabs changes an unselected pixel, or a locked alpha.
pub proof fn keeps_what_is_protected(
  picture: Image,
  protection: Protection,
  brush: Brush,
  dabs: [Dab],
  x: Extent,
  y: Extent,
  channel: Channel,
) {
  spec under = picture.byte(x, y, channel)
  claim if protection.allowed(x, y) == 0 or protection.is_alpha_locked and channel == 3 {
    painted(picture, protection, brush, dabs, x, y, channel) == under
  }

  spec ink = Ink(brush, protection)
  mixes_by_its_opacity(Wet<3>.new(ink), picture, dabs, under, x, y, channel)
  mixes_by_its_opacity(Wet<channels>.new(ink), picture, dabs, under, x, y, channel)
}

proof fn mix_stays_under(under: u8, paint: u8, share: u8, opacity: u8) {
  require share <= opacity

  spec shown = mix(under, paint, share)
  claim is_on_the_way(under, shown, paint, opacity)
  claim is_on_the_way(under, shown, if paint < under { 0 } else { 255 }, opacity)
}
