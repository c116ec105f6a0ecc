// Why a stroke's paint is what its samples lead to, and only changes where a call says.

part of stroke

import ../image { finds_a_pixel }
import ./painted { keeps_what_is_protected, painted }

// All that a stroke has been given.
pub spec data Input { picture: Image, protection: Protection, brush: Brush, samples: List<Sample> }

pub spec fn Input.plus(self, more: [Sample]) -> Input { Input { ..self, samples: @samples + more } }

pub spec fn Input.ink(self) -> Ink { Ink(@brush, @protection) }

pub spec fn Input.walk(self) -> Walk { walk(@brush, @samples, @picture.bounds()) }

// Return a channel of a pixel, as it should look during the stroke and once that's finished.

pub spec fn Input.during(self, x: Extent, y: Extent, channel: Channel) -> u8 {
  painted(@picture, @protection, @brush, @walk().dabs, x, y, channel)
}

pub spec fn Input.finished(self, x: Extent, y: Extent, channel: Channel) -> u8 {
  painted(
    @picture,
    @protection,
    @brush,
    all_dabs(@brush, @samples, @picture.bounds()),
    x,
    y,
    channel,
  )
}

// Whether it can be merged into a picture.
spec fn Paint.is_for(self, canvas: UnsignedRect, depth: Int) -> Bool {
  match self {
    :coat(coat) => coat.history.canvas == canvas and (depth == channels or not coat.ink.erases())
    :opaque_wet(_) => depth == 3
    :wet(_) => depth == channels
  }
}

// Whether it's what a brush's dabs leave.
spec fn Paint.has(self, input: Input, dabs: [Dab]) -> Bool {
  (picture, brush, ink) = (input.picture, input.brush, input.ink())
  @is_for(picture.bounds(), if ink.leaves_opaque(picture) { 3 } else { channels })
    and (brush.smudge == 0.0) == (self is :coat(_))
    and match self {
      :coat(coat) => identical(coat.ink, ink) and identical(coat.history.dabs, dabs)
      :opaque_wet(wet) =>
        identical(wet.ink, ink) and identical(some(wet), Wet<3>.new(ink).after(picture, dabs))
      :wet(wet) => identical(wet.ink, ink)
        and identical(some(wet), Wet<channels>.new(ink).after(picture, dabs))
    }
}

// Whether it looks as it did before, except in an area of the picture.
spec fn Paint.has_changed(self, before: Paint, area: UnsignedRect, picture: Image) -> Bool {
  area.ends_in(picture.bounds()) and every x: Extent {
    every y: Extent {
      every channel: Channel {
        if picture.bounds().has(x, y) and not area.has(x, y) {
          @shown(picture, x, y, channel) == before.shown(picture, x, y, channel)
        }
      }
    }
  }
}

// Whether the picture shows through unchanged, except in an area.
spec fn Paint.is_within(self, area: UnsignedRect, picture: Image) -> Bool {
  every x: Extent {
    every y: Extent {
      every channel: Channel {
        if picture.bounds().has(x, y) and not area.has(x, y) {
          @shown(picture, x, y, channel) == picture.byte(x, y, channel)
        }
      }
    }
  }
}

proof fn starts_clear(paint: Paint, input: Input) {
  require paint.has(input, [])

  claim paint.is_within(Rect.empty(), input.picture)
}

proof fn walks_on(
  brush: Brush,
  earlier: [Sample],
  samples: [Sample],
  i: Int,
  canvas: UnsignedRect,
) {
  require 0 <= i < samples.size

  claim identical(
    walk(brush, earlier + samples[..i + 1], canvas),
    walk(brush, earlier + samples[..i], canvas).to(samples[i], canvas),
  )
}

proof fn looks_painted(
  paint: Paint,
  input: Input,
  dabs: [Dab],
  x: Extent,
  y: Extent,
  channel: Channel,
) {
  require paint.has(input, dabs), input.picture.bounds().has(x, y)

  claim paint.shown(input.picture, x, y, channel)
    == painted(input.picture, input.protection, input.brush, dabs, x, y, channel)
}

proof fn is_merged_at(
  paint: Paint,
  before: Image,
  now: Image,
  area: UnsignedRect,
  x: Extent,
  y: Extent,
  channel: Channel,
) {
  require now.bounds() == before.bounds(), now.depth == before.depth, before.bounds().has(x, y)
  require paint.is_for(before.bounds(), before.depth), paint.is_within(area, before)
  require paint.has_merged(now.bytes, before.bytes, area, before.bounds(), before.depth)

  claim now.byte(x, y, channel) == paint.shown(before, x, y, channel)

  if channel < before.depth {
    finds_a_pixel(before, x, y, channel)
  } else {
    // An opaque picture has no alphas, and only an eraser can make it less opaque.
    prove before.byte(x, y, channel) == 255 and now.byte(x, y, channel) == 255
  }
}

// What a stroke shows is what its samples lead to, and it hasn't been outside its area.
pub proof fn shows_its_input(stroke: Stroke, x: Extent, y: Extent, channel: Channel) {
  require stroke.input.picture.bounds().has(x, y)

  claim stroke.shown(x, y, channel) == stroke.input.during(x, y, channel)
  claim stroke.area.has(x, y)
    or stroke.shown(x, y, channel) == stroke.input.picture.byte(x, y, channel)
}

// Whatever its dabs did, it doesn't show where nothing is selected.
pub proof fn shows_only_the_selection(stroke: Stroke) {
  spec input = stroke.input
  claim every x: Extent {
    every y: Extent {
      every channel: Channel {
        if input.picture.bounds().has(x, y) and input.protection.allowed(x, y) == 0 {
          stroke.shown(x, y, channel) == input.picture.byte(x, y, channel)
            and input.finished(x, y, channel) == input.picture.byte(x, y, channel)
        }
      }
    }
  } by {
    input_keeps_protection(input, x, y, channel)
    if input.picture.bounds().has(x, y) { shows_its_input(stroke, x, y, channel) }
  }
}

pub proof fn input_keeps_protection(input: Input, x: Extent, y: Extent, channel: Channel) {
  spec protection = input.protection
  spec under = input.picture.byte(x, y, channel)
  claim if protection.allowed(x, y) == 0 or protection.is_alpha_locked and channel == 3 {
    input.during(x, y, channel) == under and input.finished(x, y, channel) == under
  }

  spec dabs = all_dabs(input.brush, input.samples, input.picture.bounds())
  keeps_what_is_protected(input.picture, protection, input.brush, input.walk().dabs, x, y, channel)
  keeps_what_is_protected(input.picture, protection, input.brush, dabs, x, y, channel)
}
