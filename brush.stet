// Turns stylus samples into painted strokes, by stamping evenly spaced dabs along the pen's path.
//
// A call's `claim` lines say what's proved of it, and never run. The terms that they use are
// defined in engine/proofs/brush.stet.

pub module

part engine/proofs/brush

import ./engine/dab { hypot_is_wrong }
import ./engine/image { Channel, Image, channels }
import ./engine/passes { finds_the_pass, is_small, part_at, rows_around, rows_per_pass }
import ./engine/protection { Protection }
import ./engine/rect { UnsignedRect }
import ./engine/rows { byte_at, has_room, layout_of, skips_rows }
import ./engine/sample
import ./engine/selection { Selection }
import ./engine/settings
import ./engine/stroke { Stroke, shows_only_the_selection }

pub type Brush = settings.Brush
pub type Color = image.Color
pub type Diameter = settings.Diameter
pub type Extent = rect.Extent
pub type Fraction = settings.Fraction
pub type Position = rect.Position
pub type Rect = rect.Rect
pub type Sample = sample.Sample
pub type SampleError = sample.SampleError
pub type Spacing = settings.Spacing
pub type Span = rect.Span
pub type Stretch = settings.Stretch

// A picture to paint on. Its pixels go in and out as rows of premultiplied RGBA bytes.
//
// The current stroke is kept apart from the picture until it's finished. Reading shows both.
pub type Canvas { picture: Image, protection: Protection = Protection {}, stroke: Stroke? = none }
  claim if @stroke is some(current) {
    identical(current.input.picture, @picture) and identical(current.input.protection, @protection)
  }

// Makes a canvas of one color, or a transparent one.
pub fn Canvas.new(width: Extent, height: Extent, background: Color? = none) -> Canvas {
  claim never panics
  claim not result.is_painting()
    and result.bounds() == Rect { left: 0, top: 0, right: width, bottom: height }
  claim result.selected() is none and not result.is_alpha_locked()

  pixel = background.map(color => color.rgba()) else [0; channels]
  Canvas { picture: Image.filled(width, height, pixel) }
}

pub fn Canvas.from_premultiplied(width: Extent, height: Extent, take bytes: List<u8>) -> Canvas
    fails PixelError {
  claim never panics
  claim succeeds == ((old bytes).size == width * height * channels)
  claim if succeeds {
    not result.is_painting()
      and result.bounds() == Rect { left: 0, top: 0, right: width, bottom: height }
  }

  claim if succeeds { result.selected() is none and not result.is_alpha_locked() }

  // Leaving out an opaque picture's alphas loses nothing.
  claim if succeeds {
    every x in 0..width {
      every y in 0..height {
        every channel: Channel {
          result.shown(x, y, channel) == (old bytes)[(y * width + x) * channels + channel]
        }
      }
    }
  }

  if bytes.size != width * height * channels { fail :wrong_buffer_size }
  Canvas { picture: Image.from_rgba(width, height, bytes) }
}

pub fn Canvas.bounds(self) -> Rect { @picture.bounds() }

pub fn Canvas.is_painting(self) -> Bool { @stroke is not none }

pub fn Canvas.is_alpha_locked(self) -> Bool { @protection.is_alpha_locked }

// Painting

// Starts a stroke. Nothing is painted until its first sample is added.
pub fn Canvas.begin(edit self, brush: Brush) fails StrokeError {
  claim never panics
  claim terminates
  claim fails == (old self).is_painting()
  claim @is_painting() and @has_picture_of(old self)
  claim if fails { identical(self, old self) }
  claim if succeeds { identical(@input(), some(@new_input(brush))) }
  claim @differs_only_in(old self, Rect.empty())

  if @is_painting() { fail :already_painting }
  @stroke = Stroke.new(@picture, @protection, brush)
}

// Continues the stroke, and returns the area that changed, which may be empty.
pub fn Canvas.add(edit self, samples: [Sample]) -> Rect fails StrokeError {
  claim never panics except [hypot_is_wrong]
  claim terminates
  claim succeeds == (old self).is_painting()
  claim @is_painting() == (old self).is_painting() and @has_picture_of(old self)
  claim if (old self).input() is some(input) { identical(@input(), some(input.plus(samples))) }
  claim if succeeds {
    @differs_only_in(old self, result) and @is_in_selection(result)
  }

  // Callers' proofs need this, to use the result's edges and size as `Extent`s.
  claim if succeeds { result.left >= 0 and result.top >= 0 }

  edit current = @stroke else fail :no_stroke
  proof shows_only_the_selection(current)
  reached = current.add(@picture, samples)
  proof shows_only_the_selection(current)
  @protection.cut(reached)
}

// Makes the stroke a part of the picture, and returns the area that changed. That's empty unless
// it gets a dab now, because it was a tap or it ended a hair short of one.
pub fn Canvas.finish(edit self) -> Rect fails StrokeError {
  claim never panics except [hypot_is_wrong]
  claim terminates
  claim succeeds == (old self).is_painting() and not @is_painting()
  claim @has_protection_of(old self)
  claim if fails { identical(self, old self) }
  claim if (old self).input() is some(input) { @shows(input) }
  claim if succeeds {
    @differs_only_in(old self, result) and @is_in_selection(result)
  }

  // Callers' proofs need this, to use the result's edges and size as `Extent`s.
  claim if succeeds { result.left >= 0 and result.top >= 0 }

  current = @stroke.take() else fail :no_stroke
  proof shows_only_the_selection(current)
  @protection.cut(current.finish(edit @picture))
}

// Throws the stroke away, and returns the area that changed back.
pub fn Canvas.cancel(edit self) -> Rect fails StrokeError {
  claim never panics
  claim terminates
  claim succeeds == (old self).is_painting()
  claim not @is_painting() and @has_picture_of(old self)
  claim if succeeds {
    @differs_only_in(old self, result) and @is_in_selection(result)
  }

  // Callers' proofs need this, to use the result's edges and size as `Extent`s.
  claim if succeeds { result.left >= 0 and result.top >= 0 }

  current = @stroke.take() else fail :no_stroke
  proof shows_only_the_selection(current)
  @protection.cut(current.area)
}

// Reading and writing

// Returns the pixels of an area, row by row.
pub fn Canvas.read(self, area: Rect) -> List<u8> fails PixelError {
  claim never panics
  claim terminates

  spec layout = layout_of(area, channels)
  claim succeeds == (area.ends_in(@bounds()))
  claim succeeds or fails PixelError.outside_canvas
  claim if succeeds {
    result.size == area.width() * area.height() * channels
      and every i in 0..result.size { result[i] == @shown(layout.x(i), layout.y(i), i % channels) }
  }

  if @is_overrun_by(area) { fail :outside_canvas }
  var bytes = List.filled(area.width() * area.height() * channels, u8(0))
  @draw(area, edit bytes, area)
  proof if not area.is_empty() { skips_rows(area, area.bottom, channels) }
  bytes
}

// Brings an area of `screen` up to date, where `screen` is a buffer of the whole canvas's size.
pub fn Canvas.refresh(self, area: Rect, edit screen: [u8]) fails PixelError {
  claim never panics
  claim terminates
  claim succeeds
    == (area.ends_in(@bounds())
      and screen.size == @bounds().width() * @bounds().height() * channels)
  claim if not area.ends_in(@bounds()) { fails PixelError.outside_canvas }
  claim if succeeds {
    @has_drawn(area, screen, old screen, @bounds())
  } else {
    screen == old screen
  }

  if @is_overrun_by(area) { fail :outside_canvas }
  if screen.size != @picture.width * @picture.height * channels { fail :wrong_buffer_size }
  @draw(area, edit screen, @bounds())
}

// Replaces the pixels of an area with `bytes`, which are as `read` gives them, and returns the area
// to redraw. The area may cover what's protected, so long as those bytes stay as they are.
pub fn Canvas.write(edit self, area: Rect, bytes: [u8]) -> Rect fails WriteError | StrokeError {
  claim never panics
  claim terminates
  claim succeeds
    == (not (old self).is_painting()
      and area.ends_in(@bounds())
      and bytes.size == area.width() * area.height() * channels
      and (old self).is_kept_by(area, bytes))
  claim if not (old self).is_painting() and not area.ends_in(@bounds()) {
    fails WriteError.outside_canvas
  }

  claim if fails { identical(self, old self) }
  claim @has_protection_of(old self) and @is_painting() == (old self).is_painting()
  claim if succeeds {
    result == area and @differs_only_in(old self, area) and every x: Extent {
      every y: Extent {
        every channel: Channel {
          if area.has(x, y) { @shown(x, y, channel) == byte_at(bytes, area, x, y, channel) }
        }
      }
    }
  }

  if @is_painting() { fail StrokeError.already_painting }
  if @is_overrun_by(area) { fail WriteError.outside_canvas }
  if bytes.size != area.width() * area.height() * channels { fail WriteError.wrong_byte_count }
  if not @protection.permits(@picture, area, bytes) { fail WriteError.protected }
  @picture.write(area, bytes)
  area
}

// Protecting

// Confines strokes to an area. `bytes` has one for each of its pixels, row by row, which scales a
// stroke's opacity there: 255 leaves it whole, and 0 protects the pixel.
pub fn Canvas.select(edit self, area: Rect, take bytes: List<u8>)
    fails SelectionError | StrokeError {
  claim never panics
  claim terminates
  claim succeeds
    == (not (old self).is_painting()
      and area.ends_in(@bounds())
      and (old bytes).size == area.width() * area.height())
  claim if not (old self).is_painting() and not area.ends_in(@bounds()) {
    fails SelectionError.outside_canvas
  }

  claim if fails { identical(self, old self) }
  claim @differs_only_in(old self, Rect.empty())
    and @is_alpha_locked() == (old self).is_alpha_locked()
  claim if succeeds {
    @selected() == some(area) and every x: Extent {
      every y: Extent {
        @allowed(x, y)
          == if area.has(x, y) {
            (old bytes)[(y - area.top) * area.width() + x - area.left]
          } else {
            0
          }
      }
    }
  }

  if @is_painting() { fail StrokeError.already_painting }
  if @is_overrun_by(area) { fail SelectionError.outside_canvas }
  if bytes.size != area.width() * area.height() { fail SelectionError.wrong_byte_count }
  bytes.shrink_to_fit()  // The caller's list may once have held a larger selection.
  @protection.selection = Selection { area, bytes: Frozen.of(bytes) }
}

// Lets strokes reach the whole canvas again.
pub fn Canvas.clear_selection(edit self) fails StrokeError {
  claim never panics
  claim terminates
  claim fails == (old self).is_painting()
  claim if fails { identical(self, old self) }
  claim @differs_only_in(old self, Rect.empty())
    and @is_alpha_locked() == (old self).is_alpha_locked()
  claim if succeeds { @selected() is none }

  if @is_painting() { fail :already_painting }
  @protection.selection = none
}

// While the lock is on, strokes change only colors, and every pixel keeps its alpha.
pub fn Canvas.set_alpha_lock(edit self, is_on: Bool) fails StrokeError {
  claim never panics
  claim terminates
  claim fails == (old self).is_painting()
  claim if fails { identical(self, old self) }
  claim @differs_only_in(old self, Rect.empty())
    and identical(@protection.selection, old @protection.selection)
  claim if succeeds { @is_alpha_locked() == is_on }

  if @is_painting() { fail :already_painting }
  @protection.is_alpha_locked = is_on
}

// Why calls fail

// Why a buffer or an area was refused.
pub type PixelError = wrong_buffer_size | outside_canvas

PixelError is Shown {
  fn text(self) -> Text {
    match self {
      :wrong_buffer_size => "the buffer doesn't have four bytes for each pixel of the canvas"
      :outside_canvas => "the area reaches outside the canvas"
    }
  }
}

// A canvas has one stroke at a time, from `begin` until `finish` or `cancel`.
pub type StrokeError = no_stroke | already_painting

StrokeError is Shown {
  fn text(self) -> Text {
    match self {
      :no_stroke => "no stroke has begun"
      :already_painting => "the last stroke hasn't been finished or canceled"
    }
  }
}

// Why a selection doesn't fit.
pub type SelectionError = wrong_byte_count | outside_canvas

SelectionError is Shown {
  fn text(self) -> Text {
    match self {
      :wrong_byte_count => "the selection doesn't have one byte for each pixel of its rectangle"
      :outside_canvas => "the selection reaches outside the canvas"
    }
  }
}

// Why a patch of pixels can't be written.
pub type WriteError = wrong_byte_count | outside_canvas | protected

WriteError is Shown {
  fn text(self) -> Text {
    match self {
      :wrong_byte_count => "the patch doesn't have four bytes for each pixel of its rectangle"
      :outside_canvas => "the patch reaches outside the canvas"
      :protected => "the patch would change an unselected pixel or a locked alpha"
    }
  }
}

// What the calls are made of

// Whether an area reaches past any side of the canvas, even if it's empty. The claims check
// this against `ends_in`.
fn Canvas.is_overrun_by(self, area: Rect) -> Bool {
  area.left < 0 or area.top < 0 or area.right > @picture.width or area.bottom > @picture.height
}

// Writes an area's pixels into `out`, which holds the pixels of `frame`.
fn Canvas.draw(self, area: UnsignedRect, edit out: [u8], frame: UnsignedRect) {
  proved require area.is_inside(frame),
    area.is_inside(@bounds()),
    out.size == frame.width() * frame.height() * channels

  claim @has_drawn(area, out, old out, frame)

  if area.is_empty() { return }
  stride = frame.width() * channels
  if is_small(area) {
    @draw_part(area, edit out, frame)
    return
  }

  rows = rows_around(area, frame)
  proof skips_rows(frame, rows.top, channels)
  proof skips_rows(frame, rows.bottom, channels)
  @draw_passes(
    area,
    edit out[(rows.top - frame.top) * stride..(rows.bottom - frame.top) * stride],
    rows,
  )
}

inline fn Canvas.draw_passes(self, area: UnsignedRect, edit out: [u8], frame: UnsignedRect) {
  spec layout = layout_of(frame, channels)
  proved require not area.is_empty(), area.is_inside(frame), area.is_inside(@bounds())
  proved require frame.bottom == area.bottom, area.top < frame.top + rows_per_pass
  proved require out.size == frame.height() * frame.width() * channels

  claim @has_drawn(area, out, old out, frame)

  stride = frame.width() * channels
  out.parallel_chunks(rows_per_pass * stride, (at, edit pass) => {
    invariant every i in 0..out.size {
      out[i]
        == if i < at and area.has(layout.x(i), layout.y(i)) {
          @shown(layout.x(i), layout.y(i), i % channels)
        } else {
          (old out)[i]
        }
    }

    proof finds_the_pass(frame, channels, at)
    top = frame.top + at / stride
    proof skips_rows(frame, top, channels)
    proof skips_rows(frame, min(top + rows_per_pass, frame.bottom), channels)
    @draw_part(part_at(area, top), edit pass, Rect { ..frame, top })
  })
}

inline fn Canvas.draw_part(self, part: UnsignedRect, edit out: [u8], frame: UnsignedRect) {
  proved require has_room(out.size, part, frame, channels), part.is_inside(@bounds())

  claim @has_drawn(part, out, old out, frame)

  if @stroke is some(current) {
    current.draw(@picture, part, edit out, frame)
  } else {
    @picture.draw(part, edit out, frame)
  }
}
