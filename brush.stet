// Turns stylus samples into painted strokes, by stamping evenly spaced dabs along the pen's path.

pub module

import ./engine/bands { each_band }
import ./engine/image { Image, channels }
import ./engine/rect
import ./engine/sample
import ./engine/settings
import ./engine/stroke { Stroke }

pub type Brush = settings.Brush
pub type Color = image.Color
pub type Diameter = settings.Diameter
pub type Extent = rect.Extent
pub type Fraction = settings.Fraction
pub type Rect = rect.Rect
pub type Sample = sample.Sample
pub type SampleError = sample.SampleError
pub type Spacing = settings.Spacing
pub type Stretch = settings.Stretch

// Why a buffer or an area was refused.
pub type PixelError = wrong_buffer_size | outside_canvas

PixelError is Shown {
  fn text(self) -> Text {
    match self {
      :wrong_buffer_size => "the buffer doesn't have four bytes for each pixel of the canvas"
      :outside_canvas => "the area reaches outside the canvas"
    }
  }
}

// A canvas has one stroke at a time, from `begin` until `finish` or `cancel`.
pub type StrokeError = no_stroke | already_painting

StrokeError is Shown {
  fn text(self) -> Text {
    match self {
      :no_stroke => "no stroke has begun"
      :already_painting => "the last stroke hasn't been finished or canceled"
    }
  }
}

// A picture to paint on. Its pixels go in and out as rows of premultiplied RGBA bytes.
//
// The current stroke is kept apart from the picture until it's finished. Reading shows both.
pub type Canvas { picture: Image, stroke: Stroke? = none }
  claim if @stroke is some(current) { current.canvas == @picture.bounds() }

// Makes a canvas of one color, or a transparent one.
pub fn Canvas.new(width: Extent, height: Extent, background: Color? = none) -> Canvas {
  pixel = background.map(color => color.rgba()) else [0; channels]
  Canvas { picture: Image.filled(width, height, pixel) }
}

pub fn Canvas.from_premultiplied(width: Extent, height: Extent, take bytes: List<u8>) -> Canvas
    fails PixelError {
  if bytes.size != width * height * channels { fail :wrong_buffer_size }
  Canvas { picture: Image.from_rgba(width, height, bytes) }
}

pub fn Canvas.bounds(self) -> Rect { @picture.bounds() }

pub fn Canvas.is_painting(self) -> Bool { @stroke is not none }

// Whether two canvases are the same, apart from a stroke that's in progress.
pub spec fn Canvas.has_picture_of(self, other: Canvas) -> Bool {
  identical(@picture, other.picture)
}

// Starts a stroke. Nothing is painted until its first sample is added.
pub fn Canvas.begin(edit self, brush: Brush) fails StrokeError {
  claim fails == (old self).is_painting()
  claim @is_painting() and @has_picture_of(old self)
  claim if fails { identical(self, old self) }

  if @is_painting() { fail :already_painting }
  @stroke = Stroke.new(@picture, brush)
}

// Continues the stroke, and returns the area that changed, which may be empty.
pub fn Canvas.add(edit self, samples: [Sample]) -> Rect fails StrokeError {
  claim succeeds == (old self).is_painting()
  claim @is_painting() == (old self).is_painting() and @has_picture_of(old self)

  edit current = @stroke else fail :no_stroke
  current.add(@picture, samples)
}

// Makes the stroke a part of the picture, and returns the area that changed. That's empty unless
// the stroke was a tap, which gets its last dab now.
pub fn Canvas.finish(edit self) -> Rect fails StrokeError {
  claim succeeds == (old self).is_painting() and not @is_painting()
  claim if fails { identical(self, old self) }

  var current = @stroke.take() else fail :no_stroke
  changed = current.lift(@picture)
  current.merge(edit @picture)
  changed
}

// Throws the stroke away, and returns the area that changed back.
pub fn Canvas.cancel(edit self) -> Rect fails StrokeError {
  claim succeeds == (old self).is_painting()
  claim not @is_painting() and @has_picture_of(old self)

  current = @stroke.take() else fail :no_stroke
  current.area
}

// Returns the pixels of an area, row by row.
pub fn Canvas.read(self, area: Rect) -> List<u8> fails PixelError {
  @check_inside(area)
  var bytes = List.filled(area.width() * area.height() * channels, u8(0))
  @draw(area, edit bytes, area)
  bytes
}

// Brings an area of `screen` up to date, where `screen` is a buffer of the whole canvas's size.
pub fn Canvas.refresh(self, area: Rect, edit screen: [u8]) fails PixelError {
  @check_inside(area)
  if screen.size != @picture.width * @picture.height * channels { fail :wrong_buffer_size }
  @draw(area, edit screen, @bounds())
}

fn Canvas.check_inside(self, area: Rect) fails PixelError {
  if area.right > @picture.width or area.bottom > @picture.height { fail :outside_canvas }
}

// Writes an area's pixels into `out`, which holds the pixels of `frame`.
fn Canvas.draw(self, area: Rect, edit out: [u8], frame: Rect) {
  each_band(area, edit out, frame.top, frame.width() * channels, (part, edit rows) => {
    if @stroke is some(current) {
      current.draw(@picture, part, edit rows, frame)
    } else {
      @picture.draw(part, edit rows, frame)
    }
  })
}
