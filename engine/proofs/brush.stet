// The terms that a canvas's claims use. Those that are `pub` are for callers' proofs too.

part of brush

import ../stroke { Input, shows_its_input }

// Whether two canvases are the same, apart from a stroke that's in progress.
pub spec fn Canvas.has_picture_of(self, other: Canvas) -> Bool {
  identical(@picture, other.picture) and @has_protection_of(other)
}

// Whether two canvases have the same selection, and the same setting of the lock.
pub spec fn Canvas.has_protection_of(self, other: Canvas) -> Bool {
  identical(@protection, other.protection)
}

// The selection's rectangle, if there's one.
pub spec fn Canvas.selected(self) -> Rect? { @protection.selection?.area }

pub spec fn Canvas.is_in_selection(self, area: Rect) -> Bool {
  if @selected() is some(selected) { area.is_inside(selected) } else { true }
}

// Returns a pixel's byte in the selection, or 255 if there's no selection.
pub spec fn Canvas.allowed(self, x: Int, y: Int) -> u8 { @protection.allowed(x, y) }

// Returns a channel of a pixel, with the current stroke showing.
pub spec fn Canvas.shown(self, x: Int, y: Int, channel: Int) -> u8 {
  if @stroke is some(current) { current.shown(x, y, channel) } else { @picture.byte(x, y, channel) }
}

// The picture, its protection, the brush and all the samples of the current stroke.
internal spec fn Canvas.input(self) -> Input? {
  if @stroke is some(current) { current.input } else { none }
}

internal spec fn Canvas.new_input(self, brush: Brush) -> Input {
  Input { picture: @picture, protection: @protection, brush, samples: [] }
}

// Whether it looks like another canvas, except in an area.
pub spec fn Canvas.differs_only_in(self, other: Canvas, area: Rect) -> Bool {
  @bounds() == other.bounds() and area.ends_in(@bounds()) and every x: Extent {
    every y: Extent {
      every channel: Channel {
        if @bounds().has(x, y) and not area.has(x, y) {
          @shown(x, y, channel) == other.shown(x, y, channel)
        }
      }
    }
  }
}

// Whether it shows what a stroke's samples lead to.
internal spec fn Canvas.shows(self, input: Input) -> Bool {
  @bounds() == input.picture.bounds() and every x: Extent {
    every y: Extent {
      every channel: Channel {
        if @bounds().has(x, y) {
          @shown(x, y, channel)
            == if @is_painting() {
              input.during(x, y, channel)
            } else {
              input.finished(x, y, channel)
            }
        }
      }
    }
  }
}

// A stroke in progress shows its samples, and nothing outside its area.
internal proof fn shows_its_stroke(canvas: Canvas) {
  claim if canvas.stroke is some(current) {
    canvas.shows(current.input)
      and canvas.differs_only_in(Canvas { picture: canvas.picture }, current.area)
  }

  if canvas.stroke is some(current) {
    prove every x: Extent {
      every y: Extent {
        every channel: Channel {
          if canvas.bounds().has(x, y) {
            current.shown(x, y, channel) == current.input.during(x, y, channel)
              and (current.area.has(x, y)
                or current.shown(x, y, channel) == canvas.picture.byte(x, y, channel))
          }
        }
      }
    } by {
      shows_its_input(current, x, y, channel)
    }
  }
}

// Whether a buffer of the pixels of `frame` shows an area, and is otherwise as it was before.
pub spec fn Canvas.has_drawn(self, area: Rect, out: [u8], before: [u8], frame: Rect) -> Bool {
  layout = layout_of(frame, channels)
  out.size == before.size and every i in 0..out.size {
    out[i]
      == if area.has(layout.x(i), layout.y(i)) {
        @shown(layout.x(i), layout.y(i), i % channels)
      } else {
        before[i]
      }
  }
}

// Whether a patch has the canvas's own byte for each one that's protected.
pub spec fn Canvas.is_kept_by(self, area: Rect, bytes: [u8]) -> Bool {
  every x: Extent {
    every y: Extent {
      every channel: Channel {
        if area.has(x, y) and (@allowed(x, y) == 0 or @is_alpha_locked() and channel == 3) {
          byte_at(bytes, area, x, y, channel) == @shown(x, y, channel)
        }
      }
    }
  }
}
