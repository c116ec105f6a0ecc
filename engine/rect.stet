// Rectangles of whole pixels.

// The furthest that anything reaches from the canvas's corner, in pixels. A stroke is walked dab by
// dab even where it's off the canvas, so without this, one wild sample could stall a call for days.
pub const max_distance = 1_000_000

// A canvas's width or height, or the position of an edge between two of its pixels.
pub type Extent = Int where 0 <= it <= max_distance

// A column, a row or an edge, which may be off any side of the canvas.
pub type Position = Int where -max_distance <= it <= max_distance

// The distance between two positions.
pub type Span = Int where 0 <= it <= 2 * max_distance

// The pixels in columns left..right and rows top..bottom. Row 0 is at the top.
pub data Rect { left: Position, top: Position, right: Position, bottom: Position }
  where left <= right and top <= bottom

// A rectangle with no edge left of the canvas or above it. The engine only takes these, so its
// loops needn't allow for negative columns and rows.
pub type UnsignedRect = Rect where it.left >= 0 and it.top >= 0

pub fn Rect.empty() -> Rect { Rect { left: 0, top: 0, right: 0, bottom: 0 } }

pub fn Rect.width(self) -> Span { @right - @left }

pub fn Rect.height(self) -> Span { @bottom - @top }

pub fn Rect.is_empty(self) -> Bool { @left == @right or @top == @bottom }

pub fn Rect.has(self, x: Int, y: Int) -> Bool { @left <= x < @right and @top <= y < @bottom }

// Whether all of its pixels are in another rectangle, as an empty one's always are. Use this to say
// which pixels are read or changed.
pub spec fn Rect.is_inside(self, other: Rect) -> Bool {
  @is_empty()
    or other.left <= @left
      and @right <= other.right
      and other.top <= @top
      and @bottom <= other.bottom
}

// Whether all four of its edges are on a canvas, given that canvas's bounds. Use this to say that a
// call accepts it. It differs from `is_inside` for an empty rectangle that's off the canvas, which
// has no pixel outside but is still refused.
pub spec fn Rect.ends_in(self, canvas: Rect) -> Bool {
  @left >= 0 and @top >= 0 and @right <= canvas.right and @bottom <= canvas.bottom
}

// Returns the smallest rectangle that has the pixels of both.
pub fn Rect.union(self, other: Rect) -> Rect {
  // Callers' proofs need this, to know that joining a stroke's rectangles makes no edge negative.
  claim result.left >= min(@left, other.left) and result.top >= min(@top, other.top)

  claim every x: Int {
    every y: Int {
      if @has(x, y) or other.has(x, y) { result.has(x, y) }
    }
  }

  if other.is_empty() { return self }
  if @is_empty() { return other }
  Rect {
    left: min(@left, other.left),
    top: min(@top, other.top),
    right: max(@right, other.right),
    bottom: max(@bottom, other.bottom),
  }
}

// Returns the part that's inside the given edges, which may be anywhere.
pub fn Rect.clip(self, left: Int, top: Int, right: Int, bottom: Int) -> Rect {
  // Callers' proofs need this, to know that a part of a canvas's bounds has no negative edge.
  claim result.left >= min(@left, 0) and result.top >= min(@top, 0)

  claim every x: Int {
    every y: Int {
      result.has(x, y) == (@has(x, y) and left <= x < right and top <= y < bottom)
    }
  }

  (new_left, new_right) = (max(@left, left), min(@right, right))
  (new_top, new_bottom) = (max(@top, top), min(@bottom, bottom))
  if new_left >= new_right or new_top >= new_bottom { return Rect.empty() }
  Rect { left: new_left, top: new_top, right: new_right, bottom: new_bottom }
}
