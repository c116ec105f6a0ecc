// Writes groups of pixels into a buffer of rows, by their places on the canvas.
//
// The buffer holds the pixels of a `frame`, and only those of a `part` of that are written.

import ./blend { Weights }
import ./image { Channel, channels }
import ./pixels { Pixels, group, load, store, store_whole }
import ./protection { Protection }
import ./rect { Extent, Rect, UnsignedRect }

// Where on the canvas a buffer's bytes belong.
pub spec data Layout { left: Int, top: Int, width: Int, depth: Int }

pub spec fn layout_of(frame: UnsignedRect, depth: Int) -> Layout {
  Layout { left: frame.left, top: frame.top, width: frame.width(), depth }
}

pub spec fn Layout.x(self, index: Int) -> Int { @left + column_at(index, @width, @depth) }

pub spec fn Layout.y(self, index: Int) -> Int { @top + row_at(index, @width, @depth) }

pub spec fn column_at(index: Int, width: Int, depth: Int) -> Int {
  opaque

  claim result >= 0 and (result < width or result == 0)

  if index < 0 or width <= 0 or depth <= 0 { 0 } else { index / depth % width }
}

pub spec fn row_at(index: Int, width: Int, depth: Int) -> Int {
  opaque

  claim result >= 0

  if index < 0 or width <= 0 or depth <= 0 { 0 } else { index / depth / width }
}

// Whether a buffer of some size has room for a part.
pub spec fn has_room(size: Int, part: UnsignedRect, frame: UnsignedRect, depth: Int) -> Bool {
  not part.is_empty()
    and part.is_inside(frame)
    and (part.bottom - frame.top) * frame.width() * depth <= size
}

// Whether a byte belongs to one of the part's pixels in the `count` columns from `x` on, in row
// `y`.
pub spec fn Layout.is_in_run(
  self,
  index: Int,
  part: UnsignedRect,
  x: Int,
  y: Int,
  count: Int,
) -> Bool {
  @y(index) == y and max(x, part.left) <= @x(index) < min(x + count, part.right)
}

// Whether a byte belongs to a pixel of the part that a loop has got past. It has finished the rows
// above `y`, and the next `count` as far as `x`.
pub spec fn Layout.is_done(
  self,
  index: Int,
  part: UnsignedRect,
  x: Int,
  y: Int,
  count: Int,
) -> Bool {
  part.has(@x(index), @y(index)) and (@y(index) < y or @y(index) < y + count and @x(index) < x)
}

pub inline fn offset<depth>(x: Extent, y: Extent, frame: UnsignedRect) -> Int {
  ((y - frame.top) * frame.width() + x - frame.left) * depth
}

// Returns the alpha of the pixel that a byte belongs to.
pub spec fn alpha_beside(rows: [u8], index: Int, depth: Int) -> u8 {
  if depth == channels { rows.get(index / channels * channels + 3) else 0 } else { 255 }
}

// Reads the group at `x` and `y`. Its pixels that aren't in the part mean nothing.
pub inline fn fetch<depth>(
  rows: [u8],
  x: Extent,
  y: Extent,
  part: UnsignedRect,
  frame: UnsignedRect,
) -> Pixels {
  spec layout = layout_of(frame, depth)
  proved require has_room(rows.size, part, frame, depth),
    part.top <= y < part.bottom,
    frame.left <= x

  claim every i in 0..rows.size {
    if layout.is_in_run(i, part, x, y, group) {
      result[(layout.x(i) - x) * channels + i % depth] == rows[i]
        and result[(layout.x(i) - x) * channels + 3] == alpha_beside(rows, i, depth)
    }
  }

  proof finds_the_group(rows.size, x, y, part, frame, depth)
  load<depth>(rows, offset<depth>(x, y, frame))
}

// Returns a channel of a pixel, from a buffer of RGBA bytes.
pub spec fn byte_at(rows: [u8], frame: UnsignedRect, x: Int, y: Int, channel: Int) -> u8 {
  opaque

  rows.get(((y - frame.top) * frame.width() + x - frame.left) * channels + channel) else 0
}

// Finding a byte by its pixel, and a pixel by its byte, agree.
pub proof fn finds_each_byte(rows: [u8], frame: UnsignedRect) {
  require rows.size == frame.width() * frame.height() * channels

  spec layout = layout_of(frame, channels)
  claim every i in 0..rows.size {
    frame.has(layout.x(i), layout.y(i))
      and rows[i] == byte_at(rows, frame, layout.x(i), layout.y(i), i % channels)
  }
}

pub proof fn finds_by_pixel(
  rows: [u8],
  frame: UnsignedRect,
  x: Extent,
  y: Extent,
  channel: Channel,
) {
  require rows.size == frame.width() * frame.height() * channels, frame.has(x, y)

  spec layout = layout_of(frame, channels)
  spec i = ((y - frame.top) * frame.width() + x - frame.left) * channels + channel
  claim 0 <= i < rows.size and rows[i] == byte_at(rows, frame, x, y, channel)
  claim layout.x(i) == x and layout.y(i) == y and i % channels == channel by {
    finds_a_byte(i, y - frame.top, frame.width(), channels)
  }
}

// Reads a group from such a buffer. Any pixels that are past the end of the row mean nothing.
pub inline fn group_at(rows: [u8], frame: UnsignedRect, x: Extent, y: Extent) -> Pixels {
  proved require frame.has(x, y), rows.size == frame.width() * frame.height() * channels

  claim every k in 0..result.size {
    if x + k / channels < frame.right {
      result[k] == byte_at(rows, frame, x + k / channels, y, k % channels)
    }
  }

  load<channels>(rows, offset<channels>(x, y, frame))
}

// Writes those pixels of the group at `x` and `y` that are in the part.
pub inline fn put<depth>(
  edit rows: [u8],
  x: Extent,
  y: Extent,
  pixels: Pixels,
  part: UnsignedRect,
  frame: UnsignedRect,
) {
  spec layout = layout_of(frame, depth)
  proved require has_room(rows.size, part, frame, depth), part.top <= y < part.bottom

  claim every i in 0..rows.size {
    rows[i]
      == if layout.is_in_run(i, part, x, y, group) {
        pixels[(layout.x(i) - x) * channels + i % depth]
      } else {
        (old rows)[i]
      }
  }

  proof finds_the_group(rows.size, x, y, part, frame, depth)
  store<depth>(edit rows, offset<depth>(x, y, frame), pixels, part.left - x, part.right - x)
}

// Does the same more quickly, if they all are.
pub inline fn put_whole<depth>(
  edit rows: [u8],
  x: Extent,
  y: Extent,
  pixels: Pixels,
  part: UnsignedRect,
  frame: UnsignedRect,
) {
  spec layout = layout_of(frame, depth)
  proved require has_room(rows.size, part, frame, depth), part.top <= y < part.bottom
  proved require part.left <= x, x + group <= part.right

  claim every i in 0..rows.size {
    rows[i]
      == if layout.is_in_run(i, part, x, y, group) {
        pixels[(layout.x(i) - x) * channels + i % depth]
      } else {
        (old rows)[i]
      }
  }

  proof finds_the_group(rows.size, x, y, part, frame, depth)
  store_whole<depth>(edit rows, offset<depth>(x, y, frame), pixels)
}

// Mixes paint into those pixels of the group at `x` and `y` that are in the part.
pub inline fn mix_in<depth>(
  edit rows: [u8],
  x: Extent,
  y: Extent,
  paint: Pixels,
  weights: Weights,
  protection: Protection,
  part: UnsignedRect,
  frame: UnsignedRect,
) {
  spec layout = layout_of(frame, depth)
  proved require has_room(rows.size, part, frame, depth),
    part.top <= y < part.bottom,
    frame.left <= x

  claim every i in 0..rows.size {
    rows[i]
      == if layout.is_in_run(i, part, x, y, group) {
        protection.mixed(
          (old rows)[i],
          paint[(layout.x(i) - x) * channels + i % depth],
          u8(weights[((layout.x(i) - x) * channels + i % depth) / 2]),
          layout.x(i),
          y,
          i % depth,
        )
      } else {
        (old rows)[i]
      }
  }

  under = fetch<depth>(rows, x, y, part, frame)
  put<depth>(edit rows, x, y, protection.mix_pixels(under, paint, weights, x, y), part, frame)
}

proof fn finds_the_group(
  size: Int,
  x: Int,
  y: Int,
  part: UnsignedRect,
  frame: UnsignedRect,
  depth: Int,
) {
  require depth == 3 or depth == channels,
    has_room(size, part, frame, depth),
    part.top <= y < part.bottom

  spec layout = layout_of(frame, depth)
  spec at = ((y - frame.top) * frame.width() + x - frame.left) * depth
  spec first = at + max(part.left - x, 0) * depth
  spec last = at + min(part.right - x, group) * depth
  claim first >= last or 0 <= first and last <= size
  claim (y - frame.top) * frame.width() >= 0
  claim every i in 0..size {
    layout.is_in_run(i, part, x, y, group) == (first <= i < last)
      and if first <= i < last { i == at + (layout.x(i) - x) * depth + i % depth }
  } by {
    finds_a_byte(i, y - frame.top, frame.width(), depth)
  }
}

// A byte is in a row exactly if it's between that row's start and the next one's.
pub proof fn finds_a_byte(index: Int, row: Int, width: Int, depth: Int) {
  require index >= 0, width > 0, depth == 3 or depth == channels

  claim (row_at(index, width, depth) < row) == (index < row * width * depth)
  claim (row_at(index, width, depth) <= row) == (index < (row + 1) * width * depth)
  claim if row_at(index, width, depth) == row {
    index == (row * width + column_at(index, width, depth)) * depth + index % depth
  }
}

// A buffer that starts some rows further down has its bytes in the same places.
pub proof fn skips_rows(frame: UnsignedRect, top: Int, depth: Int) {
  require frame.left < frame.right,
    frame.top <= top <= frame.bottom,
    depth == 3 or depth == channels

  spec layout = layout_of(frame, depth)
  spec lower = layout_of(Rect { ..frame, top }, depth)
  spec at = (top - frame.top) * frame.width() * depth
  claim at >= 0
  claim every i in 0..1 << 56 {
    if i < at {
      layout.y(i) < top
    } else {
      layout.y(i) >= top
        and lower.x(i - at) == layout.x(i)
        and lower.y(i - at) == layout.y(i)
        and (i - at) % depth == i % depth
    }
  } by {
    skips_a_byte(i, top - frame.top, frame.width(), depth)
  }
}

proof fn skips_a_byte(index: Int, count: Int, width: Int, depth: Int) {
  require index >= 0, count >= 0, width > 0, depth == 3 or depth == channels

  spec rest = index - count * width * depth
  spec row = row_at(index, width, depth)
  claim (rest < 0) == (row < count)
  claim if rest >= 0 {
    rest % depth == index % depth
      and row_at(rest, width, depth) == row - count
      and column_at(rest, width, depth) == column_at(index, width, depth)
  }

  if rest >= 0 { finds_a_byte(rest, row - count, width, depth) }
}
