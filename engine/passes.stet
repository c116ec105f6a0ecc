// Cuts an area into passes of a few rows each, for the cores to share as they draw or merge it.

import ./rect { Extent, Rect, UnsignedRect }

// Handing work to other threads takes a microsecond or two, which fewer pixels don't repay.
pub const pixels_for_threads = 8_000

pub const rows_per_pass = 8

pub inline fn is_small(area: UnsignedRect) -> Bool {
  area.width() * area.height() < pixels_for_threads
}

// Returns the rows of a frame that have an area's passes. Where it can, it keeps from cutting
// through a coat's blocks.
pub inline fn rows_around(area: UnsignedRect, frame: UnsignedRect) -> UnsignedRect {
  Rect { ..frame, top: max(area.top.round_down(rows_per_pass), frame.top), bottom: area.bottom }
}

// Returns the part of an area that's in the pass from row `top` on.
pub inline fn part_at(area: UnsignedRect, top: Extent) -> UnsignedRect {
  Rect { ..area, top: max(top, area.top), bottom: min(top + rows_per_pass, area.bottom) }
}

// Says where the pass that starts at byte `at` of a frame's rows is.
pub proof fn finds_the_pass(frame: UnsignedRect, depth: Int, at: Int) {
  spec stride = frame.width() * depth
  spec size = frame.height() * stride

  require depth == 3 or depth == 4, stride > 0, 0 <= at < size, at % (rows_per_pass * stride) == 0

  spec top = frame.top + at / stride
  spec bottom = min(top + rows_per_pass, frame.bottom)
  claim frame.top <= top < frame.bottom and at == (top - frame.top) * frame.width() * depth
  claim min(rows_per_pass * stride, size - at) == (bottom - top) * frame.width() * depth
}
