// Shares out the rows of an area among the cores, in bands.

import ./rect { Extent, Rect }

// Handing work to other threads takes a microsecond or two, which fewer pixels don't repay.
pub const pixels_for_threads = 8_000

const rows_per_pass = 8

// Calls `visit` with each band's part of an area, and the whole rows of `out` from that part's top
// on. `out` starts at row `top`, and has `stride` bytes for each.
pub inline fn each_band(
  area: Rect,
  edit out: [u8],
  top: Extent,
  stride: Size,
  visit: pure fn(Rect, edit [u8]),
) {
  if area.is_empty() { return }
  if area.width() * area.height() < pixels_for_threads {
    visit(area, edit out[(area.top - top) * stride..])
    return
  }

  // Where it can, it keeps from cutting through a coat's blocks.
  start = max(area.top.round_down(rows_per_pass), top)
  edit rows = out[(start - top) * stride..(area.bottom - top) * stride]
  rows.parallel_chunks(rows_per_pass * stride, (at, edit band) => {
    y = start + at / stride
    part = Rect { ..area, top: max(y, area.top), bottom: min(y + rows_per_pass, area.bottom) }
    visit(part, edit band[(part.top - y) * stride..])
  })
}
