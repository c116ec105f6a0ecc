// Shares out the rows of an area among the cores, in bands.

import parallel
import ./rect { Rect }

pub const band_height = 16

// Handing work to other threads takes a few microseconds, which fewer pixels don't repay.
pub const pixels_for_threads = 16_000

// Calls `visit` with each band's part of an area, and the whole rows of `out` that it lies in.
// `out` starts with the area's top row, and has `stride` bytes for each.
pub inline fn each_band(area: Rect, edit out: [u8], stride: Size, visit: pure fn(Rect, edit [u8])) {
  first = area.top / band_height
  count = area.bottom.ceil_div(band_height) - first
  if area.width() * area.height() < pixels_for_threads {
    for k in 0..count {
      part = in_band(area, first + k)
      visit(part, edit out[(part.top - area.top) * stride..(part.bottom - area.top) * stride])
    }
  } else {
    bounds = List.filled_by(count + 1, k => (edge(area, first + k) - area.top) * stride)
    parallel.parts(edit out, bounds, (k, edit rows) => visit(in_band(area, first + k), edit rows))
  }
}

fn edge(area: Rect, band: Int) -> Int { (band * band_height).clamp(area.top, area.bottom) }

fn in_band(area: Rect, band: Int) -> Rect {
  Rect { ..area, top: edge(area, band), bottom: edge(area, band + 1) }
}
