// The paint of a stroke in one color. For each pixel, it keeps how fully the dabs have covered it.

import ./blend { mix_row, weight }
import ./dab { Dab, Footprint, lanes, scales, shares }
import ./image { Color, channels, offset }
import ./rect { Rect }
import ./share { Share, approach, whole }
import ./tiles { Tile, Window, each_tile, side, tile_pixels }

type Coverage = List<Share> where it.size == tile_pixels

// Only the tiles that a dab has reached take any memory.
pub type Coat { tiles: Map<Tile, Coverage> }

pub fn Coat.new() -> Coat { Coat { tiles: Map() } }

pub fn Coat.stamp(edit self, dab: Dab) {
  each_tile(dab.area, tile => {
    if not dab.may_reach(tile) { return }
    edit coverage = @tiles.get_or_insert_by(tile, () => List.filled(tile_pixels, Share(0)))
    cover(edit coverage, dab.footprint(tile), tile.window(dab.area), dab.flow)
  })
}

simd fn cover(edit coverage: [Share], footprint: Footprint, window: Window, flow: F64) {
  require coverage.size == tile_pixels

  for number in window.left / lanes..window.right.ceil_div(lanes) {
    block = number * lanes
    flows = scales(flow, window, block)
    for row in window.top..window.bottom {
      added = shares(footprint.strengths(block, row), flows)
      at = row * side + block
      for k in 0..lanes {
        coverage[at + k] = approach(coverage[at + k], whole, added[k])
      }
    }
  }
}

// Lays the coat over an area of `out`, which holds the pixels of `frame`.
pub fn Coat.lay(self, color: Color, opacity: u8, area: Rect, edit out: [u8], frame: Rect) {
  rgba = color.rgba()
  var paint = [u8(0); side * channels]
  for i in 0..paint.size { paint[i] = rgba[i % channels] }

  each_tile(area, tile => {
    coverage = @tiles.get(tile) else return
    lay_tile(coverage, paint, opacity, tile.clip(area), edit out, frame)
  })
}

simd fn lay_tile(
  coverage: [Share],
  paint: [u8],
  opacity: u8,
  part: Rect,
  edit out: [u8],
  frame: Rect,
) {
  require coverage.size == tile_pixels, paint.size == side * channels

  (skipped, size) = (part.left % side * channels, part.width() * channels)
  var weights = [u8(0); side * channels]
  for y in part.top..part.bottom {
    row = coverage[y % side * side..][..side]
    for x in 0..side {
      weights.store_le32(x * channels, u32(weight(row[x], opacity)) * 0x0101_0101)
    }

    at = offset(frame, part.left, y)
    mix_row(edit out[at..at + size], paint[..size], weights[skipped..skipped + size])
  }
}
