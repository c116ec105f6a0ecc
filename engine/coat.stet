// The paint of a stroke in one color. For each pixel, it keeps how fully the dabs have covered it.

import ./dab { Dab, Footprint, lanes, scales, shares }
import ./share { Share, approach, whole }
import ./tiles { Tile, Window, each_tile, side, tile_pixels }

type Coverage = List<Share> where it.size == tile_pixels

// Only the tiles that a dab has reached take any memory.
pub type Coat { tiles: Map<Tile, Coverage> }

pub fn Coat.new() -> Coat { Coat { tiles: Map() } }

pub fn Coat.stamp(edit self, dab: Dab) {
  each_tile(dab.area, tile => {
    if not dab.may_reach(tile) { return }
    edit coverage = @tiles.get_or_insert_by(tile, () => List.filled(tile_pixels, Share(0)))
    cover(edit coverage, dab.footprint(tile), tile.window(dab.area), dab.flow)
  })
}

simd fn cover(edit coverage: [Share], footprint: Footprint, window: Window, flow: F64) {
  require coverage.size == tile_pixels

  for number in window.left / lanes..window.right.ceil_div(lanes) {
    block = number * lanes
    flows = scales(flow, window, block)
    for row in window.top..window.bottom {
      added = shares(footprint.strengths(block, row), flows)
      at = row * side + block
      for k in 0..lanes {
        coverage[at + k] = approach(coverage[at + k], whole, added[k])
      }
    }
  }
}
