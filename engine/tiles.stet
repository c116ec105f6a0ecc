// The grid of square tiles in which a stroke keeps its paint.

import ./rect { Extent, Rect }

pub const side = 64
pub const tile_pixels = side * side

// A position in a tile, along either axis.
pub type Offset = Int where 0 <= it <= side

// A tile is known by its top left pixel.
pub data Tile { left: Extent, top: Extent }

// A rectangle that's measured from a tile's corner.
pub data Window { left: Offset, top: Offset, right: Offset, bottom: Offset }

// Returns the part of an area that's in this tile.
pub fn Tile.clip(self, area: Rect) -> Rect { area.clip(@left, @top, @left + side, @top + side) }

// Returns the same part, measured from the tile's corner.
pub fn Tile.window(self, area: Rect) -> Window {
  Window {
    left: (area.left - @left).clamp(0, side),
    top: (area.top - @top).clamp(0, side),
    right: (area.right - @left).clamp(0, side),
    bottom: (area.bottom - @top).clamp(0, side),
  }
}

// Visits each tile that has some of an area.
pub fn each_tile(area: Rect, visit: fn(Tile)) {
  if area.is_empty() { return }
  for row in area.top / side..area.bottom.ceil_div(side) {
    for column in area.left / side..area.right.ceil_div(side) {
      visit(Tile { left: column * side, top: row * side })
    }
  }
}
