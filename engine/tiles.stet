// The grid of square tiles in which a stroke keeps its paint.

import ./rect { Extent, Rect }

pub const side = 64
pub const tile_pixels = side * side

// A position in a tile, along either axis.
pub type Offset = Int where 0 <= it <= side

// A tile is known by its top left pixel.
pub data Tile { left: Extent, top: Extent } where left % side == 0 and top % side == 0

// A rectangle that's measured from a tile's corner.
pub data Window { left: Offset, top: Offset, right: Offset, bottom: Offset }

// Returns the part of an area that's in this tile.
pub fn Tile.clip(self, area: Rect) -> Rect { area.clip(@left, @top, @left + side, @top + side) }

// Returns the same part, measured from the tile's corner.
pub fn Tile.window(self, area: Rect) -> Window {
  Window {
    left: (area.left - @left).clamp(0, side),
    top: (area.top - @top).clamp(0, side),
    right: (area.right - @left).clamp(0, side),
    bottom: (area.bottom - @top).clamp(0, side),
  }
}

// Visits each tile that has some of an area.
pub fn each_tile(area: Rect, visit: fn(Tile)) { each_tile_from(area, false, false, visit) }

// Does that row by row, starting from a corner of your choice.
pub fn each_tile_from(area: Rect, from_right: Bool, from_bottom: Bool, visit: fn(Tile)) {
  if area.is_empty() { return }
  (left, right) = (area.left / side, (area.right - 1) / side)
  (top, bottom) = (area.top / side, (area.bottom - 1) / side)
  for down in 0..=bottom - top {
    row = if from_bottom { bottom - down } else { top + down }
    for across in 0..=right - left {
      column = if from_right { right - across } else { left + across }
      visit(Tile { left: column * side, top: row * side })
    }
  }
}
