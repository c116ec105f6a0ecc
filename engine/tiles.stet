// The grid of square tiles that a stroke's paint is laid out by.

import ./rect { max_distance }

// A dab measures each pixel from the corner of its tile, so changing this would change how some
// pixels round.
pub const side = 64

// A tile's place in its row.
pub type TileNumber = Int where 0 <= it < max_distance / side

// A coat cuts its tiles into bands of this many rows.
pub const band_height = 16

// A brick is the part of a tile that's in one band.
pub const brick_pixels = side * band_height

// A brick keeps its pixels in blocks of 4 by 4. These go between a place in it and an index.

pub spec fn column_of(index: Int) -> Int { index / 16 % 16 * 4 + index % 4 }

pub spec fn row_of(index: Int) -> Int { index / 256 * 4 + index / 4 % 4 }

pub spec fn index_of(x: Int, y: Int) -> Int {
  (y % band_height / 4 * 16 + x % side / 4) * 16 + y % 4 * 4 + x % 4
}
