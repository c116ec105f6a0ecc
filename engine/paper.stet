// The paper's grain. It's fixed to the canvas, so going over a spot again finds the same hollows.

import ./rect { Extent }
import ./tiles { band_height, column_of, brick_pixels, row_of, side }

// The texture repeats after this many pixels. It's a multiple of a tile's side, so that no tile
// straddles a repeat.
pub const period = 256

// How deep the paper is at each pixel, from 0 on a peak to 255 in a hollow. Keeping them as floats
// saves converting them for every dab.
type Depths {
  by_row: [F32; period * period],
  // The same, in the order that a coat keeps its pixels: by brick, and then by block.
  by_brick: [F32; period * period],
}
  claim every depth in @by_row { 0.0 <= depth <= 256.0 }
  claim every i in 0..period * period { identical(@by_brick[i], @by_row[in_rows(i)]) }

type Place = Int where 0 <= it < period * period

fn in_rows(in_bricks: Place) -> Place {
  (brick, block, pixel) = (in_bricks / brick_pixels, in_bricks % brick_pixels / 16, in_bricks % 16)
  x = brick % 4 * side + block % 16 * 4 + pixel % 4
  y = brick / 4 * band_height + block / 16 * 4 + pixel / 4
  y * period + x
}

fn Depths.new() -> Depths {
  var by_row: [F32; period * period] = [0.0; period * period], by_brick = by_row
  for i in 0..by_row.size { by_row[i] = F32(depth(i % period, i / period)) }
  for i in 0..by_brick.size { by_brick[i] = by_row[in_rows(i)] }
  Depths { by_row, by_brick }
}

const depths = Depths.new()

pub spec fn depth_at(x: Size, y: Size) -> F32 {
  opaque

  claim 0.0 <= result <= 256.0

  depths.by_row[y % period * period + x % period]
}

pub inline fn row_depths(y: Size) -> [F32] {
  claim result.size == period and every depth in result { 0.0 <= depth <= 256.0 }

  depths.by_row[y % period * period..][..period]
}

// Returns the depths under the brick whose corner is at `x` and `y`.
pub inline fn block_depths(x: Extent, y: Extent) -> [F32] {
  proved require x % side == 0, y % band_height == 0

  claim result.size == brick_pixels
  claim every i in 0..brick_pixels {
    identical(result[i], depth_at(x + column_of(i), y + row_of(i)))
  } by {
    is_in_its_brick(x, y, i)
  }

  depths.by_brick[brick_start(x, y)..][..brick_pixels]
}

inline fn brick_start(x: Extent, y: Extent) -> Size {
  (y % period / band_height * 4 + x % period / side) * brick_pixels
}

proof fn is_in_its_brick(x: Extent, y: Extent, i: Int) {
  require x % side == 0, y % band_height == 0, 0 <= i < brick_pixels

  claim identical(depths.by_brick[brick_start(x, y) + i], depth_at(x + column_of(i), y + row_of(i)))

  spec at = brick_start(x, y) + i
  prove at / brick_pixels == y % period / band_height * 4 + x % period / side
    and at % brick_pixels == i
    and at % 16 == i % 16
  prove (x + column_of(i)) % period == x % period + column_of(i)
  prove (y + row_of(i)) % period == y % period + row_of(i)
}

// Says how well a dab meets the paper, which falls in a straight line with the depth.
pub type Contact { on_peaks: F32, loss_per_depth: F32, pub readonly has_grain: Bool }
  claim 0.5 <= @on_peaks <= 5.0 and 0.0 <= @loss_per_depth <= 0.02

// With full grain, a light touch only catches the peaks, and a firm one misses only the deepest
// hollows. With none, the contact is 1 everywhere.
pub fn Contact.new(grain: F64, pressure: F64) -> Contact {
  proved require 0.0 <= grain <= 1.0, 0.0 <= pressure <= 1.0

  Contact {
    on_peaks: F32(1.0 + grain * (0.5 + 3.0 * pressure)),
    loss_per_depth: F32(grain * 5.0 / 255.0),
    has_grain: grain > 0.0,
  }
}

// This is at most 1. It's negative in a hollow that the dab misses, where `share_of` then gives 0.
pub inline fn Contact.at(self, depth: F32) -> F32 {
  claim if 0.0 <= depth <= 256.0 { -5.0 <= result <= 1.0 }

  contact = @on_peaks - @loss_per_depth * depth
  if contact < 1.0 { contact } else { 1.0 }
}

// Adds up noise of three sizes, and spreads the sum so that peaks and hollows are common.
pub fn depth(x: Extent, y: Extent) -> u8 {
  // The layers are shifted, since their grids would show if they lined up.
  sum = 3 * noise(x, y, 1) + 4 * noise(x, y, 2) + 3 * noise(x + 1, y + 3, 4)
  u8((128 + (sum - 1275) / 6).clamp(0, 255))
}

type CellSize = Int where 1 <= it <= 4

// Blends between random bytes that are `cell` pixels apart.
fn noise(x: Size, y: Size, cell: CellSize) -> Int {
  claim result.abs() <= 1 << 16

  (across, down) = (x % cell, y % cell)
  (left, top) = (x - across, y - down)
  (right, bottom) = (left + cell, top + cell)
  upper = scatter(left, top, cell) * (cell - across) + scatter(right, top, cell) * across
  lower = scatter(left, bottom, cell) * (cell - across) + scatter(right, bottom, cell) * across
  (upper * (cell - down) + lower * down) / (cell * cell)
}

// Hashes a point of a layer to a byte.
fn scatter(x: Int, y: Int, layer: CellSize) -> Int {
  require x >= 0, y >= 0

  claim 0 <= result <= 255

  var hash = u32((layer * period + y % period) * period + x % period) *% 0x9e37_79b1
  hash = (hash ^ (hash >> 15)) *% 0x85eb_ca6b
  hash = (hash ^ (hash >> 13)) *% 0xc2b2_ae35
  Int(hash >> 24)
}
