// A piece of a coat that's 16 by 4 blocks, each of 4 by 4 pixels. A block fills a vector, and
// wastes fewer lanes around a small dab than a row of 16 would.

import masks { Lane64 }
import ./blend { Weights, weight }
import ./dab { Corner, Dab, Falloff, Floats, Footprint, lanes, share_of }
import ./paper { Contact }
import ./pixels { group }
import ./rect { Extent, Rect }
import ./share { Share, approach, whole }
import ./tiles { band_height, patch_pixels, side }

// A set of a patch's blocks, with a bit for each, row by row.
type Blocks = u64

const all_blocks: Blocks = ~u64(0)

// The leftmost block of each row.
const first_column: Blocks = 0x0001_0001_0001_0001

pub type Patch {
  // This is block by block, and empty until a dab reaches it.
  pub readonly coverage: List<Share> = [],
  reached: Blocks = 0,
  // Every pixel of these has the stroke's full opacity, so further dabs can't change how they look.
  full: Blocks = 0,
}

pub const unreached = Patch {}

// A dab that reaches less far has so few blocks that sorting them costs more than it saves.
const reach_for_shortcuts = F32(8)

// Stamps dabs on the patch at `left` and `top`. Coverage of `enough` shows as the full opacity.
pub inline fn Patch.stamp(edit self, left: Extent, top: Extent, dabs: [Dab], enough: Share) {
  if @full == all_blocks { return }
  done = @stamp_in_place(left, top, dabs, enough)
  if done < dabs.size {
    @coverage = List.filled(patch_pixels, Share(0))
    _ = @stamp_in_place(left, top, dabs[done..], enough)
  }
}

// Returns the blocks of the patch at `left` and `top` that have some of an area, which overlaps it.
inline fn blocks_in(area: Rect, left: Extent, top: Extent) -> Blocks {
  (before, after) = ((area.left - left).clamp(0, 63), (left + side - area.right).clamp(0, 63))
  above = (area.top - top).clamp(0, band_height - 1)
  below = (top + band_height - area.bottom).clamp(0, band_height - 1)
  columns = (u64(0xffff) << (before / 4)) & (u64(0xffff) >> (after / 4))
  (columns * first_column) & (all_blocks <<% (above / 4 * 16)) & (all_blocks >> (below / 4 * 16))
}

// Returns the blocks that a dab may reach, and those in which it's certainly solid.
inline fn classify(dab: Dab, footprint: Footprint, top: Extent) -> (Blocks, Blocks) {
  (outer, inner) = dab.block_limits()
  var near: Blocks = 0, solid: Blocks = 0
  for down in 0..band_height / 4 {
    var squares: Floats = [0.0; lanes]
    row = F32(top % side + down * 4) + 1.5
    for k in 0..lanes { squares[k] = footprint.square_at(F32(i32(k) * 4) + 1.5, row) }
    near |= u64(masks.bitmask_x16(k => squares[k] < outer)) << (down * 16)
    solid |= u64(masks.bitmask_x16(k => squares[k] < inner)) << (down * 16)
  }

  (near, solid)
}

inline fn each_block(blocks: Blocks, visit: fn(Lane64)) {
  var left = blocks
  while left != 0 {
    visit(left.trailing_zeros())
    left &= left - 1
  }
}

// Each lane's column in its tile, for each column of blocks, and the same for rows.
const lane_columns: List<F32> = List.filled_by(16 * lanes, i => F32(i / lanes * 4 + i % 4))
const lane_rows: List<F32> = List.filled_by(16 * lanes, i => F32(i / 4))

// Returns how many of the dabs it stamped. It stops at one that needs the coverage to be allocated,
// since a call here would push the vectors out of their registers.
simd fn Patch.stamp_in_place(
  edit self,
  left: Extent,
  top: Extent,
  dabs: [Dab],
  enough: Share,
) -> Size {
  depths = paper.block_depths(left, top)
  rows = lane_rows[top % side / band_height * 4 * band_height..][..4 * band_height]
  corner = Corner(left, top)
  var unchecked: Blocks = 0
  for i, dab in dabs {
    area = dab.area
    if area.right <= left or area.left >= left + side { continue }
    if area.bottom <= top or area.top >= top + band_height { continue }
    var blocks = blocks_in(area, left, top) & ~@full, solid: Blocks = 0
    footprint = dab.footprint(corner)
    if dab.outer > reach_for_shortcuts {
      (near, inside) = classify(dab, footprint, top)
      blocks &= near
      solid = blocks & inside
    }

    if blocks == 0 { continue }
    if @coverage.size != patch_pixels { return i }
    edit coverage = @coverage[..]
    (falloff, contact, flow) = (dab.falloff, dab.contact, dab.flow)
    each_block(solid, block => {
      core: Floats = [falloff.core; lanes]
      cover(edit coverage, block, core, contact, depths, flow)
    })

    fading = blocks & ~solid
    if dab.is_round() and not dab.may_spill {
      each_fading(fading, rows, footprint, true, falloff, (block, strengths) => {
        cover(edit coverage, block, strengths, contact, depths, flow)
      })
    } else {
      may_spill = dab.may_spill
      each_fading(fading, rows, footprint, false, falloff, (block, strengths) => {
        var kept = strengths
        if may_spill {
          trim(edit kept, dab.area, left + block % 16 * 4, top + block / 16 * 4)
        }

        cover(edit coverage, block, kept, contact, depths, flow)
      })
    }

    @reached |= blocks
    unchecked |= blocks

    // Looking for full blocks after every dab would cost more than it saves.
    if i % 4 == 3 and dab.outer > reach_for_shortcuts {
      @full |= full_among(coverage, blocks, enough)
      unchecked &= ~blocks
    }
  }

  if unchecked != 0 { @full |= full_among(@coverage, unchecked, enough) }
  dabs.size
}

inline fn full_among(coverage: [Share], blocks: Blocks, enough: Share) -> Blocks {
  require coverage.size == patch_pixels

  var full: Blocks = 0
  each_block(blocks, block => {
    full |= u64(masks.bitmask_x16(k => coverage[block * lanes + k] < enough) == 0) << block
  })

  full
}

// Visits blocks with a dab's strength at each pixel. A square root takes long, so each block's is
// started before the last block is visited.
inline fn each_fading(
  blocks: Blocks,
  rows: [F32],
  footprint: Footprint,
  is_round: Bool,
  falloff: Falloff,
  visit: fn(Lane64, Floats),
) {
  require rows.size == 4 * band_height

  if blocks == 0 { return }
  var left = blocks, block: Lane64 = blocks.trailing_zeros()
  var distances = distances_in(block, rows, footprint, is_round)
  while left != 0 {
    left &= left - 1
    next = left.trailing_zeros() % (patch_pixels / lanes)  // After the last block, any will do.
    upcoming = distances_in(next, rows, footprint, is_round)
    var strengths: Floats = [0.0; lanes]
    for k in 0..lanes { strengths[k] = falloff.at(distances[k]) }
    visit(block, strengths)
    (block, distances) = (next, upcoming)
  }
}

inline fn distances_in(block: Lane64, rows: [F32], footprint: Footprint, is_round: Bool) -> Floats {
  (x, y) = (block % 16 * lanes, block / 16 * lanes)
  var distances: Floats = [0.0; lanes]
  for k in 0..lanes {
    (column, row) = (lane_columns[x + k], rows[y + k])
    square = if is_round {
      footprint.round_square_at(column, row)
    } else {
      footprint.square_at(column, row)
    }

    distances[k] = square.sqrt()
  }

  distances
}

// Clears the lanes of the block at `x` and `y` that are outside an area.
inline fn trim(edit strengths: Floats, area: Rect, x: Int, y: Int) {
  (left, right) = (i32(area.left - x), i32(area.right - x))
  (top, bottom) = (i32(area.top - y), i32(area.bottom - y))
  for k in 0..lanes {
    (column, row) = (i32(k % 4), i32(k / 4))
    is_inside = (column >= left) & (column < right) & (row >= top) & (row < bottom)
    strengths[k] = if is_inside { strengths[k] } else { 0.0 }
  }
}

// Adds paint to a block.
inline fn cover(
  edit coverage: [Share],
  block: Lane64,
  take strengths: Floats,
  contact: Contact,
  depths: [F32],
  flow: F32,
) {
  require coverage.size == patch_pixels, depths.size == patch_pixels

  at = block * lanes
  if contact.has_grain {
    for k in 0..lanes { strengths[k] *= contact.at(depths[at + k]) }
  }

  var shares: [Share; lanes] = [0; lanes]
  for k in 0..lanes { shares[k] = share_of(strengths[k], flow) }
  for k in 0..lanes { shares[k] = approach(coverage[at + k], whole, shares[k]) }
  for k in 0..lanes { coverage[at + k] = shares[k] }
}

// The weights of a strip, which is four blocks side by side, and so four groups of pixels.
pub type Strip = [u8; 4 * group]

// Returns the first block of the strip that has a pixel.
pub inline fn strip_at(x: Size, y: Size) -> Lane64 {
  y % band_height / 4 * 16 + x % side / group * 4
}

// Whether the strip that starts with a block has any paint.
pub inline fn Patch.has_strip(self, block: Lane64) -> Bool { (@reached >> block) & 15 != 0 }

pub inline fn Patch.strip(self, block: Lane64, opacity: u8) -> Strip {
  var weights: Strip = [0; 4 * group]
  if (@full >> block) & 15 == 15 {
    weights = [opacity; 4 * group]
  } else if @has_strip(block) {
    coverage = @coverage[block * lanes..block * lanes + weights.size]
    for k in 0..weights.size { weights[k] = weight(coverage[k], opacity) }
  }

  weights
}

pub inline fn row_of(strip: Strip, row: Int) -> Weights {
  var spread = pixels.blank, weights: Weights = [0; 2 * group]
  for k in 0..spread.size { spread[k] = strip[k / 16 * 16 + row * 4 + k / 4 % 4] }
  for k in 0..weights.size { weights[k] = spread.load_le16(2 * k) >> 8 }
  weights
}
