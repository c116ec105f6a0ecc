// A brick is a piece of a coat, of 64 by 16 pixels. It keeps them in blocks of 4 by 4. A block
// fills a vector, and wastes fewer lanes around a small dab than a row of 16 would.

part proofs/brick

import masks { Lane16, Lane64 }
import ./blend { Weights, weight }
import ./dab { Corner, Dab, Floats, Footprint, lanes, share_of }
import ./paper { Contact }
import ./pixels { group }
import ./proofs/history { History, covered, keep_to_their_areas }
import ./rect { Extent, UnsignedRect, max_distance }
import ./share { Share, approach, whole }
import ./tiles { band_height, brick_pixels, column_of, row_of, side }

// A set of a brick's blocks, with a bit for each, row by row.
type Blocks = u64

const all_blocks: Blocks = ~u64(0)

// The leftmost block of each row.
const first_column: Blocks = 0x0001_0001_0001_0001

pub type Brick {
  // This is block by block, and empty until a dab reaches it.
  pub readonly coverage: List<Share> = [],
  reached: Blocks = 0,
  // Every pixel of these has the stroke's full opacity, so further dabs can't change how they look.
  full: Blocks = 0,
}
  claim @coverage.size == brick_pixels or @coverage.size == 0 and @reached == 0
  claim @full & ~@reached == 0
  claim every i in 0..@coverage.size { has_bit(@reached, i / lanes) or @coverage[i] == 0 }

pub spec fn Brick.coverage_at(self, index: Int) -> Share { @coverage.get(index) else 0 }

// Whether it has the coverage that the dabs add up to, as far as anyone could see, and only calls
// a block full if it is.
pub spec fn Brick.holds(self, history: History, left: Int, top: Int) -> Bool {
  opaque

  is_corner(left, top) and every i in 0..brick_pixels {
    (not has_bit(@full, i / lanes) or @coverage_at(i) >= history.enough)
      and is_right(@coverage_at(i), history, left + column_of(i), top + row_of(i))
  }
}

pub spec fn is_corner(left: Int, top: Int) -> Bool {
  0 <= left < max_distance
    and left % side == 0
    and 0 <= top < max_distance
    and top % band_height == 0
}

pub spec fn is_right(coverage: Share, history: History, x: Extent, y: Extent) -> Bool {
  not history.canvas.has(x, y)
    or min(coverage, history.enough) == min(covered(history.dabs, x, y), history.enough)
}

pub const unreached = Brick {}

// A dab that reaches less far has so few blocks that sorting them costs more than it saves.
const reach_for_shortcuts = F32(8)

// Stamps dabs on the brick at `left` and `top`. Coverage of `enough` shows as the full opacity.
pub inline fn Brick.stamp(
  edit self,
  left: Extent,
  top: Extent,
  dabs: [Dab],
  enough: Share,
  history: ProofOnly<History>,
) {
  proved require @holds(history, left, top), enough == history.enough
  proved require keep_to_their_areas(dabs, history.canvas)

  claim @holds(history.plus(dabs), left, top)

  if @full == all_blocks {
    proof stays_full(self, history, dabs, left, top)
    return
  }

  done = @stamp_in_place(left, top, dabs, enough, history)
  if done < dabs.size {
    @coverage = List.filled(brick_pixels, Share(0))
    _ = @stamp_in_place(left, top, dabs[done..], enough, proof_only(history.plus(dabs[..done])))
  }
}

// Returns the blocks of the brick at `left` and `top` that have some of an area, which overlaps it.
inline fn blocks_in(area: UnsignedRect, left: Extent, top: Extent) -> Blocks {
  proved require overlaps(area, left, top)

  claim every i in 0..brick_pixels {
    if area.has(left + column_of(i), top + row_of(i)) { has_bit(result, i / lanes) }
  }

  (before, after) = ((area.left - left).clamp(0, 63), (left + side - area.right).clamp(0, 63))
  above = (area.top - top).clamp(0, band_height - 1)
  below = (top + band_height - area.bottom).clamp(0, band_height - 1)
  inner_blocks(before / 4, after / 4, above / 4, below / 4)
}

pub type Quarter = Int where 0 <= it < 4

// Returns the blocks that are left without some columns on each side, and some rows.
inline fn inner_blocks(before: Lane16, after: Lane16, above: Quarter, below: Quarter) -> Blocks {
  claim every block in 0..64 {
    has_bit(result, block)
      == (before <= block % 16 < 16 - after and above <= block / 16 < 4 - below)
  } by bits

  columns = (u64(0xffff) << before) & (u64(0xffff) >> after)
  (columns * first_column) & (all_blocks <<% (above * 16)) & (all_blocks >> (below * 16))
}

// Returns the blocks that a dab may reach, and those in which it's certainly solid.
inline fn classify(dab: Dab, footprint: Footprint, top: Extent) -> (Blocks, Blocks) {
  proved require top % band_height == 0

  claim every block in 0..64 {
    has_bit(result.0, block) == (square_to(footprint, top, block) < dab.block_limits().0)
      and has_bit(result.1, block) == (square_to(footprint, top, block) < dab.block_limits().1)
  }

  (outer, inner) = dab.block_limits()
  var near: Blocks = 0, solid: Blocks = 0
  for down in 0..band_height / 4 {
    invariant every block in 0..64 {
      has_bit(near, block) == (block < down * 16 and square_to(footprint, top, block) < outer)
        and has_bit(solid, block)
          == (block < down * 16 and square_to(footprint, top, block) < inner)
    }

    var squares: Floats = [0.0; lanes]
    row = F32(top % side + down * 4) + 1.5
    for k in 0..lanes { squares[k] = footprint.square_at(F32(i32(k) * 4) + 1.5, row) }
    prove every k in 0..lanes {
      identical(squares[k], square_to(footprint, top, down * 16 + k))
    }

    near = with_row(near, down, masks.bitmask_x16(k => squares[k] < outer))
    solid = with_row(solid, down, masks.bitmask_x16(k => squares[k] < inner))
  }

  (near, solid)
}

inline fn with_row(blocks: Blocks, down: Quarter, row: u16) -> Blocks {
  claim every block in 0..64 {
    has_bit(result, block)
      == (has_bit(blocks, block) or block / 16 == down and has_bit(row, block % 16))
  } by bits

  blocks | (u64(row) << (down * 16))
}

// Returns the blocks that a dab has to be stamped on, and those of them in which it's solid.
inline fn blocks_under(
  dab: Dab,
  footprint: Footprint,
  left: Extent,
  top: Extent,
) -> (Blocks, Blocks) {
  proved require is_corner(left, top), overlaps(dab.area, left, top)
  proved require identical(footprint, dab.footprint(Corner(left, top)))

  claim misses_the_rest(dab, result.0, left, top) and is_solid_in(dab, result.1, left, top)

  blocks = blocks_in(dab.area, left, top)
  if not (dab.longest_reach() > reach_for_shortcuts) { return (blocks, 0) }
  (near, solid) = classify(dab, footprint, top)
  proof sorts_rightly(dab, left, top, near, solid)

  // Solid blocks aren't trimmed.
  (blocks & near, if dab.may_spill { 0 } else { solid })
}

// Each lane's column in its tile, for each column of blocks, and the same for rows.
const lane_columns: List<F32> = List.filled_by(16 * lanes, i => F32(i / lanes * 4 + i % 4))
const lane_rows: List<F32> = List.filled_by(16 * lanes, i => F32(i / 4))

// Returns how many of the dabs it stamped. It stops at one that needs the coverage to be allocated,
// since a call here would push the vectors out of their registers.
simd fn Brick.stamp_in_place(
  edit self,
  left: Extent,
  top: Extent,
  dabs: [Dab],
  enough: Share,
  history: ProofOnly<History>,
) -> Size {
  proved require @holds(history, left, top), enough == history.enough
  proved require keep_to_their_areas(dabs, history.canvas)

  claim result <= dabs.size and @holds(history.plus(dabs[..result]), left, top)
  claim @coverage.size == old @coverage.size and (result == dabs.size or @coverage.size == 0)

  prove is_corner(left, top)
  depths = paper.block_depths(left, top)
  rows = rows_at(top)
  corner = Corner(left, top)
  var unchecked: Blocks = 0
  for i, dab in dabs {
    invariant @holds(history.plus(dabs[..i]), left, top) and @coverage.size == old @coverage.size

    spec before = self
    spec past = history.plus(dabs[..i])
    if not overlaps(dab.area, left, top) {
      // It adds nothing to any of the brick's pixels.
      proof is_passed_by(self, past, [dab], left, top)
      continue
    }

    footprint = dab.footprint(corner)
    (near, solid) = blocks_under(dab, footprint, left, top)
    blocks = near & ~@full
    if blocks == 0 {
      proof takes_a_dab(self, self, past, dab, near, left, top)
      continue
    }

    if @coverage.size != brick_pixels { return i }
    @paint(dab, footprint, blocks, solid, left, top, depths, rows)
    proof takes_a_dab(before, self, past, dab, near, left, top)
    unchecked |= blocks

    // Looking for full blocks after every dab would cost more than it saves.
    if i % 4 == 3 and dab.outer > reach_for_shortcuts {
      @mark_full(blocks, enough, proof_only(past.plus([dab])), left, top)
      unchecked &= ~blocks
    }
  }

  if unchecked != 0 {
    @mark_full(unchecked, enough, proof_only(history.plus(dabs)), left, top)
  }

  dabs.size
}

inline fn overlaps(area: UnsignedRect, left: Extent, top: Extent) -> Bool {
  area.right > left
    and area.left < left + side
    and area.bottom > top
    and area.top < top + band_height
}

// Returns each lane's row in its tile, for each row of blocks in the brick at `top`.
inline fn rows_at(top: Extent) -> [F32] {
  claim if top % band_height == 0 { are_rows_at(result, top) }
  claim result.size == 4 * band_height

  proof knows_the_lanes()
  lane_rows[top % side / band_height * 4 * band_height..][..4 * band_height]
}

// Lays a dab's paint on some blocks.
inline fn Brick.paint(
  edit self,
  dab: Dab,
  footprint: Footprint,
  blocks: Blocks,
  solid: Blocks,
  left: Extent,
  top: Extent,
  depths: [F32],
  rows: [F32],
) {
  require @coverage.size == brick_pixels
  proved require is_corner(left, top), are_depths_at(depths, left, top), are_rows_at(rows, top)
  proved require identical(footprint, dab.footprint(Corner(left, top))),
    is_solid_in(dab, solid, left, top)

  claim is_painted(@coverage, old @coverage, dab, blocks, left, top)
  claim @reached == old @reached | blocks and @full == old @full

  edit coverage = @coverage[..]
  paint_solid(edit coverage, dab, blocks & solid, left, top, depths)
  if dab.is_round() and not dab.may_spill {
    paint_fading(edit coverage, dab, footprint, true, blocks & ~solid, left, top, depths, rows)
  } else {
    paint_fading(edit coverage, dab, footprint, false, blocks & ~solid, left, top, depths, rows)
  }

  @reached |= blocks
}

inline fn paint_solid(
  edit coverage: [Share],
  dab: Dab,
  blocks: Blocks,
  left: Extent,
  top: Extent,
  depths: [F32],
) {
  require coverage.size == brick_pixels, depths.size == brick_pixels
  proved require is_corner(left, top),
    are_depths_at(depths, left, top),
    is_solid_in(dab, blocks, left, top)

  claim is_painted(coverage, old coverage, dab, blocks, left, top)

  (core, contact, flow) = (dab.falloff.core, dab.contact, dab.flow)
  var rest = blocks
  while rest != 0 {
    // Just the blocks that have left `rest` are painted.
    invariant rest & ~blocks == 0
      and is_painted(coverage, old coverage, dab, blocks & ~rest, left, top)

    spec before = coverage
    block: Lane64 = rest.trailing_zeros()
    proof takes_the_first(blocks, rest)
    cover(edit coverage, block, [core; lanes], contact, depths, flow)
    proof paints_a_block(
      coverage,
      before,
      old coverage,
      dab,
      [core; lanes],
      depths,
      blocks,
      rest,
      left,
      top,
    )
    rest &= rest - 1
  }
}

// Looks for full blocks among some that have been reached.
inline fn Brick.mark_full(
  edit self,
  blocks: Blocks,
  enough: Share,
  history: ProofOnly<History>,
  left: Extent,
  top: Extent,
) {
  proved require @holds(history, left, top),
    enough == history.enough,
    blocks != 0,
    blocks & ~@reached == 0

  claim @holds(history, left, top) and @reached == old @reached and @coverage == old @coverage

  @full |= full_among(@coverage, blocks, enough)
}

inline fn full_among(coverage: [Share], blocks: Blocks, enough: Share) -> Blocks {
  require coverage.size == brick_pixels

  claim result & ~blocks == 0
  claim every i in 0..brick_pixels {
    if has_bit(result, i / lanes) { coverage[i] >= enough }
  }

  var full: Blocks = 0, rest = blocks
  while rest != 0 {
    invariant full & ~blocks == 0 and rest & ~blocks == 0

    block: Lane64 = rest.trailing_zeros()
    short = masks.bitmask_x16(k => coverage[block * lanes + k] < enough)

    full = with_block(full, block, short == 0)
    rest &= rest - 1
  }

  full
}

inline fn with_block(blocks: Blocks, block: Lane64, is_added: Bool) -> Blocks {
  claim every k in 0..64 {
    has_bit(result, k) == (has_bit(blocks, k) or is_added and k == block)
  }

  blocks | (u64(is_added) << block)
}

// Works out a dab's strength at each pixel of some blocks. A square root takes long, so each
// block's is started before the last block is covered.
inline fn paint_fading(
  edit coverage: [Share],
  dab: Dab,
  footprint: Footprint,
  is_round: Bool,
  blocks: Blocks,
  left: Extent,
  top: Extent,
  depths: [F32],
  rows: [F32],
) {
  require coverage.size == brick_pixels, depths.size == brick_pixels, rows.size == 4 * band_height
  proved require is_corner(left, top), are_depths_at(depths, left, top), are_rows_at(rows, top)
  proved require identical(footprint, dab.footprint(Corner(left, top)))
  proved require is_round == (dab.is_round() and not dab.may_spill)

  claim is_painted(coverage, old coverage, dab, blocks, left, top)

  if blocks == 0 { return }
  (falloff, contact, flow) = (dab.falloff, dab.contact, dab.flow)
  may_spill = not is_round and dab.may_spill
  var rest = blocks, block: Lane64 = blocks.trailing_zeros()
  var distances = distances_in(block, rows, footprint, is_round)
  while rest != 0 {
    invariant rest & ~blocks == 0
      and is_painted(coverage, old coverage, dab, blocks & ~rest, left, top)
    invariant rest == 0 or block == rest.trailing_zeros()

    spec before = coverage
    spec unpainted = rest
    proof takes_the_first(blocks, rest)
    rest &= rest - 1
    next = rest.trailing_zeros() % (brick_pixels / lanes)  // After the last block, any will do.
    upcoming = distances_in(next, rows, footprint, is_round)
    var strengths: Floats = [0.0; lanes]
    for k in 0..lanes { strengths[k] = falloff.at(distances[k]) }
    proof finds_the_strengths(dab, strengths, distances, block, rows, left, top)
    if may_spill {
      trim(edit strengths, dab.area, left + block % 16 * 4, top + block / 16 * 4)
    }

    cover(edit coverage, block, strengths, contact, depths, flow)
    proof paints_a_block(
      coverage,
      before,
      old coverage,
      dab,
      strengths,
      depths,
      blocks,
      unpainted,
      left,
      top,
    )
    (block, distances) = (next, upcoming)
  }
}

inline fn distances_in(block: Lane64, rows: [F32], footprint: Footprint, is_round: Bool) -> Floats {
  require rows.size == 4 * band_height

  claim are_distances_in(result, block, rows, footprint, is_round)

  (x, y) = (block % 16 * lanes, block / 16 * lanes)
  var distances: Floats = [0.0; lanes]
  for k in 0..lanes {
    (column, row) = (lane_columns[x + k], rows[y + k])
    square = if is_round {
      footprint.round_square_at(column, row)
    } else {
      footprint.square_at(column, row)
    }

    distances[k] = square.sqrt()
  }

  distances
}

// Clears the lanes of the block at `x` and `y` that are outside an area.
inline fn trim(edit strengths: Floats, area: UnsignedRect, x: Extent, y: Extent) {
  claim every k in 0..lanes {
    identical(strengths[k], if area.has(x + k % 4, y + k / 4) { (old strengths)[k] } else { 0.0 })
  }

  (left, right) = (i32(area.left - x), i32(area.right - x))
  (top, bottom) = (i32(area.top - y), i32(area.bottom - y))
  for k in 0..lanes {
    (column, row) = (i32(k % 4), i32(k / 4))
    is_inside = (column >= left) & (column < right) & (row >= top) & (row < bottom)
    strengths[k] = if is_inside { strengths[k] } else { 0.0 }
  }
}

// Adds paint to a block.
inline fn cover(
  edit coverage: [Share],
  block: Lane64,
  take strengths: Floats,
  contact: Contact,
  depths: [F32],
  flow: F32,
) {
  require coverage.size == brick_pixels, depths.size == brick_pixels

  claim is_covered(coverage, old coverage, block, old strengths, contact, depths, flow)

  at = block * lanes
  if contact.has_grain {
    for k in 0..lanes { strengths[k] *= contact.at(depths[at + k]) }
  }

  var shares: [Share; lanes] = [0; lanes]
  for k in 0..lanes { shares[k] = share_of(strengths[k], flow) }
  for k in 0..lanes { shares[k] = approach(coverage[at + k], whole, shares[k]) }
  for k in 0..lanes { coverage[at + k] = shares[k] }
}

// The weights of a strip, which is four blocks side by side, and so four groups of pixels.
pub type Strip = [u8; 4 * group]

pub type StripStart = Int where 0 <= it <= 60

// Returns the first block of the strip that has a pixel.
pub inline fn strip_at(x: Size, y: Size) -> StripStart {
  y % band_height / 4 * 16 + x % side / group * 4
}

// Whether the strip that starts with a block has any paint.
pub inline fn Brick.has_strip(self, block: StripStart) -> Bool {
  claim result or every k in 0..4 * group { @coverage_at(block * lanes + k) == 0 }
  claim if result { @coverage.size == brick_pixels }

  (@reached >> block) & 15 != 0
}

pub inline fn Brick.strip(self, block: StripStart, opacity: u8) -> Strip {
  claim if @is_full_only_from(blend.full_coverage(opacity)) {
    every k in 0..result.size {
      result[k] == weight(@coverage_at(block * lanes + k), opacity)
    }
  }

  proof reads_four_bits(@full, block)
  var weights: Strip = [0; 4 * group]
  if (@full >> block) & 15 == 15 {
    weights = [opacity; 4 * group]
  } else if @has_strip(block) {
    coverage = @coverage[block * lanes..block * lanes + weights.size]
    for k in 0..weights.size { weights[k] = weight(coverage[k], opacity) }
  }

  weights
}

pub spec fn Brick.is_full_only_from(self, enough: Share) -> Bool {
  every i in 0..brick_pixels { not has_bit(@full, i / lanes) or @coverage_at(i) >= enough }
}

pub inline fn weights_of_row(strip: Strip, row: Quarter) -> Weights {
  claim every k in 0..result.size { result[k] == strip[k / 8 * 16 + row * 4 + k / 2 % 4] }

  var spread = pixels.blank, weights: Weights = [0; 2 * group]
  for k in 0..spread.size { spread[k] = strip[k / 16 * 16 + row * 4 + k / 4 % 4] }
  for k in 0..weights.size { weights[k] = spread.load_le16(2 * k) >> 8 }
  weights
}
