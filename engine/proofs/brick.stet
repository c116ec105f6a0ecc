// Why stamping a brick by blocks, and skipping some, gives each pixel the coverage that it's owed.

part of brick

import ../dab { block_limits_hold, no_strength_no_share }
import ../tiles { index_of }
import ./history { out_of_reach }

spec fn are_depths_at(depths: [F32], left: Extent, top: Extent) -> Bool {
  depths.size == brick_pixels and every i in 0..brick_pixels {
    identical(depths[i], paper.depth_at(left + column_of(i), top + row_of(i)))
  }
}

spec fn are_rows_at(rows: [F32], top: Extent) -> Bool {
  rows.size == 4 * band_height
    and every i in 0..rows.size { identical(rows[i], F32(top % side + i / 4)) }
}

proof fn knows_the_lanes() {
  claim every i in 0..16 * lanes { identical(lane_columns[i], F32(i / lanes * 4 + i % 4)) }
  claim every i in 0..16 * lanes { identical(lane_rows[i], F32(i / 4)) }
}

// Sorting blocks

spec fn square_to(footprint: Footprint, top: Extent, block: Lane64) -> F32 {
  opaque

  footprint.square_at(F32(block % 16 * 4) + 1.5, F32(top % side + block / 16 * 4) + 1.5)
}

spec fn misses_the_rest(dab: Dab, blocks: Blocks, left: Extent, top: Extent) -> Bool {
  is_corner(left, top) and every i in 0..brick_pixels {
    has_bit(blocks, i / lanes) or dab.share_at(left + column_of(i), top + row_of(i)) == 0
  }
}

spec fn is_solid_in(dab: Dab, blocks: Blocks, left: Extent, top: Extent) -> Bool {
  is_corner(left, top) and every i in 0..brick_pixels {
    if has_bit(blocks, i / lanes) {
      not dab.may_spill
        and identical(dab.strength_at(left + column_of(i), top + row_of(i)), dab.falloff.core)
    }
  }
}

proof fn sorts_rightly(dab: Dab, left: Extent, top: Extent, near: Blocks, solid: Blocks) {
  spec footprint = dab.footprint(Corner(left, top))

  require is_corner(left, top)
  require every block in 0..64 {
    has_bit(near, block) == (square_to(footprint, top, block) < dab.block_limits().0)
      and has_bit(solid, block) == (square_to(footprint, top, block) < dab.block_limits().1)
  }

  claim misses_the_rest(dab, near, left, top)
  claim dab.may_spill or is_solid_in(dab, solid, left, top)

  prove every i in 0..brick_pixels {
    (has_bit(near, i / lanes) or dab.misses(left + column_of(i), top + row_of(i)))
      and if has_bit(solid, i / lanes) {
        identical(dab.strength_at(left + column_of(i), top + row_of(i)), dab.falloff.core)
      }
  } by {
    is_its_block(dab, left, top, i)
    block_limits_hold(dab, left + column_of(i), top + row_of(i))
  }
}

proof fn is_its_block(dab: Dab, left: Extent, top: Extent, i: Int) {
  require is_corner(left, top), 0 <= i < brick_pixels

  spec x = left + column_of(i)
  spec y = top + row_of(i)
  claim identical(
    dab.square_to_block(x, y),
    square_to(dab.footprint(Corner(left, top)), top, i / lanes),
  )

  is_in_the_tile(left, top, i)
}

proof fn is_in_the_tile(left: Extent, top: Extent, i: Int) {
  require is_corner(left, top), 0 <= i < brick_pixels

  spec x = left + column_of(i)
  spec y = top + row_of(i)
  claim x < max_distance and y < max_distance
  claim x % side == column_of(i) and y % side == top % side + row_of(i)
  claim x % side / 4 * 4 == i / lanes % 16 * 4
    and y % side / 4 * 4 == top % side + i / lanes / 16 * 4
  claim identical(Corner(x, y), Corner(left, top))
}

// Painting blocks

// A dab that isn't trimmed is given its strength outside its area too.
spec fn strength_given(dab: Dab, x: Extent, y: Extent) -> F32 {
  if dab.may_spill and not dab.area.has(x, y) { 0.0 } else { dab.strength_at(x, y) }
}

spec fn after_dab(coverage: Share, dab: Dab, x: Extent, y: Extent) -> Share {
  opaque

  claim result >= coverage

  approach(coverage, whole, dab.share_for(strength_given(dab, x, y), x, y))
}

spec fn is_painted(
  now: [Share],
  before: [Share],
  dab: Dab,
  blocks: Blocks,
  left: Extent,
  top: Extent,
) -> Bool {
  is_corner(left, top)
    and now.size == brick_pixels
    and before.size == brick_pixels
    and every i in 0..brick_pixels {
      now[i]
        == if has_bit(blocks, i / lanes) {
          after_dab(before[i], dab, left + column_of(i), top + row_of(i))
        } else {
          before[i]
        }
    }
}

spec fn is_covered(
  now: [Share],
  before: [Share],
  block: Int,
  strengths: Floats,
  contact: Contact,
  depths: [F32],
  flow: F32,
) -> Bool {
  now.size == brick_pixels
    and before.size == brick_pixels
    and depths.size == brick_pixels
    and every i in 0..brick_pixels {
      now[i]
        == if i / lanes == block {
          approach(
            before[i],
            whole,
            share_of(on_paper(strengths[i % lanes], contact, depths[i]), flow),
          )
        } else {
          before[i]
        }
    }
}

spec fn on_paper(strength: F32, contact: Contact, depth: F32) -> F32 {
  if contact.has_grain { strength * contact.at(depth) } else { strength }
}

proof fn takes_the_first(blocks: Blocks, rest: Blocks) {
  require rest != 0, rest & ~blocks == 0

  spec first = rest.trailing_zeros()
  spec others = rest & (rest - 1)
  claim 0 <= first < 64 and has_bit(blocks, first) and not has_bit(blocks & ~rest, first)
  claim others & ~blocks == 0 and others < rest
  claim every k in 0..64 {
    has_bit(blocks & ~others, k) == (has_bit(blocks & ~rest, k) or k == first)
  }
}

proof fn paints_a_block(
  now: [Share],
  before: [Share],
  start: [Share],
  dab: Dab,
  strengths: Floats,
  depths: [F32],
  blocks: Blocks,
  rest: Blocks,
  left: Extent,
  top: Extent,
) {
  require rest != 0, rest & ~blocks == 0, is_corner(left, top), are_depths_at(depths, left, top)
  require is_painted(before, start, dab, blocks & ~rest, left, top)
  require is_covered(now, before, rest.trailing_zeros(), strengths, dab.contact, depths, dab.flow)
  require every i in 0..brick_pixels {
    if i / lanes == rest.trailing_zeros() {
      identical(strengths[i % lanes], strength_given(dab, left + column_of(i), top + row_of(i)))
    }
  }

  claim is_painted(now, start, dab, blocks & ~(rest & (rest - 1)), left, top)

  takes_the_first(blocks, rest)
  prove every i in 0..brick_pixels {
    if i / lanes == rest.trailing_zeros() {
      now[i] == after_dab(before[i], dab, left + column_of(i), top + row_of(i))
    }
  } by {
    paints_a_pixel(before[i], dab, left + column_of(i), top + row_of(i))
  }
}

proof fn paints_a_pixel(coverage: Share, dab: Dab, x: Extent, y: Extent) {
  spec strength = on_paper(strength_given(dab, x, y), dab.contact, paper.depth_at(x, y))
  claim after_dab(coverage, dab, x, y) == approach(coverage, whole, share_of(strength, dab.flow))
}

spec fn distance_to(footprint: Footprint, is_round: Bool, column: F32, row: F32) -> F32 {
  if is_round {
    footprint.round_square_at(column, row).sqrt()
  } else {
    footprint.square_at(column, row).sqrt()
  }
}

spec fn are_distances_in(
  distances: Floats,
  block: Lane64,
  rows: [F32],
  footprint: Footprint,
  is_round: Bool,
) -> Bool {
  rows.size == 4 * band_height and every k in 0..lanes {
    identical(
      distances[k],
      distance_to(
        footprint,
        is_round,
        lane_columns[block % 16 * lanes + k],
        rows[block / 16 * lanes + k],
      ),
    )
  }
}

proof fn finds_the_strengths(
  dab: Dab,
  strengths: Floats,
  distances: Floats,
  block: Lane64,
  rows: [F32],
  left: Extent,
  top: Extent,
) {
  spec is_round = dab.is_round() and not dab.may_spill

  require is_corner(left, top), are_rows_at(rows, top)
  require are_distances_in(distances, block, rows, dab.footprint(Corner(left, top)), is_round)
  require every k in 0..lanes { identical(strengths[k], dab.falloff.at(distances[k])) }

  claim every i in 0..brick_pixels {
    if i / lanes == block {
      identical(strengths[i % lanes], dab.strength_at(left + column_of(i), top + row_of(i)))
    }
  } by {
    finds_a_strength(dab, rows, left, top, i)
  }
}

proof fn finds_a_strength(dab: Dab, rows: [F32], left: Extent, top: Extent, i: Int) {
  require is_corner(left, top), are_rows_at(rows, top), 0 <= i < brick_pixels

  spec column = lane_columns[i / lanes % 16 * lanes + i % lanes]
  spec row = rows[i / lanes / 16 * lanes + i % lanes]
  spec is_round = dab.is_round() and not dab.may_spill
  spec distance = distance_to(dab.footprint(Corner(left, top)), is_round, column, row)
  claim identical(dab.falloff.at(distance), dab.strength_at(left + column_of(i), top + row_of(i)))

  is_in_the_tile(left, top, i)
  knows_the_lanes()
}

// Keeping up with the history

proof fn takes_a_dab(
  before: Brick,
  now: Brick,
  history: History,
  dab: Dab,
  near: Blocks,
  left: Extent,
  top: Extent,
) {
  spec blocks = near & ~before.full

  require before.holds(history, left, top),
    is_corner(left, top),
    dab.keeps_to_its_area(history.canvas)
  require misses_the_rest(dab, near, left, top), now.full == before.full
  require blocks == 0 and identical(now, before)
    or is_painted(now.coverage, before.coverage, dab, blocks, left, top)

  claim now.holds(history.plus([dab]), left, top)

  prove every k in 0..64 {
    has_bit(blocks, k) == (has_bit(near, k) and not has_bit(before.full, k))
  }

  prove every i in 0..brick_pixels {
    (not has_bit(now.full, i / lanes) or now.coverage_at(i) >= history.enough)
      and is_right(now.coverage_at(i), history.plus([dab]), left + column_of(i), top + row_of(i))
  } by {
    pixel_takes_a_dab(before.coverage_at(i), history, dab, left + column_of(i), top + row_of(i))
  }
}

proof fn pixel_takes_a_dab(coverage: Share, history: History, dab: Dab, x: Extent, y: Extent) {
  require is_right(coverage, history, x, y), dab.keeps_to_its_area(history.canvas)

  claim is_right(after_dab(coverage, dab, x, y), history.plus([dab]), x, y)
  claim if coverage >= history.enough or dab.share_at(x, y) == 0 {
    is_right(coverage, history.plus([dab]), x, y)
  }

  no_strength_no_share(dab, 0.0, x, y)
  prove if history.canvas.has(x, y) {
    dab.share_for(strength_given(dab, x, y), x, y) == dab.share_at(x, y)
  }
}

// Dabs that don't overlap a brick leave it as it should be.
pub proof fn is_passed_by(brick: Brick, history: History, dabs: [Dab], left: Extent, top: Extent) {
  require brick.holds(history, left, top),
    every dab in dabs { dab.area.is_empty() or not overlaps(dab.area, left, top) }

  claim brick.holds(history.plus(dabs), left, top)

  prove every i in 0..brick_pixels {
    is_right(brick.coverage_at(i), history.plus(dabs), left + column_of(i), top + row_of(i))
  } by {
    out_of_reach(history.dabs, dabs, left + column_of(i), top + row_of(i))
  }
}

proof fn stays_full(brick: Brick, history: History, dabs: [Dab], left: Extent, top: Extent) {
  require brick.holds(history, left, top), brick.full == all_blocks

  claim brick.holds(history.plus(dabs), left, top)

  prove every i in 0..brick_pixels {
    is_right(brick.coverage_at(i), history.plus(dabs), left + column_of(i), top + row_of(i))
  } by {
    out_of_reach(history.dabs, dabs, left + column_of(i), top + row_of(i))
  }
}

// Reading a brick

proof fn reads_four_bits(blocks: Blocks, first: StripStart) {
  claim if (blocks >> first) & 15 == 0 {
    every k in 0..4 { not has_bit(blocks, first + k) }
  }

  claim if (blocks >> first) & 15 == 15 {
    every k in 0..4 { has_bit(blocks, first + k) }
  }
}

pub proof fn has_the_weight(brick: Brick, history: History, opacity: u8, x: Extent, y: Extent) {
  require brick.holds(history, x - x % side, y - y % band_height),
    history.enough == blend.full_coverage(opacity)

  claim brick.is_full_only_from(history.enough)
  claim if history.canvas.has(x, y) {
    weight(brick.coverage_at(index_of(x, y)), opacity)
      == weight(covered(history.dabs, x, y), opacity)
  }

  spec i = index_of(x, y)
  prove is_right(brick.coverage_at(i), history, x, y)
}
