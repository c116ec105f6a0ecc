// The paint of a stroke in one color. For each pixel, it keeps how fully the dabs have covered it.
//
// It's cut into bands of rows, which different cores can stamp, and those into patches, which only
// take memory once they're reached. A patch is 16 by 4 blocks of 4 by 4 pixels. A block fills a
// vector, and wastes fewer lanes around a small dab than a row of 16 would.

import hint
import masks
import ./bands { pixels_for_threads }
import ./blend { Weights, mix_pixels, weight }
import ./dab { Corner, Dab, Floats, Footprint, lanes, share_of }
import ./image { Color, Image, channels }
import ./paper
import ./pixels { group }
import ./rect { Extent, Rect, max_distance }
import ./share { Share, approach, whole }
import ./sparse { Sparse }
import ./tiles { band_height, patch_pixels, side }

// A set of a patch's blocks, with a bit for each, row by row.
type Blocks = u64

const all_blocks: Blocks = ~u64(0) >> (64 - patch_pixels / lanes)

// The leftmost block of each row.
const first_column: Blocks = 0x0001_0001_0001_0001

type Patch {
  // This is block by block, and empty until a dab reaches it.
  coverage: List<Share> = [],
  reached: Blocks = 0,
  // Every pixel of these has the stroke's full opacity, so further dabs can't change how they look.
  full: Blocks = 0,
}

const blank = Patch {}

type Band = Sparse<Patch>

pub type Coat { color: Color, opacity: u8, bands: Sparse<Band> = Sparse {} }

pub fn Coat.new(color: Color, opacity: u8) -> Coat { Coat { color, opacity } }

// Stamps dabs in order. `area` is the box around them.
pub fn Coat.stamp(edit self, dabs: [Dab], area: Rect) {
  if area.is_empty() { return }
  (first, end) = (area.top / band_height, area.bottom.ceil_div(band_height))
  @bands.include(first, end, Sparse {})
  enough = blend.full_coverage(@opacity)
  edit bands = @bands.range(first, end)
  if dabs.sum(dab => dab.area.width() * dab.area.height()) < 4 * pixels_for_threads {
    for k, edit band in bands {
      stamp_band(edit band, (first + k) * band_height, dabs, enough)
    }
  } else {
    bands.parallel_each((k, edit band) => {
      stamp_band(edit band, (first + k) * band_height, dabs, enough)
    })
  }
}

fn stamp_band(edit band: Band, top: Extent, dabs: [Dab], enough: Share) {
  var left: Extent = max_distance, right: Extent = 0, start: Size = dabs.size, end: Size = 0
  for i, dab in dabs {
    if dab.area.bottom > top and dab.area.top < top + band_height {
      (left, right) = (min(left, dab.area.left), max(right, dab.area.right))
      (start, end) = (min(start, i), i + 1)
    }
  }

  if end == 0 { return }
  (first, last) = (left / side, right.ceil_div(side))
  band.include(first, last, blank)
  for k, edit patch in band.range(first, last) {
    patch.stamp((first + k) * side, top, dabs[start..end], enough)
  }
}

inline fn Patch.stamp(edit self, left: Extent, top: Extent, dabs: [Dab], enough: Share) {
  if @full == all_blocks { return }
  done = @stamp_in_place(left, top, dabs, enough)
  if done < dabs.size {
    @coverage = List.filled(patch_pixels, Share(0))
    _ = @stamp_in_place(left, top, dabs[done..], enough)
  }
}

// Returns the blocks of the patch at `left` and `top` that have some of an area, which overlaps it.
inline fn blocks_in(area: Rect, left: Extent, top: Extent) -> Blocks {
  (before, after) = ((area.left - left).clamp(0, 63), (left + side - area.right).clamp(0, 63))
  (above, below) = (
    (area.top - top).clamp(0, band_height - 1),
    (top + band_height - area.bottom).clamp(0, band_height - 1),
  )
  columns = (u64(0xffff) << (before / 4)) & (u64(0xffff) >> (after / 4))
  (columns * first_column) & (all_blocks <<% (above / 4 * 16)) & (all_blocks >> (below / 4 * 16))
}

// Returns the blocks that a dab may reach, and those in which it's certainly solid.
inline fn classify(dab: Dab, footprint: Footprint, top: Extent) -> (Blocks, Blocks) {
  // No pixel is further than this from its block's center.
  corner = F32(2.13)
  (outer, inner) = (dab.outer + corner, max(dab.inner - corner, 0.0))
  var near: Blocks = 0, solid: Blocks = 0
  for down in 0..band_height / 4 {
    var squares: Floats = [0.0; lanes]
    row = F32(top % side + down * 4) + 1.5
    for k in 0..lanes { squares[k] = footprint.square_at(F32(i32(k) * 4) + 1.5, row) }
    near |= u64(masks.bitmask_x16(k => squares[k] < outer * outer)) << (down * 16)
    solid |= u64(masks.bitmask_x16(k => squares[k] < inner * inner)) << (down * 16)
  }

  (near, solid)
}

inline fn each_block(blocks: Blocks, visit: fn(masks.Lane64)) {
  var left = blocks
  while left != 0 {
    visit(left.trailing_zeros())
    left &= left - 1
  }
}

// Each lane's column in its tile, for each column of blocks, and the same for rows.
const lane_columns: List<F32> = List.filled_by(16 * lanes, i => F32(i / lanes * 4 + i % 4))
const lane_rows: List<F32> = List.filled_by(16 * lanes, i => F32(i / 4))

// Returns how many of the dabs it stamped. It stops at one that needs the coverage to be allocated,
// since a call here would push the vectors out of their registers.
simd fn Patch.stamp_in_place(
  edit self,
  left: Extent,
  top: Extent,
  dabs: [Dab],
  enough: Share,
) -> Size {
  depths = paper.block_depths(left, top)
  rows = lane_rows[top % side / band_height * 4 * band_height..][..4 * band_height]
  corner = Corner(left, top)
  var unchecked: Blocks = 0
  for i, dab in dabs {
    area = dab.area
    if area.right <= left or area.left >= left + side { continue }
    if area.bottom <= top or area.top >= top + band_height { continue }
    var blocks = blocks_in(area, left, top) & ~@full, solid: Blocks = 0
    footprint = dab.footprint(corner)
    if dab.outer > 8.0 {
      (near, inside) = classify(dab, footprint, top)
      blocks &= near
      solid = blocks & inside
    }

    if blocks == 0 { continue }
    if @coverage.size != patch_pixels { return i }
    edit coverage = @coverage[..]
    (falloff, contact, flow) = (dab.falloff, dab.contact, dab.flow)
    each_block(solid, block => {
      core: Floats = [falloff.core; lanes]
      cover(edit coverage, block, core, contact, depths, flow)
    })

    fading = blocks & ~solid
    if dab.is_round() and not dab.may_spill {
      each_distance(
        fading,
        rows,
        (column, row) => footprint.round_square_at(column, row),
        (block, distances) => cover(
          edit coverage,
          block,
          strengths_at(falloff, distances),
          contact,
          depths,
          flow,
        ),
      )
    } else {
      may_spill = dab.may_spill
      each_distance(
        fading,
        rows,
        (column, row) => footprint.square_at(column, row),
        (block, distances) => {
          var strengths = strengths_at(falloff, distances)
          if may_spill {
            hint.cold_path()
            trim(edit strengths, dab.area, left + block % 16 * 4, top + block / 16 * 4)
          }

          cover(edit coverage, block, strengths, contact, depths, flow)
        },
      )
    }

    @reached |= blocks
    unchecked |= blocks
    if i % 4 == 3 and dab.outer > 8.0 {
      @full |= full_among(coverage, blocks, enough)
      unchecked &= ~blocks
    }
  }

  if unchecked != 0 { @full |= full_among(@coverage, unchecked, enough) }
  dabs.size
}

inline fn full_among(coverage: [Share], blocks: Blocks, enough: Share) -> Blocks {
  require coverage.size == patch_pixels

  var full: Blocks = 0
  each_block(blocks, block => {
    full |= u64(masks.bitmask_x16(k => coverage[block * lanes + k] < enough) == 0) << block
  })

  full
}

// Visits blocks with each pixel's distance from a dab's center. A square root takes long, so each
// block's is started before the last block is visited.
inline fn each_distance(
  blocks: Blocks,
  rows: [F32],
  square_at: fn(F32, F32) -> F32,
  visit: fn(masks.Lane64, Floats),
) {
  require rows.size == 4 * band_height

  if blocks == 0 { return }
  var left = blocks, block: masks.Lane64 = blocks.trailing_zeros()
  var distances = distances_in(block, rows, square_at)
  while left != 0 {
    left &= left - 1
    next = left.trailing_zeros() % (patch_pixels / lanes)  // After the last block, any will do.
    upcoming = distances_in(next, rows, square_at)
    visit(block, distances)
    (block, distances) = (next, upcoming)
  }
}

inline fn distances_in(block: masks.Lane64, rows: [F32], square_at: fn(F32, F32) -> F32) -> Floats {
  (x, y) = (block % 16 * lanes, block / 16 * lanes)
  var distances: Floats = [0.0; lanes]
  for k in 0..lanes {
    distances[k] = square_at(lane_columns[x + k], rows[y + k]).sqrt()
  }

  distances
}

inline fn strengths_at(falloff: dab.Falloff, distances: Floats) -> Floats {
  var strengths: Floats = [0.0; lanes]
  for k in 0..lanes { strengths[k] = falloff.at(distances[k]) }
  strengths
}

// Clears the lanes of the block at `x` and `y` that are outside an area.
inline fn trim(edit strengths: Floats, area: Rect, x: Int, y: Int) {
  (left, right) = (i32(area.left - x), i32(area.right - x))
  (top, bottom) = (i32(area.top - y), i32(area.bottom - y))
  for k in 0..lanes {
    (column, row) = (i32(k % 4), i32(k / 4))
    is_inside = (column >= left) & (column < right) & (row >= top) & (row < bottom)
    strengths[k] = if is_inside { strengths[k] } else { 0.0 }
  }
}

// Adds paint to a block.
inline fn cover(
  edit coverage: [Share],
  block: masks.Lane64,
  take strengths: Floats,
  contact: paper.Contact,
  depths: [F32],
  flow: F32,
) {
  require coverage.size == patch_pixels, depths.size == patch_pixels

  at = block * lanes
  if contact.has_grain {
    for k in 0..lanes { strengths[k] *= contact.at(depths[at + k]) }
  }

  var shares: [Share; lanes] = [0; lanes]
  for k in 0..lanes { shares[k] = share_of(strengths[k], flow) }
  for k in 0..lanes { shares[k] = approach(coverage[at + k], whole, shares[k]) }
  for k in 0..lanes { coverage[at + k] = shares[k] }
}

// The weights of a strip, which is four blocks side by side, and so four groups of pixels.
type Strip = [u8; 4 * group]

// Whether the strip that starts with a block has any paint.
inline fn Patch.has_strip(self, block: masks.Lane64) -> Bool { (@reached >> block) & 15 != 0 }

inline fn Patch.strip(self, block: masks.Lane64, opacity: u8) -> Strip {
  var weights: Strip = [0; 4 * group]
  if (@full >> block) & 15 == 15 {
    weights = [opacity; 4 * group]
  } else if @has_strip(block) {
    coverage = @coverage[block * lanes..block * lanes + weights.size]
    for k in 0..weights.size { weights[k] = weight(coverage[k], opacity) }
  }

  weights
}

inline fn row_of(strip: Strip, row: Int) -> Weights {
  var spread = pixels.blank, weights: Weights = [0; 2 * group]
  for k in 0..spread.size { spread[k] = strip[k / 16 * 16 + row * 4 + k / 4 % 4] }
  for k in 0..weights.size { weights[k] = spread.load_le16(2 * k) >> 8 }
  weights
}

const no_band: Band = Sparse {}

// Writes a part of the picture into `rows`, with the coat over it. `rows` has the columns of
// `frame`, and starts at the part's top. `depth` is the picture's.
pub simd fn Coat.draw<depth>(self, picture: Image, part: Rect, edit rows: [u8], frame: Rect) {
  (paint, opacity) = (pixels.all_of(@color.rgba()), @opacity)
  (stride, picture_stride) = (frame.width() * channels, picture.width * depth)
  for down in part.top / 4..(part.bottom + 3) / 4 {
    y = down * 4
    band = @bands.get(y / band_height) else no_band
    has_all_rows = part.top <= y and y + 4 <= part.bottom
    for across in part.left / group..(part.right + group - 1) / group {
      x = across * group
      (from, to) =
        (y * picture_stride + x * depth, (y - part.top) * stride + (x - frame.left) * channels)
      for row in 4..8 {
        picture.bytes.prefetch(from + row * picture_stride)
        rows.prefetch(to + row * stride)
      }

      block = down % (band_height / 4) * 16 + across % 4 * 4
      var strip: Strip = [0; 4 * group], has_paint = false
      if band.get(across / 4) is some(patch) and patch.has_strip(block) {
        (strip, has_paint) = (patch.strip(block, opacity), true)
      }

      if has_all_rows and part.left <= x and x + group <= part.right {
        for row in 0..4 {
          var shown = pixels.load<depth>(picture.bytes, from + row * picture_stride)
          if has_paint { shown = mix_pixels(shown, paint, row_of(strip, row)) }
          pixels.store_whole<channels>(edit rows, to + row * stride, shown)
        }
      } else {
        for row in 0..4 {
          if part.top <= y + row < part.bottom {
            under = pixels.load<depth>(picture.bytes, from + row * picture_stride)
            shown = mix_pixels(under, paint, row_of(strip, row))
            pixels.store<channels>(
              edit rows,
              to + row * stride,
              shown,
              part.left - x,
              part.right - x,
            )
          }
        }
      }
    }
  }
}

// Lays the coat's paint in a part's rows into those of the picture, which start at the part's top.
pub simd fn Coat.merge<depth>(self, part: Rect, edit rows: [u8], width: Extent) {
  (paint, opacity) = (pixels.all_of(@color.rgba()), @opacity)
  stride = width * depth
  for down in part.top / 4..(part.bottom + 3) / 4 {
    y = down * 4
    band = @bands.get(y / band_height) else continue
    for k, patch in band.items {
      for across in 0..side / group {
        block = down % (band_height / 4) * 16 + across * 4
        if not patch.has_strip(block) { continue }
        x: Extent = (band.first + k) * side + across * group
        at = (y - part.top) * stride + x * depth
        for row in 4..8 { rows.prefetch(at + row * stride) }
        strip = patch.strip(block, opacity)
        for row in 0..4 {
          if part.top <= y + row < part.bottom {
            mixed =
              mix_pixels(pixels.load<depth>(rows, at + row * stride), paint, row_of(strip, row))
            pixels.store<depth>(edit rows, at + row * stride, mixed, 0, width - x)
          }
        }
      }
    }
  }
}
