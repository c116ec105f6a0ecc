// One row of wet paint, and what a smudging dab does to it.

import hint
import ./dab { Chord, Chords, Corner, Dab, share_of }
import ./image { Color, Image, channels }
import ./paper
import ./pixels { Pixels, group }
import ./rect { Extent, Rect }
import ./share { Level, Share, approach, to_byte, to_level }
import ./sparse { Sparse }
import ./tiles { side }

// How many levels fill a vector.
const run = 32

// One row of a tile. It has all of its reds, then its greens, and so on, to suit vectors.
pub type Cell<planes> { levels: [Level; side * planes] }

// Where it has no cell, it's the same as the picture.
pub type Row<planes> { cells: Sparse<Box<Cell<planes>>?> }

pub fn Row.new<planes>() -> Row<planes> { Row { cells: Sparse {} } }

pub inline fn Row.prefetch<planes>(self, number: Int) {
  if @cells.get(number) is some(some(cell)) {
    for k in 0..planes * side / run { cell.levels.prefetch(k * run) }
  }
}

// Copies one row of a tile from the picture, to planes that are `stride` apart.
simd fn load<planes>(picture: Image, x: Extent, y: Extent, edit levels: [Level], stride: Size) {
  groups = picture.tile_row<planes>(x, y)
  for plane in 0..planes {
    edit out = levels[plane * stride..plane * stride + side]
    for part in 0..4 {
      var bytes = [u8(0); group]
      for k in 0..group { bytes[k] = groups[part][k * channels + plane] }
      for k in 0..group { out[part * group + k] = to_level(bytes[k]) }
    }
  }
}

// A dab, and how far it drags the paint.
pub type Smear {
  dab: Dab,
  chords: Chords,
  color: Color,
  across: i32,
  pub readonly down: i32,
  // The part of the dab's area that paint is dragged onto. None comes from outside the canvas.
  dragged: Rect,
}

pub fn Smear.new(dab: Dab, color: Color, across: Int, down: Int, canvas: Rect) -> Smear {
  dragged = if across == 0 and down == 0 {
    Rect.empty()
  } else {
    dab.area.clip(across, down, canvas.right + across, canvas.bottom + down)
  }

  Smear { dab, chords: dab.chords(), color, across: i32(across), down: i32(down), dragged }
}

pub inline fn Smear.chord(self, y: Extent) -> Chord { @chords.at(y) }

inline fn Smear.drags_onto(self, y: Extent) -> Bool { @dragged.top <= y < @dragged.bottom }

// Returns the first cell that a chord is in, and how many it's in.
inline fn cells_of(chord: Chord) -> (Size, Size) {
  first = chord.left / side
  (first, if chord.left < chord.right { (chord.right + side - 1) / side - first } else { 0 })
}

// Fills `carried` with the cells of `source` that land on a chord's cells, which is one more than
// those. Each plane is in one piece there, so that it can be read from any column.
pub simd fn Smear.pick_up<planes>(
  self,
  picture: Image,
  source: Row<planes>,
  chord: Chord,
  edit carried: List<Level>,
) {
  (first, count) = cells_of(chord)
  stride = (count + 1) * side
  if carried.size < stride * planes { carried.grow_to((@dab.area.width() + 3 * side) * planes, 0) }

  if count == 0 or not @drags_onto(chord.y) { return }
  start = first + (-Int(@across)).floor_div(side)
  for i in 0..count + 1 {
    if source.cells.get(start + i) is some(some(cell)) {
      for plane in 0..planes {
        edit out = carried[plane * stride + i * side..][..side]
        var levels: [Level; side] = [0; side]
        for k in 0..side { levels[k] = cell.levels[plane * side + k] }
        for k in 0..side { out[k] = levels[k] }
      }
    } else if 0 <= (start + i) * side < picture.width {
      load<planes>(picture, (start + i) * side, chord.y - @down, edit carried[i * side..], stride)
    }
  }
}

// Smears a chord of a row with what was picked up for it. `upcoming` will be picked up from next.
pub fn Smear.put_down<planes>(
  self,
  picture: Image,
  edit row: Row<planes>,
  chord: Chord,
  carried: [Level],
  upcoming: Row<planes>,
) {
  (first, count) = cells_of(chord)
  if count == 0 { return }
  row.cells.include(first, first + count, none)
  edit cells = row.cells.range(first, first + count)
  for i, edit slot in cells {
    if slot is none {
      picture.prefetch_tile_row<planes>((first + i) * side, chord.y - @down)
      var cell = Box.of(Cell<planes> { levels: [0; side * planes] })
      load<planes>(picture, (first + i) * side, chord.y, edit cell.levels[..], side)
      slot = cell
    }
  }

  @smear_cells(edit cells, chord, carried, upcoming)
}

const tile_columns: List<F32> = List.filled_by(side, i => F32(i))

simd fn Smear.smear_cells<planes>(
  self,
  edit cells: [Box<Cell<planes>>?],
  chord: Chord,
  carried: [Level],
  upcoming: Row<planes>,
) {
  (falloff, contact, flow, smudge) = (@dab.falloff, @dab.contact, @dab.flow, @dab.smudge)
  (is_round, is_dragging, is_loaded) = (@dab.is_round(), @drags_onto(chord.y), flow > 0.0)
  (first, stride) = (chord.left / side, (cells.size + 1) * side)
  (behind, skipped) = ((-Int(@across)).floor_div(side), (-Int(@across)).floor_mod(side))
  rgba = @color.rgba()
  brought = carried[..planes * stride]
  depths = paper.row_depths(chord.y)
  row = F32(chord.y % side)
  for i, edit slot in cells {
    edit cell = slot else panic("put_down has made the cells")
    upcoming.prefetch(first + i + behind)
    footprint = @dab.footprint(Corner((first + i) * side, chord.y))
    for half in 0..side / run {
      (column, x) = (half * run, (first + i) * side + half * run)
      if x + run <= chord.left or x >= chord.right { continue }

      var strengths = [falloff.core; run]
      if x < chord.solid_left or x + run > chord.solid_right {
        if is_round {
          for k in 0..run {
            strengths[k] = footprint.round_square_at(tile_columns[column + k], row)
          }
        } else {
          for k in 0..run {
            strengths[k] = footprint.square_at(tile_columns[column + k], row)
          }
        }

        for k in 0..run { strengths[k] = falloff.at(strengths[k].sqrt()) }
      }

      if contact.has_grain {
        at = x / run % (paper.period / run) * run
        for k in 0..run { strengths[k] *= contact.at(depths[at + k]) }
      }

      if @dab.may_spill {
        hint.cold_path()
        trim(edit strengths, x, @dab.area)
      }

      var levels: [[Level; run]; planes] = [[0; run]; planes]
      for plane in 0..planes {
        for k in 0..run { levels[plane][k] = cell.levels[plane * side + column + k] }
      }

      if is_dragging {
        var pulls = copy strengths
        if x < @dragged.left or x + run > @dragged.right { trim(edit pulls, x, @dragged) }
        pulled = shares(pulls, smudge)
        for plane in 0..planes {
          at = plane * stride + i * side + skipped + column
          for k in 0..run {
            levels[plane][k] = approach(levels[plane][k], brought[at + k], pulled[k])
          }
        }
      }

      if is_loaded {
        added = shares(strengths, flow)
        for plane in 0..planes {
          paint = to_level(rgba[plane])
          for k in 0..run {
            levels[plane][k] = approach(levels[plane][k], paint, added[k])
          }
        }
      }

      for plane in 0..planes {
        for k in 0..run { cell.levels[plane * side + column + k] = levels[plane][k] }
      }
    }
  }
}

inline fn shares(strengths: [F32; run], amount: F32) -> [Share; run] {
  var shares: [Share; run] = [0; run]
  for k in 0..run { shares[k] = share_of(strengths[k], amount) }
  shares
}

// Clears the strengths, of the pixels from `x` on, that are outside an area's columns.
inline fn trim(edit strengths: [F32; run], x: Int, area: Rect) {
  (left, right) = (i32(area.left - x), i32(area.right - x))
  for k in 0..run {
    strengths[k] = if (i32(k) >= left) & (i32(k) < right) { strengths[k] } else { 0.0 }
  }
}

pub inline fn Row.cell<planes>(self, number: Int) -> read Cell<planes>? {
  if @cells.get(number) is some(some(cell)) { cell.value } else { none }
}

// Rounds a cell's levels to its four groups of pixels.
pub inline fn Cell.groups<planes>(self) -> [Pixels; side / group] {
  var groups = [pixels.blank; side / group]
  for half in 0..side / run {
    at = half * run
    var pairs = [u16(0); 2 * run]
    for k in 0..run {
      (red, green) = (to_byte(@levels[at + k]), to_byte(@levels[side + at + k]))
      pairs[k] = u16(red) | (u16(green) << 8)
    }

    for k in 0..run {
      alpha = if planes == channels { to_byte(@levels[3 * side + at + k]) } else { 255 }
      pairs[run + k] = u16(to_byte(@levels[2 * side + at + k])) | (u16(alpha) << 8)
    }

    for part in 0..2 {
      var woven = [u16(0); run]
      for k in 0..run { woven[k] = pairs[k % 2 * run + part * group + k / 2] }
      for k in 0..run { groups[2 * half + part].store_le16(2 * k, woven[k]) }
    }
  }

  groups
}
