// One row of wet paint, and what a smudging dab does to it.

import ./dab { Chord, Chords, Corner, Dab, share_of }
import ./image { Color, Image, channels }
import ./paper
import ./pixels { Pixels, group }
import ./rect { Extent, Rect }
import ./share { Level, Share, approach, to_byte, to_level }
import ./sparse { Sparse }
import ./tiles { side }

// How many levels fill a vector.
const run = 32

// One row of a tile. It has all of its reds, then its greens, and so on, to suit vectors.
pub type Cell<planes> { levels: [Level; side * planes] }

// Where it has no cell, it's the same as the picture.
pub type Row<planes> { cells: Sparse<Box<Cell<planes>>?> }

pub fn Row.new<planes>() -> Row<planes> { Row { cells: Sparse {} } }

pub inline fn Row.prefetch<planes>(self, number: Int) {
  if @cells.get(number) is some(some(cell)) {
    for k in 0..planes * side / run { cell.levels.prefetch(k * run) }
  }
}

// Copies one row of a tile from the picture, to planes that are `stride` apart.
simd fn load<planes>(picture: Image, x: Extent, y: Extent, edit levels: [Level], stride: Size) {
  groups = picture.tile_row<planes>(x, y)
  for plane in 0..planes {
    edit out = levels[plane * stride..plane * stride + side]
    for part in 0..4 {
      var bytes = [u8(0); group]
      for k in 0..group { bytes[k] = groups[part][k * channels + plane] }
      for k in 0..group { out[part * group + k] = to_level(bytes[k]) }
    }
  }
}

// Gives row `y` the cells first..end. Row `next` is likely to lack the same ones.
inline fn Row.make_cells<planes>(
  edit self,
  picture: Image,
  y: Extent,
  first: Size,
  end: Size,
  next: Int,
) {
  @cells.include(first, end, none)
  for i, edit slot in @cells.range(first, end) {
    if slot is none {
      picture.prefetch_tile_row<planes>((first + i) * side, next)
      var cell = Box.of(Cell<planes> { levels: [0; side * planes] })
      load<planes>(picture, (first + i) * side, y, edit cell.levels[..], side)
      slot = cell
    }
  }
}

// A dab, and how far it drags the paint.
pub type Smear {
  dab: Dab,
  chords: Chords,
  color: Color,
  across: i32,
  pub readonly down: i32,
  // The part of the dab's area that paint is dragged onto. None comes from outside the canvas.
  dragged: Rect,
}

pub fn Smear.new(dab: Dab, color: Color, across: Int, down: Int, canvas: Rect) -> Smear {
  dragged = if across == 0 and down == 0 {
    Rect.empty()
  } else {
    dab.area.clip(across, down, canvas.right + across, canvas.bottom + down)
  }

  Smear { dab, chords: dab.chords(), color, across: i32(across), down: i32(down), dragged }
}

// Smears row `y` with paint from `source`, the row that's `down` above it. If `down` is 0, the
// paint comes from the row itself. `upcoming` will be the next source, and `carried` is scratch
// space.
pub simd fn Smear.apply<planes>(
  self,
  picture: Image,
  y: Extent,
  edit row: Row<planes>,
  source: Row<planes>,
  upcoming: Row<planes>,
  edit carried: List<Level>,
) {
  chord = @chords.at(y)
  if chord.left >= chord.right { return }
  (first, end) = (chord.left / side, chord.right.ceil_div(side))
  row.make_cells(picture, y, first, end, y - @down)

  // What lands on these cells comes from one more than that.
  size = (end - first + 1) * side * planes
  if carried.size < size { carried.grow_to((@dab.area.width() + 3 * side) * planes, 0) }
  if @drags_onto(y) {
    if @down == 0 {
      @pick_up(picture, row, chord, edit carried[..size])
    } else {
      @pick_up(picture, source, chord, edit carried[..size])
    }
  }

  @put_down(edit row.cells.range(first, end), chord, carried[..size], upcoming)
}

inline fn Smear.drags_onto(self, y: Extent) -> Bool { @dragged.top <= y < @dragged.bottom }

// Fills `carried` with the cells of `source` that land on a chord. Each plane is in one piece
// there, so that it can be read from any column.
inline fn Smear.pick_up<planes>(
  self,
  picture: Image,
  source: Row<planes>,
  chord: Chord,
  edit carried: [Level],
) {
  stride = carried.size / planes
  start = chord.left / side + (-Int(@across)).floor_div(side)
  (left, right) = (max(chord.left - @across, 0), min(chord.right - @across, picture.width))
  for number in left / side..right.ceil_div(side) {
    at = (number - start) * side
    if source.cell(number) is some(cell) {
      for plane in 0..planes {
        edit out = carried[plane * stride + at..plane * stride + at + side]
        var levels: [Level; side] = [0; side]
        for k in 0..side { levels[k] = cell.levels[plane * side + k] }
        for k in 0..side { out[k] = levels[k] }
      }
    } else {
      load<planes>(picture, number * side, chord.y - @down, edit carried[at..], stride)
    }
  }
}

const tile_columns: List<F32> = List.filled_by(side, i => F32(i))

// Smears a chord's cells with what was picked up for it. Beyond the chord, `carried` may have
// anything, since the dab has no strength there.
simd fn Smear.put_down<planes>(
  self,
  edit cells: [Box<Cell<planes>>?],
  chord: Chord,
  carried: [Level],
  upcoming: Row<planes>,
) {
  require carried.size == (cells.size + 1) * side * planes

  (falloff, contact, flow, smudge) = (@dab.falloff, @dab.contact, @dab.flow, @dab.smudge)
  (is_round, is_dragging, is_loaded) = (@dab.is_round(), @drags_onto(chord.y), flow > 0.0)
  (first, stride) = (chord.left / side, (cells.size + 1) * side)
  (behind, skipped) = ((-Int(@across)).floor_div(side), (-Int(@across)).floor_mod(side))
  rgba = @color.rgba()
  depths = paper.row_depths(chord.y)
  row = F32(chord.y % side)
  for i, edit slot in cells {
    edit cell = slot else panic("apply has made the cells")
    upcoming.prefetch(first + i + behind)
    footprint = @dab.footprint(Corner((first + i) * side, chord.y))
    for half in 0..side / run {
      (column, x) = (half * run, (first + i) * side + half * run)
      if x + run <= chord.left or x >= chord.right { continue }

      var strengths = [falloff.core; run]
      if x < chord.solid_left or x + run > chord.solid_right {
        if is_round {
          for k in 0..run {
            strengths[k] = footprint.round_square_at(tile_columns[column + k], row)
          }
        } else {
          for k in 0..run {
            strengths[k] = footprint.square_at(tile_columns[column + k], row)
          }
        }

        for k in 0..run { strengths[k] = falloff.at(strengths[k].sqrt()) }
      }

      if contact.has_grain {
        at = x / run % (paper.period / run) * run
        for k in 0..run { strengths[k] *= contact.at(depths[at + k]) }
      }

      if @dab.may_spill { trim(edit strengths, x, @dab.area) }

      var levels: [[Level; run]; planes] = [[0; run]; planes]
      for plane in 0..planes {
        for k in 0..run { levels[plane][k] = cell.levels[plane * side + column + k] }
      }

      if is_dragging {
        var pulls = copy strengths
        if x < @dragged.left or x + run > @dragged.right { trim(edit pulls, x, @dragged) }
        pulled = shares(pulls, smudge)
        for plane in 0..planes {
          at = plane * stride + i * side + skipped + column
          for k in 0..run {
            levels[plane][k] = approach(levels[plane][k], carried[at + k], pulled[k])
          }
        }
      }

      if is_loaded {
        added = shares(strengths, flow)
        for plane in 0..planes {
          paint = to_level(rgba[plane])
          for k in 0..run {
            levels[plane][k] = approach(levels[plane][k], paint, added[k])
          }
        }
      }

      for plane in 0..planes {
        for k in 0..run { cell.levels[plane * side + column + k] = levels[plane][k] }
      }
    }
  }
}

inline fn shares(strengths: [F32; run], amount: F32) -> [Share; run] {
  var shares: [Share; run] = [0; run]
  for k in 0..run { shares[k] = share_of(strengths[k], amount) }
  shares
}

// Clears the strengths, of the pixels from `x` on, that are outside an area's columns.
inline fn trim(edit strengths: [F32; run], x: Int, area: Rect) {
  (left, right) = (i32(area.left - x), i32(area.right - x))
  for k in 0..run {
    strengths[k] = if (i32(k) >= left) & (i32(k) < right) { strengths[k] } else { 0.0 }
  }
}

pub inline fn Row.cell<planes>(self, number: Int) -> read Cell<planes>? {
  if @cells.get(number) is some(some(cell)) { cell.value } else { none }
}

pub spec fn Cell.byte<planes>(self, column: Int, channel: Int) -> u8 {
  if 0 <= column < side and 0 <= channel < planes {
    to_byte(@levels[channel * side + column])
  } else {
    255
  }
}

// Rounds a cell's levels to its four groups of pixels.
pub inline fn Cell.groups<planes>(self) -> [Pixels; side / group] {
  claim every part in 0..result.size {
    every k in 0..group * channels {
      result[part][k] == @byte(part * group + k / channels, k % channels)
    }
  }

  var groups = [pixels.blank; side / group]
  for half in 0..side / run {
    at = half * run
    var pairs = [u16(0); 2 * run]
    for k in 0..run {
      (red, green) = (to_byte(@levels[at + k]), to_byte(@levels[side + at + k]))
      pairs[k] = u16(red) | (u16(green) << 8)
    }

    for k in 0..run {
      alpha = if planes == channels { to_byte(@levels[3 * side + at + k]) } else { 255 }
      pairs[run + k] = u16(to_byte(@levels[2 * side + at + k])) | (u16(alpha) << 8)
    }

    for part in 0..2 {
      var woven = [u16(0); run]
      for k in 0..run { woven[k] = pairs[k % 2 * run + part * group + k / 2] }
      for k in 0..run { groups[2 * half + part].store_le16(2 * k, woven[k]) }
    }
  }

  groups
}
