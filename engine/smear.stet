// One row of wet paint, and what a smudging dab does to it.

part proofs/smear

import ./dab { Chord, Chords, Corner, Dab, Footprint, share_of }
import ./image { AnyRow, Image, channels }
import ./ink { Ink }
import ./paper { Contact }
import ./pixels { Pixels, group }
import ./rect { Extent, Rect, UnsignedRect, max_distance }
import ./share { Level, Share, approach, atop, to_byte, to_level }
import ./sparse { Sparse }
import ./tiles { TileNumber, side }

// How many levels fill a vector.
const run = 32

// Where a run starts in its tile.
type RunStart = Int where it == 0 or it == run

// One row of a tile. It has all of its reds, then its greens, and so on, to suit vectors.
pub type Cell<planes> { levels: [Level; side * planes] }

type Slot<planes> = Box<Cell<planes>>?

// Where it has no cell, it's the same as the picture.
pub type Row<planes> { cells: Sparse<Slot<planes>> }

pub fn Row.new<planes>() -> Row<planes> { Row { cells: Sparse {} } }

pub spec fn Row.level<planes>(self, picture: Image, x: Int, y: Int, plane: Int) -> Level {
  if @cell(x / side) is some(cell) and 0 <= x and 0 <= plane < planes {
    cell.levels[plane * side + x % side]
  } else {
    to_level(picture.byte(x, y, plane))
  }
}

// Whether two versions of row `y` are the same outside an area.
pub spec fn Row.differs_only_in<planes>(
  self,
  other: Row<planes>,
  picture: Image,
  y: Int,
  area: UnsignedRect,
) -> Bool {
  every x in 0..picture.width {
    every plane in 0..planes {
      area.has(x, y) or @level(picture, x, y, plane) == other.level(picture, x, y, plane)
    }
  }
}

pub inline fn Row.prefetch<planes>(self, number: Int) {
  if @cells.get(number) is some(some(cell)) {
    for k in 0..planes * side / run { cell.levels.prefetch(k * run) }
  }
}

// Copies one row of a tile from the picture, to planes that are `stride` apart.
simd fn load<planes>(picture: Image, x: Extent, y: Extent, edit levels: [Level], stride: Size) {
  proved require (planes - 1) * stride + side <= levels.size

  spec is_a_cell = planes >= picture.depth and y < picture.height and stride == side
  claim if is_a_cell { is_copied(levels, planes, picture, x, y) }

  groups = picture.tile_row<planes>(x, y)
  for plane in 0..planes {
    invariant if is_a_cell { is_copied(levels, plane, picture, x, y) }

    load_plane(groups, plane, edit levels[plane * stride..plane * stride + side])
  }
}

inline fn load_plane(groups: [Pixels; 4], plane: Int, edit out: [Level]) {
  require 0 <= plane < channels, out.size == side

  claim every k in 0..side {
    out[k] == to_level(groups[k / group][k % group * channels + plane])
  }

  for part in 0..4 {
    var bytes = [u8(0); group]
    for k in 0..group { bytes[k] = groups[part][k * channels + plane] }
    for k in 0..group { out[part * group + k] = to_level(bytes[k]) }
  }
}

// Gives row `y` the cells first..end. Row `next` is likely to lack the same ones.
inline fn Row.make_cells<planes>(
  edit self,
  picture: Image,
  y: Extent,
  first: Size,
  end: Size,
  next: AnyRow,
) {
  proved require planes >= picture.depth, y < picture.height, first < end <= max_distance / side

  claim @cells.first <= first and end <= @cells.end()
  claim every number in first..end { @cells.item(number, none) is not none }
  claim @differs_only_in(old self, picture, y, Rect.empty())

  @cells.include(first, end, none)
  fill_slots(edit @cells.range(first, end), picture, y, first, next)
}

inline fn fill_slots<planes>(
  edit slots: [Slot<planes>],
  picture: Image,
  y: Extent,
  first: Size,
  next: AnyRow,
) {
  proved require planes >= picture.depth,
    y < picture.height,
    first + slots.size <= max_distance / side

  claim every i in 0..slots.size { is_filled(slots[i], (old slots)[i], picture, first + i, y) }

  for i, edit slot in slots {
    if slot is none {
      picture.prefetch_tile_row<planes>((first + i) * side, next)
      var cell = Box.of(Cell<planes> { levels: [0; side * planes] })
      load<planes>(picture, (first + i) * side, y, edit cell.levels[..], side)
      slot = cell
    }
  }
}

// A dab, and how far it drags the paint.
pub type Smear {
  pub readonly dab: Dab,
  chords: Chords,
  rgba: [u8; channels],
  lays_paint: Bool,
  is_alpha_locked: Bool,
  across: i32,
  pub readonly down: i32,
  // The part of the dab's area that paint is dragged onto. None comes from outside the canvas.
  dragged: UnsignedRect,
}
  claim @chords.area == @dab.area
  claim @dragged.top == @dragged.bottom
    or @down <= @dragged.top and @dragged.bottom <= max_distance + @down

// Whether it can be applied to a picture, with `planes` channels for each pixel.
pub spec fn Smear.suits(self, picture: Image, planes: Int) -> Bool {
  planes >= picture.depth
    and @dab.keeps_to_its_area(picture.bounds())
    and not @dab.area.is_empty()
    and @dab.area.is_inside(picture.bounds())
}

pub fn Smear.new(dab: Dab, ink: Ink, across: i32, down: i32, canvas: UnsignedRect) -> Smear {
  claim identical(result.dab, dab)

  dragged = if across == 0 and down == 0 {
    Rect.empty()
  } else {
    dab.area.clip(across, down, canvas.right + Int(across), canvas.bottom + Int(down))
  }

  // Under the lock, an eraser takes nothing away, so all that it does is drag.
  is_alpha_locked = ink.protection.is_alpha_locked
  is_locked_eraser = is_alpha_locked and ink.color is none
  lays_paint = dab.flow > 0.0 and not is_locked_eraser
  Smear {
    dab,
    chords: dab.chords(),
    rgba: ink.rgba(),
    lays_paint,
    is_alpha_locked,
    across,
    down,
    dragged,
  }
}

// Returns a copy of a row with only the cells that it could pick up paint from.
pub fn Smear.source_in<planes>(self, row: Row<planes>) -> Row<planes> {
  (left, right) = (@dab.area.left - @across, @dab.area.right - @across)
  Row { cells: row.cells.excerpt(left.floor_div(side), right.ceil_div(side)) }
}

// Smears row `y` with paint from `source`, the row that's `down` above it. If `down` is 0, the
// paint comes from the row itself. `upcoming` will be the next source, and `carried` is scratch
// space.
pub simd fn Smear.apply<planes>(
  self,
  picture: Image,
  y: Extent,
  edit row: Row<planes>,
  source: Row<planes>,
  upcoming: Row<planes>,
  edit carried: List<Level>,
) {
  proved require @suits(picture, planes), @dab.area.top <= y < @dab.area.bottom

  claim row.differs_only_in(old row, picture, y, @dab.area)

  chord = @chords.at(y)
  if chord.left >= chord.right { return }
  (first, end) = (chord.left / side, chord.right.ceil_div(side))
  row.make_cells(picture, y, first, end, y - @down)

  // What lands on these cells comes from one more than that.
  size = (end - first + 1) * side * planes
  if carried.size < size { carried.grow_to((@dab.area.width() + 3 * side) * planes, 0) }
  if @drags_onto(y) {
    if @down == 0 {
      @pick_up(picture, row, chord, edit carried[..size])
    } else {
      @pick_up(picture, source, chord, edit carried[..size])
    }
  }

  // Between opaque pixels, the lock's formula gives just what's laid.
  edit cells = row.cells.range(first, end)
  if planes == channels and @is_alpha_locked {
    @put_down<planes, 3>(edit cells, chord, carried[..size], upcoming, proof_only(picture.bounds()))
  } else {
    @put_down<planes, planes>(
      edit cells,
      chord,
      carried[..size],
      upcoming,
      proof_only(picture.bounds()),
    )
  }
}

inline fn Smear.drags_onto(self, y: Extent) -> Bool { @dragged.top <= y < @dragged.bottom }

// Fills `carried` with the cells of `source` that land on a chord. Each plane is in one piece
// there, so that it can be read from any column.
inline fn Smear.pick_up<planes>(
  self,
  picture: Image,
  source: Row<planes>,
  chord: Chord,
  edit carried: [Level],
) {
  proved require @drags_onto(chord.y), chord.left < chord.right
  proved require carried.size
    == (chord.right.ceil_div(side) - chord.left / side + 1) * side * planes

  stride = carried.size / planes
  start = chord.left / side + (-Int(@across)).floor_div(side)
  (left, right) = (max(chord.left - @across, 0), min(chord.right - @across, picture.width))
  for number in left / side..right.ceil_div(side) {
    at = (number - start) * side
    if source.cell(number) is some(cell) {
      for plane in 0..planes {
        edit out = carried[plane * stride + at..plane * stride + at + side]
        var levels: [Level; side] = [0; side]
        for k in 0..side { levels[k] = cell.levels[plane * side + k] }
        for k in 0..side { out[k] = levels[k] }
      }
    } else {
      load<planes>(picture, number * side, chord.y - @down, edit carried[at..], stride)
    }
  }
}

const tile_columns: List<F32> = List.filled_by(side, i => F32(i))

// Smears a chord's cells with what was picked up for it. Beyond the chord, `carried` may have
// anything, since the dab has no strength there. Only the first `unlocked` planes may change, which
// is known as it's built so that other smudges don't pay for the lock.
simd fn Smear.put_down<planes, unlocked>(
  self,
  edit cells: [Slot<planes>],
  chord: Chord,
  carried: [Level],
  upcoming: Row<planes>,
  canvas: ProofOnly<UnsignedRect>,
) {
  require carried.size == (cells.size + 1) * side * planes
  proved require @dab.keeps_to_its_area(canvas),
    @dab.area.top <= chord.y < @dab.area.bottom,
    chord.is_in(@dab.area)
  proved require chord.left / side + cells.size <= max_distance / side,
    every slot in cells { slot is not none }

  claim every i in 0..cells.size {
    is_kept(cells[i], (old cells)[i], canvas, @dab.area, chord.left / side + i, chord.y)
  }

  (first, stride) = (chord.left / side, (cells.size + 1) * side)
  (behind, skipped) = ((-Int(@across)).floor_div(side), (-Int(@across)).floor_mod(side))
  depths = paper.row_depths(chord.y)
  for i, edit slot in cells {
    edit cell = slot else panic("apply has made the cells")
    upcoming.prefetch(first + i + behind)
    @smear_cell<planes, unlocked>(
      edit cell.value,
      first + i,
      chord,
      carried,
      i * side + skipped,
      stride,
      depths,
      canvas,
    )
  }
}

// Smears one cell. What lands on it starts at `from` in each plane of `carried`.
inline fn Smear.smear_cell<planes, unlocked>(
  self,
  edit cell: Cell<planes>,
  number: TileNumber,
  chord: Chord,
  carried: [Level],
  from: Size,
  stride: Size,
  depths: [F32],
  canvas: ProofOnly<UnsignedRect>,
) {
  proved require @dab.keeps_to_its_area(canvas),
    @dab.area.top <= chord.y < @dab.area.bottom,
    chord.is_in(@dab.area)
  proved require from + side <= stride, carried.size == stride * planes, are_depths(depths)

  claim cell.keeps(old cell, canvas, @dab.area, number, chord.y)

  footprint = @dab.footprint(Corner(number * side, chord.y))
  for half in 0..side / run {
    (column, x) = (half * run, number * side + half * run)
    if x + run <= chord.left or x >= chord.right { continue }
    strengths = @strengths(footprint, chord, x, column, depths, canvas)
    if unlocked < planes {
      @smear_locked_run(edit cell, column, x, chord.y, strengths, carried, from + column, stride)
    } else {
      @smear_run(edit cell, column, x, chord.y, strengths, carried, from + column, stride)
    }
  }
}

// Returns the dab's strength at each pixel of the run from `x` on, which is `column` in its tile.
inline fn Smear.strengths(
  self,
  footprint: Footprint,
  chord: Chord,
  x: Extent,
  column: RunStart,
  depths: [F32],
  canvas: ProofOnly<UnsignedRect>,
) -> [F32; run] {
  proved require @dab.keeps_to_its_area(canvas),
    @dab.area.top <= chord.y < @dab.area.bottom,
    chord.is_in(@dab.area)
  proved require x < max_distance, x % side == column, are_depths(depths)
  proved require identical(footprint, @dab.footprint(Corner(x - column, chord.y)))

  claim every k in 0..run {
    if canvas.has(x + k, chord.y) and not @dab.area.has(x + k, chord.y) { is_faint(result[k]) }
  }

  (falloff, contact, row) = (@dab.falloff, @dab.contact, F32(chord.y % side))
  var strengths = [falloff.core; run]
  if x < chord.solid_left or x + run > chord.solid_right {
    if @dab.is_round() {
      for k in 0..run {
        strengths[k] = footprint.round_square_at(tile_columns[column + k], row)
      }
    } else {
      for k in 0..run {
        strengths[k] = footprint.square_at(tile_columns[column + k], row)
      }
    }

    for k in 0..run { strengths[k] = falloff.at(strengths[k].sqrt()) }
    prove every k in 0..run {
      @dab.may_spill or identical(strengths[k], @dab.strength_at(x + k, chord.y))
    } by {
      finds_a_strength(@dab, x, column, chord.y, k)
    }
  }

  prove every k in 0..run {
    if not @dab.may_spill and canvas.has(x + k, chord.y) and not @dab.area.has(x + k, chord.y) {
      @dab.misses(x + k, chord.y) and strengths[k].abs() <= 1e-10
    }
  }

  if contact.has_grain {
    meet_the_paper(edit strengths, contact, depths, x / run % (paper.period / run) * run)
  }

  if @dab.may_spill { trim(edit strengths, x, @dab.area) }
  strengths
}

inline fn meet_the_paper(edit strengths: [F32; run], contact: Contact, depths: [F32], at: Size) {
  require at + run <= depths.size
  proved require are_depths(depths)

  claim every k in 0..run {
    if (old strengths)[k].abs() <= 1e-10 { is_faint(strengths[k]) }
  } by {
    stays_faint((old strengths)[k], contact.at(depths[at + k]))
  }

  for k in 0..run { strengths[k] *= contact.at(depths[at + k]) }
}

inline fn Smear.smear_run<planes>(
  self,
  edit cell: Cell<planes>,
  column: RunStart,
  x: Extent,
  y: Extent,
  strengths: [F32; run],
  carried: [Level],
  from: Size,
  stride: Size,
) {
  proved require from + run <= stride, carried.size == stride * planes

  claim cell.keeps_faint(old cell, column, strengths)

  var levels: [[Level; run]; planes] = [[0; run]; planes]
  for plane in 0..planes {
    for k in 0..run { levels[plane][k] = cell.levels[plane * side + column + k] }
  }

  if @drags_onto(y) {
    pulled = @pulls(strengths, x)
    for plane in 0..planes {
      invariant keeps_faint_lanes(levels, cell, column, strengths)

      proof mul_monotonic(plane, planes - 1, stride)
      at = plane * stride + from
      for k in 0..run {
        levels[plane][k] = approach(levels[plane][k], carried[at + k], pulled[k])
      }
    }
  }

  if @lays_paint {
    (added, rgba) = (shares(strengths, @dab.flow), @rgba)
    for plane in 0..planes {
      invariant keeps_faint_lanes(levels, cell, column, strengths)

      paint = to_level(rgba[plane])
      for k in 0..run {
        levels[plane][k] = approach(levels[plane][k], paint, added[k])
      }
    }
  }

  prove keeps_faint_lanes(levels, cell, column, strengths)
  for plane in 0..planes {
    for k in 0..run { cell.levels[plane * side + column + k] = levels[plane][k] }
  }
}

// Does the same to a run's colors alone. Its alphas stay the picture's, so they're whole bytes.
inline fn Smear.smear_locked_run<planes>(
  self,
  edit cell: Cell<planes>,
  column: RunStart,
  x: Extent,
  y: Extent,
  strengths: [F32; run],
  carried: [Level],
  from: Size,
  stride: Size,
) {
  proved require planes == channels, from + run <= stride, carried.size == stride * planes

  claim cell.keeps_faint(old cell, column, strengths)

  var alphas = [u8(0); run], laid_alphas = [u8(0); run], laid: [Level; run] = [0; run]
  for k in 0..run { alphas[k] = to_byte(cell.levels[3 * side + column + k]) }
  if @drags_onto(y) {
    pulled = @pulls(strengths, x)
    for k in 0..run { laid_alphas[k] = to_byte(carried[3 * stride + from + k]) }
    for plane in 0..3 {
      for k in 0..run { laid[k] = carried[plane * stride + from + k] }
      cell.lay_atop(plane * side + column, laid, laid_alphas, alphas, pulled)
    }
  }

  if @lays_paint {
    added = shares(strengths, @dab.flow)
    for plane in 0..3 {
      cell.lay_atop(plane * side + column, [to_level(@rgba[plane]); run], [255; run], alphas, added)
    }
  }
}

// Lays something on the run of locked levels from `at` on, by a share for each.
inline fn Cell.lay_atop<planes>(
  edit self,
  at: Size,
  laid: [Level; run],
  laid_alphas: [u8; run],
  alphas: [u8; run],
  amounts: [Share; run],
) {
  proved require at + run <= side * planes

  claim every i in 0..side * planes {
    @levels[i] == (old @levels)[i] or at <= i < at + run and amounts[i - at] != 0
  }

  var levels: [Level; run] = [0; run]
  for k in 0..run { levels[k] = @levels[at + k] }
  for k in 0..run {
    levels[k] = approach(levels[k], atop(laid[k], laid_alphas[k], levels[k], alphas[k]), amounts[k])
  }

  for k in 0..run { @levels[at + k] = levels[k] }
}

// Returns the share of each pixel of the run from `x` on that's replaced by what's dragged.
inline fn Smear.pulls(self, take strengths: [F32; run], x: Extent) -> [Share; run] {
  claim every k in 0..run {
    if is_faint((old strengths)[k]) { result[k] == 0 }
  }

  if x < @dragged.left or x + run > @dragged.right { trim(edit strengths, x, @dragged) }
  shares(strengths, @dab.smudge)
}

inline fn shares(strengths: [F32; run], amount: F32) -> [Share; run] {
  proved require 0.0 <= amount <= 4e4

  claim every k in 0..run {
    if is_faint(strengths[k]) { result[k] == 0 }
  }

  var shares: [Share; run] = [0; run]
  for k in 0..run { shares[k] = share_of(strengths[k], amount) }
  shares
}

// Clears the strengths, of the pixels from `x` on, that are outside an area's columns.
inline fn trim(edit strengths: [F32; run], x: Extent, area: UnsignedRect) {
  claim every k in 0..run {
    identical(strengths[k], if area.left <= x + k < area.right { (old strengths)[k] } else { 0.0 })
  }

  (left, right) = (i32(area.left - x), i32(area.right - x))
  for k in 0..run {
    strengths[k] = if (i32(k) >= left) & (i32(k) < right) { strengths[k] } else { 0.0 }
  }
}

pub inline fn Row.cell<planes>(self, number: Int) -> read Cell<planes>? {
  if @cells.get(number) is some(some(cell)) { cell.value } else { none }
}

pub spec fn Cell.byte<planes>(self, column: Int, channel: Int) -> u8 {
  if 0 <= column < side and 0 <= channel < planes {
    to_byte(@levels[channel * side + column])
  } else {
    255
  }
}

// Rounds a cell's levels to its four groups of pixels.
pub inline fn Cell.groups<planes>(self) -> [Pixels; side / group] {
  claim every part in 0..result.size {
    every k in 0..group * channels {
      result[part][k] == @byte(part * group + k / channels, k % channels)
    }
  }

  var groups = [pixels.blank; side / group]
  for half in 0..side / run {
    at = half * run
    var pairs = [u16(0); 2 * run]
    for k in 0..run {
      (red, green) = (to_byte(@levels[at + k]), to_byte(@levels[side + at + k]))
      pairs[k] = u16(red) | (u16(green) << 8)
    }

    for k in 0..run {
      alpha = if planes == channels { to_byte(@levels[3 * side + at + k]) } else { 255 }
      pairs[run + k] = u16(to_byte(@levels[2 * side + at + k])) | (u16(alpha) << 8)
    }

    for part in 0..2 {
      var woven = [u16(0); run]
      for k in 0..run { woven[k] = pairs[k % 2 * run + part * group + k / 2] }
      for k in 0..run { groups[2 * half + part].store_le16(2 * k, woven[k]) }
    }
  }

  groups
}
