// The shape of one dab: a disc that's solid in the middle, and fades smoothly to its rim. A
// leaning pen stretches it into an ellipse.

part proofs/dab

import ./paper { Contact }
import ./rect { Extent, Position, UnsignedRect, max_distance }
import ./sample { Sample, max_tilt }
import ./settings { Brush, diameter, flow, smudge }
import ./share { Share, whole }
import ./tiles { side }

// How many pixels are worked out side by side.
pub const lanes = 16

pub type Floats = [F32; lanes]

// A thinner dab could fall between the pixels' centers, so it's drawn this wide, but fainter.
pub const min_radius = 0.5

// The direction in which a dab is stretched, as a unit vector, and how many times longer that
// makes it.
type Lean { x: F64, y: F64, stretch: F64 }
  claim is_unit(@x, @y) and 1.0 <= @stretch <= 1.1e6
  claim if @stretch == 1.0 { @x == 1.0 and @y == 0.0 }

inline fn is_unit(x: F64, y: F64) -> Bool {
  x.abs() <= 1.001 and y.abs() <= 1.001 and (x * x + y * y - 1.0).abs() <= 1e-13
}

const upright = Lean { x: 1.0, y: 0.0, stretch: 1.0 }

fn Lean.new(brush: Brush, pen: Sample) -> Lean {
  if brush.tilt_stretch == 0.0 or pen.tilt_x == 0.0 and pen.tilt_y == 0.0 { return upright }

  // Seen from above, the pen points along the tangents of its tilts. One that's flat has none.
  is_flat = max(pen.tilt_x.abs(), pen.tilt_y.abs()) >= max_tilt
  (across, down) = if is_flat {
    (flat_side(pen.tilt_x), flat_side(pen.tilt_y))
  } else {
    (pen.tilt_x.to_radians().tan(), pen.tilt_y.to_radians().tan())
  }

  length = across.hypot(down)
  degrees = if is_flat { max_tilt } else { length.atan().to_degrees() }
  stretch = 1.0 + brush.tilt_stretch * (degrees / max_tilt)
  if stretch == 1.0 { return upright }
  (x, y) = (across / length, down / length)

  // The prover can't follow `tan`, `hypot` or `atan`, so this tests what the proofs need of them.
  if not (is_unit(x, y) and 1.0 < stretch <= 1.1e6) { hypot_is_wrong() }
  Lean { x, y, stretch }
}

// Returns which way a flat pen points along one axis, given its tilt on that axis.
fn flat_side(tilt: F64) -> F64 {
  if tilt.abs() >= max_tilt { tilt.sign() } else { 0.0 }
}

pub fn hypot_is_wrong() -> never { panic("hypot didn't give a vector's length") }

// Returns the lean that a dab is drawn with, and its density, which is its true area over its drawn
// area. If its true width is only `ratio` of the drawn one, it keeps its length, but is never
// shorter than it's wide.
inline fn Lean.widened(self, ratio: F64) -> (Lean, F64) {
  proved require 0.0 <= ratio <= 1.0

  claim 0.0 <= result.1 <= 1.0001

  stretch = ratio * @stretch
  if stretch > 1.0 { (Lean { ..self, stretch }, ratio) } else { (upright, ratio * stretch) }
}

// Takes a step on the canvas to coordinates in which the dab is round. No step gets longer.
fn Lean.unstretch(self, across: F64, down: F64) -> (F64, F64) {
  ((across * @x + down * @y) / @stretch, down * @x - across * @y)
}

// Returns the width and height of a dab that's 1 across.
fn Lean.extents(self) -> (F64, F64) { ((@x * @stretch).hypot(@y), (@y * @stretch).hypot(@x)) }

// This is much quicker, and may differ in the last bits.
inline fn Lean.rough_extents(self) -> (F64, F64) {
  (across, down) = (@x * @stretch, @y * @stretch)
  ((across * across + @y * @y).sqrt(), (down * down + @x * @x).sqrt())
}

// How a dab's strength falls with the distance from its center, before it's stretched.
pub type Falloff {
  // The distance at which it has faded to nothing.
  reach: F32,
  steepness: F32,
  // The curve is a cubic, with these coefficients.
  linear: F32,
  square: F32,
  cube: F32,
  // Its strength where it's solid, which is 1 but for rounding.
  pub readonly core: F32,
}
  claim 0.9 <= @reach <= 6e5 and 1e-6 <= @steepness <= 1.1
  claim @linear.abs() <= 4.0 and @square.abs() <= 4.0 and @cube.abs() <= 4.0
  claim identical(@core, eased(1.0, @linear, @square, @cube))

// `fade` is the width of the ring in which it fades.
fn Falloff.new(reach: F64, fade: F64) -> Falloff {
  proved require 0.99 <= reach <= 5.1e5, 0.99 <= fade <= 5.2e5

  claim identical(result.reach, F32(reach)) and identical(result.steepness, F32(1.0 / fade))

  // A wide fade is eased at both ends, so that it shows no rings. One of a single pixel has to be
  // straight, or it would pull the dab toward the pixel grid.
  easing = F32(1.0 - 1.0 / fade)
  (linear, square, cube) = (1.0 - easing, 3.0 * easing, 2.0 * easing)
  core = eased(1.0, linear, square, cube)
  Falloff { reach: F32(reach), steepness: F32(1.0 / fade), linear, square, cube, core }
}

// Returns the strength, from 0 to 1, at a distance.
pub inline fn Falloff.at(self, distance: F32) -> F32 {
  eased(((@reach - distance) * @steepness).clamp(0.0, 1.0), @linear, @square, @cube)
}

// This is a mix of `inside` and its smoothstep.
inline fn eased(inside: F32, linear: F32, square: F32, cube: F32) -> F32 {
  inside * (linear + inside * (square - cube * inside))
}

pub type Dab {
  x: F64,
  y: F64,
  lean: Lean,
  per_column: Vector,
  per_row: Vector,
  pub readonly falloff: Falloff,
  // However F32s round, it's solid within `inner` of its center, and nothing beyond `outer`.
  pub readonly inner: F32,
  pub readonly outer: F32,
  pub readonly contact: Contact,
  // How much of what's left uncovered it covers, where it's solid, out of a whole share.
  pub readonly flow: F32,
  // How much of the paint there it replaces with what it drags along.
  pub readonly smudge: F32,
  // The pixels of the canvas that it can change.
  pub readonly area: UnsignedRect,
  // Whether its rim is so near a row or column of pixels that rounding could put paint outside its
  // area. That's rare unless the pen is on whole pixels, and other dabs needn't be trimmed.
  pub readonly may_spill: Bool,
}
  claim @x.abs() <= 1e6 and @y.abs() <= 1e6 and 0.0 <= @flow <= 4e4 and 0.0 <= @smudge <= 4e4
  claim are_steps_of(@lean, @per_column, @per_row) and has_margins(@falloff, @inner, @outer)

pub inline fn Dab.new(brush: Brush, pen: Sample, canvas: UnsignedRect) -> Dab {
  claim result.keeps_to_its_area(canvas) and result.area.is_inside(canvas)

  true_radius = diameter(brush, pen.pressure) / 2.0
  radius = max(true_radius, min_radius)
  ratio = min(true_radius / min_radius, 1.0)

  // Even the hardest dab fades over one pixel, which lets it sit between pixels.
  reach = radius + 0.5
  solid = max(brush.hardness * radius - 0.5, 0.0)
  margin = margin_for(reach)
  proof margins_are_enough(radius, brush.hardness)

  (lean, density) = Lean(brush, pen).widened(ratio)
  (per_column, per_row) = lean.steps()
  (area, may_spill) = area_around(pen, lean, reach, canvas)
  dab = Dab {
    x: pen.x,
    y: pen.y,
    lean,
    per_column,
    per_row,
    falloff: Falloff(reach, reach - solid),
    inner: F32(solid - margin),
    outer: F32(reach + margin),
    contact: Contact(brush.grain, pen.pressure),
    flow: F32(flow(brush, pen.pressure) * density * F64(whole)),
    smudge: F32(smudge(brush, pen.pressure) * density * F64(whole)),
    area,
    may_spill,
  }

  proof nothing_spills(dab, pen, reach, canvas)
  dab
}

// A distance goes through about ten roundings, each by at most 6e-8 of a number that's no larger
// than the reach and a tile's diagonal.
inline fn margin_for(reach: F64) -> F64 { (reach + 2.0 * F64(side)) * 2e-6 }

// Returns where a step of one column goes, and one of a row, once the dab is round.
inline fn Lean.steps(self) -> (Vector, Vector) {
  claim are_steps_of(self, result.0, result.1)

  if @stretch == 1.0 {
    return (Vector { u: 1.0, v: 0.0 }, Vector { u: 0.0, v: 1.0 })
  }

  (vector(@unstretch(1.0, 0.0)), vector(@unstretch(0.0, 1.0)))
}

// Returns a dab's area, and whether it may spill.
inline fn area_around(
  pen: Sample,
  lean: Lean,
  reach: F64,
  canvas: UnsignedRect,
) -> (UnsignedRect, Bool) {
  proved require 0.99 <= reach <= 5.1e5

  claim result.0.is_inside(canvas)
  claim result.1 or is_all_beyond(canvas, result.0, pen.x, pen.y, lean, reach)

  // Rough extents give the same pixels as exact ones, unless an edge is a close call.
  var (wide, tall) = if lean.stretch == 1.0 { (1.0, 1.0) } else { lean.rough_extents() }
  var edges = edges_around(pen, reach * wide, reach * tall)
  may_spill = is_close_call(edges, margin_for(reach) * lean.stretch)
  proof box_is_enough(pen, lean, reach, wide, tall, canvas)
  if may_spill {
    (wide, tall) = lean.extents()
    edges = edges_around(pen, reach * wide, reach * tall)
  }

  (pixels_within(edges, canvas), may_spill)
}

pub fn Dab.is_round(self) -> Bool { @lean.stretch == 1.0 }

// How many pixels it reaches along the pen. `outer` is only how far it reaches to the sides.
pub inline fn Dab.longest_reach(self) -> F32 { @outer * F32(@lean.stretch) }

// Numbers whose floors are the left, the top, minus the right and minus the bottom of an area.
type Edges = [F64; 4]

// The area has the pixels whose centers are less than `across` and `down` from the pen.
inline fn edges_around(pen: Sample, across: F64, down: F64) -> Edges {
  [pen.x - across + 0.5, pen.y - down + 0.5, 0.5 - pen.x - across, 0.5 - pen.y - down]
}

inline fn is_close_call(edges: Edges, margin: F64) -> Bool {
  claim result or every k in 0..4 { not (edges[k] - edges[k].floor() <= margin) }

  var found: u64 = 0
  for k in 0..4 {
    past = edges[k] - edges[k].floor()
    found |= if (past <= margin) | (1.0 - past <= margin) { u64(1) << k } else { 0 }
  }

  found != 0
}

// No canvas reaches past `max_distance`, so clamping to that is a part of clipping.
inline fn pixels_within(edges: Edges, canvas: UnsignedRect) -> UnsignedRect {
  claim result
    == canvas.clip(edge_of(edges[0]), edge_of(edges[1]), -edge_of(edges[2]), -edge_of(edges[3]))

  var floors = [i32(0); 4]
  for k in 0..4 { floors[k] = i32(edge_of(edges[k])) }

  canvas.clip(floors[0], floors[1], -Int(floors[2]), -Int(floors[3]))
}

inline fn edge_of(position: F64) -> Position {
  position.floor().to_int_clamped(-max_distance, max_distance)
}

pub fn Dab.center_pixel(self) -> (Position, Position) { (edge_of(@x), edge_of(@y)) }

// The columns of row `y` that a dab may reach, and those in which it's certainly solid.
pub data Chord { y: Extent, left: Extent, right: Extent, solid_left: Extent, solid_right: Extent }

pub spec fn Chord.is_in(self, area: UnsignedRect) -> Bool {
  (@left >= @right or area.left <= @left and @right <= area.right)
    and (@solid_left >= @solid_right or area.left <= @solid_left and @solid_right <= area.right)
}

// What's the same for all of a dab's chords.
pub type Chords {
  x: F64,
  y: F64,
  // How far a chord's middle moves for each row.
  slant: F64,
  // In the coordinates in which the dab is round, how far apart the rows are, and how many columns
  // there are to a unit of distance.
  row_distance: F64,
  columns_per_unit: F64,
  inner: F64,
  outer: F64,
  pub readonly area: UnsignedRect,
}

pub fn Dab.chords(self) -> Chords {
  (column, row) = (@lean.unstretch(1.0, 0.0), @lean.unstretch(0.0, 1.0))
  square = column.0 * column.0 + column.1 * column.1
  Chords {
    x: @x,
    y: @y,
    slant: -(column.0 * row.0 + column.1 * row.1) / square,
    row_distance: 1.0 / (@lean.stretch * square.sqrt()),
    columns_per_unit: 1.0 / square.sqrt(),
    inner: F64(@inner),
    outer: F64(@outer),
    area: @area,
  }
}

pub inline fn Chords.at(self, y: Extent) -> Chord {
  claim result.y == y and result.is_in(@area)

  down = F64(y) + 0.5 - @y
  (left, right) = @columns_within(@outer, down)
  (solid_left, solid_right) = @columns_within(@inner, down)
  Chord { y, left, right, solid_left, solid_right }
}

inline fn Chords.columns_within(self, radius: F64, down: F64) -> (Extent, Extent) {
  distance = (down * @row_distance).abs()
  if distance >= radius { return (0, 0) }
  middle = @x + down * @slant + 0.5
  half = ((radius - distance) * (radius + distance)).sqrt() * @columns_per_unit
  left = (middle - half).to_int_clamped(@area.left, @area.right)
  (left, (middle + half).to_int_clamped(@area.left, @area.right))
}

// A dab as one tile sees it. Measuring from the tile keeps an F32 precise enough anywhere on a
// large canvas.
pub type Footprint {
  // Where the tile's first pixel is, in the coordinates in which the dab is round.
  first: Vector,
  per_column: Vector,
  per_row: Vector,
}

data Vector { u: F32, v: F32 }

fn vector(pair: (F64, F64)) -> Vector { Vector { u: F32(pair.0), v: F32(pair.1) } }

// The center of a tile's first pixel.
pub type Corner { x: F64, y: F64 }

// Returns the corner of the tile that has a pixel.
pub inline fn Corner.new(x: Size, y: Size) -> Corner {
  Corner { x: F64(x - x % side) + 0.5, y: F64(y - y % side) + 0.5 }
}

pub inline fn Dab.footprint(self, corner: Corner) -> Footprint {
  step = (corner.x - @x, corner.y - @y)
  first = vector(if @is_round() { step } else { @lean.unstretch(step.0, step.1) })
  Footprint { first, per_column: @per_column, per_row: @per_row }
}

// Returns the square of the distance from the dab's center to a point of the tile.
pub inline fn Footprint.square_at(self, column: F32, row: F32) -> F32 {
  u = @first.u + column * @per_column.u + row * @per_row.u
  v = @first.v + column * @per_column.v + row * @per_row.v
  u * u + v * v
}

// Gives the same answer in fewer steps, if the dab is round.
pub inline fn Footprint.round_square_at(self, column: F32, row: F32) -> F32 {
  (u, v) = (@first.u + column, @first.v + row)
  u * u + v * v
}

// Returns the share that a dab's flow or smudge comes to, where it has some strength.
pub inline fn share_of(strength: F32, amount: F32) -> Share {
  i16((strength * amount + 0.5).to_int_clamped(0, whole))
}

// What a dab does to a pixel, worked out for that pixel alone and with no shortcuts.

pub spec fn Dab.strength_at(self, x: Extent, y: Extent) -> F32 {
  opaque

  (footprint, column, row) = (@footprint(Corner(x, y)), F32(x % side), F32(y % side))
  square = if @is_round() and not @may_spill {
    footprint.round_square_at(column, row)
  } else {
    footprint.square_at(column, row)
  }

  @falloff.at(square.sqrt())
}

// Returns the share of paint that it lays down at some strength.
pub spec fn Dab.share_for(self, strength: F32, x: Extent, y: Extent) -> Share {
  opaque

  if not @contact.has_grain { return share_of(strength, @flow) }
  share_of(strength * @contact.at(paper.depth_at(x, y)), @flow)
}

pub spec fn Dab.share_at(self, x: Extent, y: Extent) -> Share {
  if @area.has(x, y) { @share_for(@strength_at(x, y), x, y) } else { 0 }
}

pub spec fn Dab.misses(self, x: Extent, y: Extent) -> Bool {
  opaque

  @strength_at(x, y).abs() <= 1e-10 and @share_for(@strength_at(x, y), x, y) == 0
}

// Whether it leaves the rest of the canvas alone without being trimmed, or else says that it may
// not.
pub spec fn Dab.keeps_to_its_area(self, canvas: UnsignedRect) -> Bool {
  opaque

  @may_spill or every x: Extent {
    every y: Extent {
      if canvas.has(x, y) and not @area.has(x, y) { @misses(x, y) }
    }
  }
}

// No pixel is further than this from the center of its block of 4 by 4.
const block_radius = F32(2.13)

// Returns the squares of two distances from its center. It misses a block whose center isn't within
// the first, and is solid all over one whose center is within the second.
pub inline fn Dab.block_limits(self) -> (F32, F32) {
  (outer, inner) = (@outer + block_radius, max(@inner - block_radius, 0.0))
  (outer * outer, inner * inner)
}

pub spec fn Dab.square_to_block(self, x: Extent, y: Extent) -> F32 {
  @footprint(Corner(x, y)).square_at(F32(x % side / 4 * 4) + 1.5, F32(y % side / 4 * 4) + 1.5)
}

pub proof fn block_limits_hold(dab: Dab, x: Extent, y: Extent) {
  claim dab.square_to_block(x, y) < dab.block_limits().0 or dab.misses(x, y)
  claim if dab.square_to_block(x, y) < dab.block_limits().1 {
    identical(dab.strength_at(x, y), dab.falloff.core)
  }

  strength_follows_distance(dab, x, y)
  block_follows_distance(dab, x, y)
}
