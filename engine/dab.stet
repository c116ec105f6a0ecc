// The shape of one dab: a disc that's solid in the middle, and fades smoothly to its rim. A
// leaning pen stretches it into an ellipse.

import ./paper { Contact }
import ./rect { Rect }
import ./sample { Sample, max_tilt }
import ./settings { Brush, diameter, flow, smudge }
import ./share { Share, whole }
import ./tiles { Offset, Tile, Window, side }

// How many pixels of a row are worked out side by side.
pub const lanes = 16

// The first column of such a block of pixels, in its tile.
pub type Block = Int where 0 <= it <= side - lanes

// A smaller dab could fall between the pixels' centers, so it's drawn at this size, but fainter.
const min_radius = 0.5

// The direction in which a dab is stretched, as a unit vector, and how many times longer that
// makes it.
data Lean { x: F64, y: F64, stretch: F64 }

fn Lean.new(brush: Brush, pen: Sample) -> Lean {
  degrees = pen.tilt_x.hypot(pen.tilt_y)
  stretch = 1.0 + brush.tilt_stretch * min(degrees / max_tilt, 1.0)
  if stretch == 1.0 { return Lean { x: 1.0, y: 0.0, stretch } }
  Lean { x: pen.tilt_x / degrees, y: pen.tilt_y / degrees, stretch }
}

// Takes a step on the canvas to coordinates in which the dab is round. No step gets longer.
fn Lean.unstretch(self, across: F64, down: F64) -> (F64, F64) {
  ((across * @x + down * @y) / @stretch, down * @x - across * @y)
}

pub type Dab {
  x: F64,
  y: F64,
  lean: Lean,
  // The distance at which it has faded to nothing, before it's stretched.
  reach: F64,
  // The width of the band in which it fades.
  fade: F64,
  contact: Contact,
  // How much of what's left uncovered it covers, where it's solid.
  pub readonly flow: F64,
  // How much of the paint there it replaces with what it drags along.
  pub readonly smudge: F64,
  // The pixels of the canvas that it can change.
  pub readonly area: Rect,
}

pub fn Dab.new(brush: Brush, pen: Sample, canvas: Rect) -> Dab {
  true_radius = diameter(brush, pen.pressure) / 2.0
  radius = max(true_radius, min_radius)
  faintness = (true_radius / radius) * (true_radius / radius)

  // Even the hardest dab fades over one pixel, which lets it sit between pixels.
  reach = radius + 0.5
  solid = max(brush.hardness * radius - 0.5, 0.0)

  lean = Lean(brush, pen)
  (left, right) = pixels_within(pen.x, reach * (lean.x * lean.stretch).hypot(lean.y))
  (top, bottom) = pixels_within(pen.y, reach * (lean.y * lean.stretch).hypot(lean.x))
  Dab {
    x: pen.x,
    y: pen.y,
    lean,
    reach,
    fade: reach - solid,
    contact: Contact(brush.grain, pen.pressure),
    flow: flow(brush, pen.pressure) * faintness,
    smudge: smudge(brush, pen.pressure) * faintness,
    area: canvas.clip(left, top, right, bottom),
  }
}

// Returns the range of pixels whose centers are less than `reach` from `center`.
fn pixels_within(center: F64, reach: F64) -> (Int, Int) {
  (floor(center - reach + 0.5), -floor(0.5 - center - reach))
}

fn floor(position: F64) -> Int {
  position.floor().to_int() else panic("samples and brushes have bounded numbers")
}

pub fn Dab.center_pixel(self) -> (Int, Int) { (floor(@x), floor(@y)) }

// Whether the dab may reach a tile. A wide one misses the tiles at the corners of its area.
pub fn Dab.may_reach(self, tile: Tile) -> Bool {
  (u, v) = @lean.unstretch(F64(tile.left + side / 2) - @x, F64(tile.top + side / 2) - @y)
  limit = @reach + F64(side) * 0.71  // This is just over half of a tile's diagonal.
  u * u + v * v < limit * limit
}

// A dab as one tile sees it. Measuring from the tile keeps an F32 precise enough anywhere on a
// large canvas.
pub type Footprint {
  // Where the tile's first pixel is, in the coordinates in which the dab is round.
  first: Vector,
  per_column: Vector,
  per_row: Vector,
  reach: F32,
  steepness: F32,
  easing: F32,
  contact: Contact,
  depths: [u8],
} where depths.size == paper.span

data Vector { u: F32, v: F32 }

fn vector(pair: (F64, F64)) -> Vector { Vector { u: F32(pair.0), v: F32(pair.1) } }

pub fn Dab.footprint(self, tile: Tile) -> Footprint {
  Footprint {
    first: vector(@lean.unstretch(F64(tile.left) + 0.5 - @x, F64(tile.top) + 0.5 - @y)),
    per_column: vector(@lean.unstretch(1.0, 0.0)),
    per_row: vector(@lean.unstretch(0.0, 1.0)),
    reach: F32(@reach),
    steepness: F32(1.0 / @fade),
    // A wide fade is eased at both ends, so that it shows no rings. One of a single pixel has to be
    // straight, or it would pull the dab toward the pixel grid.
    easing: F32(1.0 - 1.0 / @fade),
    contact: @contact,
    depths: paper.depths_under(tile),
  }
}

// Returns how strong the dab is at each pixel of a block, from 0 to 1.
pub inline fn Footprint.strengths(self, block: Block, row: Offset) -> [F32; lanes] {
  require row < side

  var strengths = [F32(0); lanes]
  for k in 0..lanes {
    column = F32(i32(block) + i32(k))
    u = @first.u + column * @per_column.u + F32(row) * @per_row.u
    v = @first.v + column * @per_column.v + F32(row) * @per_row.v
    inside = ((@reach - (u * u + v * v).sqrt()) * @steepness).clamp(0.0, 1.0)

    // This is a mix of `inside` and its smoothstep.
    eased = inside * (1.0 - @easing + inside * (3.0 * @easing - 2.0 * @easing * inside))
    strengths[k] = eased * @contact.at(@depths[row * paper.period + block + k])
  }

  strengths
}

// Returns a multiplier for each pixel of a block, which turns a strength of 1 into `amount` of a
// whole share. It's 0 outside the window, so that a block which sticks out changes nothing there.
pub inline fn scales(amount: F64, window: Window, block: Block) -> [F32; lanes] {
  var scales = [F32(0); lanes]
  scale = F32(amount * F64(whole))
  for k in 0..lanes {
    column = i32(block) + i32(k)
    scales[k] = if (column >= i32(window.left)) & (column < i32(window.right)) {
      scale
    } else {
      0.0
    }
  }

  scales
}

pub inline fn shares(strengths: [F32; lanes], scales: [F32; lanes]) -> [Share; lanes] {
  var shares: [Share; lanes] = [0; lanes]
  for k in 0..lanes {
    shares[k] = i16((strengths[k] * scales[k] + 0.5).to_int_clamped(0, whole))
  }

  shares
}
