// A plain engine, which paints, erases, protects and writes a pixel at a time and skips nothing.
// The real one has to give exactly these bytes and rectangles. It shares only the planner, the
// brush's response to pressure and the paper's texture with it.

import ../brush { Brush, Rect, Sample }
import ../engine/paper
import ../engine/planner { Planner }
import ../engine/settings { diameter, flow, smudge }
import ./scenes { Protection }

const depths: List<u8> = List.filled_by(256 * 256, i => paper.depth(i % 256, i / 256))

data Dab { pen: Sample, lean_x: F64, lean_y: F64, stretch: F64, reach: F64, fade: F64, ink: F64 }

fn Dab.new(brush: Brush, pen: Sample) -> Dab {
  width = diameter(brush, pen.pressure)
  radius = max(width / 2.0, 0.5)
  tilts = [pen.tilt_x, pen.tilt_y]
  is_flat = tilts.any(tilt => tilt.abs() == 90.0)
  sides = tilts.map(tilt => if is_flat { (tilt / 90.0).trunc() } else { tilt.to_radians().tan() })
  length = sides[0].hypot(sides[1])
  lean = if is_flat { 1.0 } else { length.atan().to_degrees() / 90.0 }
  true_stretch = 1.0 + brush.tilt_stretch * lean
  (stretch, ink) = if width >= 1.0 {
    (true_stretch, 1.0)
  } else if width * true_stretch >= 1.0 {
    (width * true_stretch, width)
  } else {
    (1.0, width * (width * true_stretch))
  }

  (lean_x, lean_y) = if stretch == 1.0 {
    (1.0, 0.0)
  } else {
    (sides[0] / length, sides[1] / length)
  }

  reach = radius + 0.5
  fade = reach - max(brush.hardness * radius - 0.5, 0.0)
  Dab { pen, lean_x, lean_y, stretch, reach, fade, ink }
}

fn floor(position: F64) -> Int {
  position.floor().to_int() else panic("positions are bounded")
}

fn Dab.area(self, canvas: Rect) -> Rect {
  across = @reach * (@lean_x * @stretch).hypot(@lean_y)
  down = @reach * (@lean_y * @stretch).hypot(@lean_x)
  (left, right) = (floor(@pen.x - across + 0.5), -floor(0.5 - @pen.x - across))
  canvas.clip(left, floor(@pen.y - down + 0.5), right, -floor(0.5 - @pen.y - down))
}

fn Dab.unstretch(self, across: F64, down: F64) -> (F32, F32) {
  (F32((across * @lean_x + down * @lean_y) / @stretch), F32(down * @lean_x - across * @lean_y))
}

// Pixels are measured from the corner of their square of 64 by 64, which decides how F32s round.
fn Dab.strength(self, grain: F64, x: Int, y: Int) -> F32 {
  first = @unstretch(F64(x - x % 64) + 0.5 - @pen.x, F64(y - y % 64) + 0.5 - @pen.y)
  (per_column, per_row) = (@unstretch(1.0, 0.0), @unstretch(0.0, 1.0))
  u = first.0 + F32(x % 64) * per_column.0 + F32(y % 64) * per_row.0
  v = first.1 + F32(x % 64) * per_column.1 + F32(y % 64) * per_row.1
  inside = ((F32(@reach) - (u * u + v * v).sqrt()) * F32(1.0 / @fade)).clamp(0.0, 1.0)
  easing = F32(1.0 - 1.0 / @fade)
  eased = inside * (1.0 - easing + inside * (3.0 * easing - 2.0 * easing * inside))

  on_peaks = F32(1.0 + grain * (0.5 + 3.0 * @pen.pressure))
  loss = F32(grain * 5.0 / 255.0) * F32(depths[y % 256 * 256 + x % 256])
  eased * (on_peaks - loss).clamp(0.0, 1.0)
}

fn share(strength: F32, amount: F64) -> Int {
  (strength * F32(amount * 32_767.0) + 0.5).to_int_clamped(0, 32_767)
}

fn approach(from: Int, to: Int, part: Int) -> Int { from + (((to - from) * part + 16_384) >> 15) }

pub fn paint_of(brush: Brush) -> [u8; 4] {
  if brush.is_eraser { [0; 4] } else { brush.color.rgba() }
}

// A stroke on a picture. It shows its `levels` if it smudges, and otherwise its `coverage`.
pub type PlainStroke {
  picture: List<u8>,
  bounds: Rect,
  protection: Protection,
  brush: Brush,
  coverage: List<Int>,
  levels: List<Int>,
  planner: Planner,
  last_pen: Sample? = none,
}

pub fn PlainStroke.new(
  picture: [u8],
  bounds: Rect,
  protection: Protection,
  brush: Brush,
) -> PlainStroke {
  coverage = List.filled(picture.size / 4, 0)
  levels = picture.map(byte => Int(byte) * 128)
  PlainStroke { picture, bounds, protection, brush, coverage, levels, planner: Planner.new(brush) }
}

pub fn PlainStroke.add(edit self, samples: [Sample]) -> Rect {
  var pens = List<Sample>(), changed = Rect.empty()
  for sample in samples {
    while @planner.step_toward(sample) is some(pen) { pens.push(pen) }
  }

  for pen in pens { changed = changed.union(@stamp(pen)) }
  @cut(changed)
}

// A tap's dab drags nothing, like the first.
pub fn PlainStroke.lift(edit self) -> Rect {
  var changed = if @planner.owed_at_end() is some(pen) { @stamp(pen) } else { Rect.empty() }
  @last_pen = none
  if @planner.owed_to_tap() is some(pen) { changed = changed.union(@stamp(pen)) }
  @cut(changed)
}

fn PlainStroke.cut(self, changed: Rect) -> Rect {
  (@protection.area else @bounds).clip(changed.left, changed.top, changed.right, changed.bottom)
}

fn PlainStroke.stamp(edit self, pen: Sample) -> Rect {
  dab = Dab(@brush, pen)
  area = dab.area(@bounds)
  last = @last_pen else pen
  (across, down) = (floor(pen.x) - floor(last.x), floor(pen.y) - floor(last.y))
  @last_pen = pen

  color = paint_of(@brush)
  var changes = List<(Int, Int)>()
  for y in area.top..area.bottom {
    for x in area.left..area.right {
      strength = dab.strength(@brush.grain, x, y)
      added = share(strength, flow(@brush, pen.pressure) * dab.ink)
      here = y * @bounds.width() + x
      @coverage[here] = approach(@coverage[here], 32_767, added)
      if @brush.smudge == 0.0 { continue }

      pulled = share(strength, smudge(@brush, pen.pressure) * dab.ink)
      is_dragged = @bounds.has(x - across, y - down)
      from = if is_dragged { here - down * @bounds.width() - across } else { here }
      for channel in 0..4 {
        (at, source) = (here * 4 + channel, from * 4 + channel)
        dragged = @target(@levels[source], @levels[from * 4 + 3] / 128, @levels[at], here)
        smudged = approach(@levels[at], dragged, pulled)
        paint = @target(Int(color[channel]) * 128, color[3], smudged, here)
        changes.push((at, approach(smudged, paint, added)))
      }
    }
  }

  for (at, level) in changes { @levels[at] = level }
  area
}

// Returns what a byte or a level of a pixel moves toward, when another is laid on it.
fn PlainStroke.target(self, laid: Int, laid_alpha: Int, under: Int, pixel: Int) -> Int {
  if not @protection.is_locked { return laid }
  (laid * @picture[pixel * 4 + 3] + under * (255 - laid_alpha) + 127) / 255
}

pub fn PlainStroke.pixels(self) -> List<u8> {
  color = paint_of(@brush)
  List.filled_by(@picture.size, i => {
    (paint, unlimited) = if @brush.smudge > 0.0 {
      ((@levels[i] + 64) >> 7, Int(@brush.opacity))
    } else {
      (
        @target(color[i % 4], color[3], @picture[i], i / 4),
        (@coverage[i / 4] * @brush.opacity + 16_384) >> 15,
      )
    }

    weight = (
      unlimited * @protection.allowed(i / 4 % @bounds.width(), i / 4 / @bounds.width()) + 127
    ) / 255
    u8((@picture[i] * (255 - weight) + paint * weight + 127) / 255)
  })
}

// Returns a picture with an area's pixels replaced.
pub fn written(take picture: List<u8>, canvas: Rect, area: Rect, bytes: [u8]) -> List<u8> {
  for i, byte in bytes {
    (x, y) = (area.left + i / 4 % area.width(), area.top + i / 4 / area.width())
    picture[(y * canvas.width() + x) * 4 + i % 4] = byte
  }

  picture
}
