// Random strokes on random pictures, for the tests that have to hold for any of them.

import math { tau }
import random { Rng }
import ../brush { Brush, Canvas, Color, Fraction, Rect, Sample }
import ../engine/spacing { Spacer }

// This is three tiles by two, and neither side is a whole number of blocks.
pub const width = 141
pub const height = 75

pub data Scene {
  picture: List<u8>,
  brush: Brush,
  samples: List<Sample>,
  protection: Protection = Protection {},
}

// What's protected. With no `area`, there's no selection.
pub data Protection { area: Rect? = none, bytes: List<u8> = [], is_locked: Bool = false }

pub fn Protection.unselected(self) -> Protection { Protection { ..self, area: none, bytes: [] } }

pub fn Protection.set_on(self, edit canvas: Canvas) {
  if @area is some(area) { canvas.select(area, @bytes) }
  canvas.set_alpha_lock(@is_locked)
}

pub fn Protection.allowed(self, x: Int, y: Int) -> Int {
  area = @area else return 255
  if area.has(x, y) { @bytes[(y - area.top) * area.width() + x - area.left] } else { 0 }
}

// Whether it protects a byte of the patch that's for an area.
pub fn Protection.keeps(self, area: Rect, at: Int) -> Bool {
  @allowed(area.left + at / 4 % area.width(), area.top + at / 4 / area.width()) == 0
    or @is_locked and at % 4 == 3
}

pub fn any_protection(edit rng: Rng, canvas: Rect) -> Protection {
  is_locked = rng.below(2) == 0
  if rng.below(3) == 0 { return Protection { is_locked } }
  area = any_area(edit rng, canvas)
  Protection {
    area,
    bytes: List.filled_by(area.width() * area.height(), _ => any_byte(edit rng)),
    is_locked,
  }
}

// It may be empty or narrow, and often runs to the canvas's edges.
pub fn any_area(edit rng: Rng, canvas: Rect) -> Rect {
  (left, right) = any_span(edit rng, canvas.right)
  (top, bottom) = any_span(edit rng, canvas.bottom)
  Rect { left, top, right, bottom }
}

fn any_span(edit rng: Rng, length: Int) -> (Int, Int) {
  start = max(rng.below(length + 1) - length / 2, 0)
  (start, min(start + rng.below(2 * length + 1), length))
}

pub fn Scene.new(seed: u64) -> Scene {
  var rng = random.new(seed)
  is_opaque = rng.below(2) == 0
  Scene {
    picture: any_picture(edit rng, width * height, is_opaque),
    brush: any_brush(edit rng),
    samples: any_path(edit rng),
  }
}

// The same scene, with any mix of an eraser, a selection and the alpha lock.
pub fn Scene.mixed(seed: u64) -> Scene {
  scene = Scene(seed)
  var rng = random.new(~seed)
  brush = Brush { ..scene.brush, is_eraser: rng.below(3) == 0 }
  Scene {
    ..scene,
    brush,
    protection: any_protection(edit rng, Rect { left: 0, top: 0, right: width, bottom: height }),
  }
}

// The same scene, with the pen going on toward the middle until it's `past` its next dab.
pub fn Scene.to_next_dab(self, past: F64) -> Scene {
  end = @samples[@samples.size - 1]
  heading = (F64(height) / 2.0 - end.y).atan2(F64(width) / 2.0 - end.x)
  var spacer = Spacer.new(@brush)
  for sample in @samples {
    while spacer.step_toward(sample) is not none {}
  }

  due = spacer.step_toward(moved(end, heading, 1000.0)) else panic("no gap is that long")
  Scene { ..self, samples: @samples + [moved(due, heading, past)] }
}

fn moved(pen: Sample, heading: F64, length: F64) -> Sample {
  (x, y) = (pen.x + length * heading.cos(), pen.y + length * heading.sin())
  Sample(x, y, pen.pressure, pen.tilt_x, pen.tilt_y)
}

// Returns the scene's canvas, with its stroke begun.
pub fn Scene.start(self) -> Canvas {
  var canvas = Canvas.from_premultiplied(width, height, @picture)
  @protection.set_on(edit canvas)
  canvas.begin(@brush)
  canvas
}

pub fn any_picture(edit rng: Rng, pixel_count: Int, is_opaque: Bool) -> List<u8> {
  var bytes = List<u8>()
  for _ in 0..pixel_count {
    alpha = if is_opaque { 255 } else { any_byte(edit rng) }
    for _ in 0..3 { bytes.push(min(alpha, any_byte(edit rng))) }
    bytes.push(alpha)
  }

  bytes
}

fn any_brush(edit rng: Rng) -> Brush {
  Brush {
    size: 0.5 * (rng.float() * 9.0).exp2(),
    color: Color { red: any_byte(edit rng), green: any_byte(edit rng), blue: any_byte(edit rng) },
    opacity: any_byte(edit rng),
    spacing: 0.06 * (rng.float() * 4.5).exp2(),
    hardness: any_fraction(edit rng),
    flow: any_fraction(edit rng),
    grain: any_fraction(edit rng),
    smudge: if rng.below(2) == 0 { 0.0 } else { any_fraction(edit rng) },
    pressure_size: any_fraction(edit rng),
    pressure_flow: any_fraction(edit rng),
    tilt_stretch: 3.0 * any_fraction(edit rng),
  }
}

fn any_path(edit rng: Rng) -> List<Sample> {
  match rng.below(4) {
    0 => any_slow_stroke(edit rng)
    1 => any_tap(edit rng)
    else => any_leaps(edit rng)
  }
}

// The pen leaps on and off the canvas, and sometimes stays where it was.
fn any_leaps(edit rng: Rng) -> List<Sample> {
  var samples = List<Sample>(), x = 0.0, y = 0.0
  for i in 0..1 + rng.below(7) {
    if i == 0 or rng.below(5) > 0 {
      x = rng.float() * F64(width + 40) - 20.0
      y = rng.float() * F64(height + 40) - 20.0
    }

    samples.push(Sample(x, y, any_fraction(edit rng), any_tilt(edit rng), any_tilt(edit rng)))
  }

  samples
}

// The pen creeps along a curve, so that it often takes several samples to reach the next dab.
fn any_slow_stroke(edit rng: Rng) -> List<Sample> {
  var x = rng.float() * F64(width), y = rng.float() * F64(height)
  var heading = rng.float() * tau, pressure = rng.float()
  (step, tilt_x, tilt_y) =
    (0.05 * (rng.float() * 6.0).exp2(), any_tilt(edit rng), any_tilt(edit rng))
  var samples = List<Sample>()
  for _ in 0..8 + rng.below(32) {
    samples.push(Sample(x, y, pressure, tilt_x, tilt_y))
    heading += rng.float() - 0.5
    (x, y) = (x + step * heading.cos(), y + step * heading.sin())
    pressure = (pressure + 0.3 * (rng.float() - 0.5)).clamp(0.0, 1.0)
  }

  samples
}

// The pen lands lightly, presses and lifts. It drifts or skids, sometimes too far for a tap.
fn any_tap(edit rng: Rng) -> List<Sample> {
  var x = rng.float() * F64(width), y = rng.float() * F64(height)
  (drift, firmest) = (0.02 * (rng.float() * 11.0).exp2(), any_fraction(edit rng))
  var samples = List<Sample>()
  for part in [0.1, 0.6, 1.0, 0.8, 0.0] {
    samples.push(Sample(x, y, part * firmest, any_tilt(edit rng), any_tilt(edit rng)))
    (x, y) = (x + drift * (rng.float() - 0.5), y + drift * (rng.float() - 0.5))
  }

  samples
}

fn any_tilt(edit rng: Rng) -> F64 {
  if rng.below(4) == 0 { 0.0 } else { 180.0 * any_fraction(edit rng) - 90.0 }
}

// These two often give the ends of their ranges.

fn any_byte(edit rng: Rng) -> u8 { u8((rng.below(340) - 25).clamp(0, 255)) }

fn any_fraction(edit rng: Rng) -> Fraction { (rng.float() * 1.3 - 0.1).clamp(0.0, 1.0) }
