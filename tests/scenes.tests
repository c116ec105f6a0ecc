// Random strokes on random pictures, for the tests that have to hold for any of them.

import random { Rng }
import ../brush { Brush, Canvas, Color, Fraction, Sample }

// This is three tiles by two, and neither side is a whole number of blocks.
pub const width = 141
pub const height = 75

pub data Scene { picture: List<u8>, brush: Brush, samples: List<Sample> }

pub fn Scene.new(seed: u64) -> Scene {
  var rng = random.new(seed)
  Scene {
    picture: any_picture(edit rng, width * height),
    brush: any_brush(edit rng),
    samples: any_path(edit rng),
  }
}

// Returns the scene's canvas, with its stroke begun.
pub fn Scene.start(self) -> Canvas {
  var canvas = Canvas.from_premultiplied(width, height, @picture)
  canvas.begin(@brush)
  canvas
}

pub fn any_picture(edit rng: Rng, pixel_count: Int) -> List<u8> {
  var bytes = List<u8>()
  for _ in 0..pixel_count {
    alpha = any_byte(edit rng)
    for _ in 0..3 { bytes.push(min(alpha, any_byte(edit rng))) }
    bytes.push(alpha)
  }

  bytes
}

fn any_brush(edit rng: Rng) -> Brush {
  Brush {
    size: 0.5 * (rng.float() * 9.0).exp2(),
    color: Color { red: any_byte(edit rng), green: any_byte(edit rng), blue: any_byte(edit rng) },
    opacity: any_byte(edit rng),
    spacing: 0.06 * (rng.float() * 4.5).exp2(),
    hardness: any_fraction(edit rng),
    flow: any_fraction(edit rng),
    grain: any_fraction(edit rng),
    smudge: if rng.below(2) == 0 { 0.0 } else { any_fraction(edit rng) },
    pressure_size: any_fraction(edit rng),
    pressure_flow: any_fraction(edit rng),
    tilt_stretch: 3.0 * any_fraction(edit rng),
  }
}

// The pen wanders on and off the canvas, and sometimes stays where it was.
fn any_path(edit rng: Rng) -> List<Sample> {
  var samples = List<Sample>(), x = 0.0, y = 0.0
  for i in 0..1 + rng.below(7) {
    if i == 0 or rng.below(5) > 0 {
      x = rng.float() * F64(width + 40) - 20.0
      y = rng.float() * F64(height + 40) - 20.0
    }

    samples.push(Sample(x, y, any_fraction(edit rng), any_tilt(edit rng), any_tilt(edit rng)))
  }

  samples
}

fn any_tilt(edit rng: Rng) -> F64 {
  if rng.below(4) == 0 { 0.0 } else { 180.0 * any_fraction(edit rng) - 90.0 }
}

// These two often give the ends of their ranges.

fn any_byte(edit rng: Rng) -> u8 { u8((rng.below(340) - 25).clamp(0, 255)) }

fn any_fraction(edit rng: Rng) -> Fraction { (rng.float() * 1.3 - 0.1).clamp(0.0, 1.0) }
