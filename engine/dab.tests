import math { tau }
import random { Rng }
import ../tests/nibs { leaning_pen, nearly_flat }
import ./rect { Rect }

const canvas = Rect { left: 0, top: 0, right: max_distance, bottom: max_distance }

// Every size and stretch is as likely as one that's twice as large.
fn any_dab(edit rng: Rng) -> Dab {
  size = min(0.25 * (rng.float() * 23.0).exp2(), 1e6)
  tilt_stretch = if rng.below(4) == 0 { 0.0 } else { min((rng.float() * 31.0 - 10.0).exp2(), 1e6) }
  hardness = (rng.float() * 1.4).clamp(0.0, 1.0)

  // A pen that leans almost along an axis has the most slanted chords.
  turn = tau
    * if rng.below(2) == 0 {
      rng.float()
    } else {
      F64(rng.below(4)) / 4.0 + (-30.0 * rng.float()).exp2()
    }

  (x, y) = (1e6 * rng.float(), 1e6 * rng.float())
  Dab(Brush { size, hardness, tilt_stretch }, leaning_pen(x, y, nearly_flat, turn), canvas)
}

fn Dab.strength(self, x: Size, y: Size) -> F32 {
  @falloff.at(@footprint(Corner(x, y)).square_at(F32(x % side), F32(y % side)).sqrt())
}

// The ends of a chord are where a margin that's too thin would show.
test "a dab has no strength beside a chord, and is solid where the chord says" (seed: u64) {
  var rng = random.new(seed)
  for _ in 0..40 {
    dab = any_dab(edit rng)
    area = dab.area
    if area.is_empty() { continue }
    for y in [area.top, area.bottom - 1]
        + List.filled_by(20, _ => area.top + rng.below(area.height())) {
      chord = dab.chords().at(y)
      middle = dab.x + (F64(y) + 0.5 - dab.y) * dab.chords().slant
      ends = [chord.left, chord.right, chord.solid_left, chord.solid_right]
      for end in ends[..] + [middle.to_int_clamped(0, max_distance)] {
        for x in max(end - 3, area.left)..min(end + 3, area.right) {
          expect chord.left <= x < chord.right or dab.strength(x, y) == 0.0
          expect not (chord.solid_left <= x < chord.solid_right)
            or dab.strength(x, y) == dab.falloff.core
        }
      }
    }
  }
}

test "a chord is no wider than its dab, and only its soft ends aren't solid" {
  chords = Dab(Brush { size: 99.0, hardness: 0.5 }, Sample(100.0, 100.5), canvas).chords()
  expect chords.at(100) == Chord { y: 100, left: 50, right: 150, solid_left: 76, solid_right: 124 }
  expect chords.at(140) == Chord { y: 140, left: 70, right: 130, solid_left: 0, solid_right: 0 }
}

test "a nib lies the way that the pen leans, and a lean stretches it equally in every direction" (
  seed: u64,
) {
  var rng = random.new(seed)
  brush = Brush { size: 9.0, tilt_stretch: 3.0 }
  for _ in 0..200 {
    // Some pens are nearly upright, and some nearly flat.
    from_end = 45.0 * (-16.0 * rng.float().powi(3)).exp2()
    degrees = if rng.below(2) == 0 { from_end } else { 90.0 - from_end }
    turn = if rng.below(4) == 0 { tau * F64(rng.below(8)) / 8.0 } else { tau * rng.float() }
    lean = Lean(brush, leaning_pen(0.0, 0.0, degrees, turn))
    expect lean.x.is_near(turn.cos(), 1e-9) and lean.y.is_near(turn.sin(), 1e-9)
    expect lean.stretch.is_near(1.0 + 3.0 * degrees / 90.0, 1e-12)
  }
}

test "a tilt of 90 lays the pen flat along its axis, however near the other one is" {
  (flat, other) = (each(90.0, -90.0), each(0.0, 30.0, -89.999, (90.0).nextafter(0.0)))
  brush = Brush { size: 9.0, tilt_stretch: 3.0 }
  expect Lean(brush, Sample(0.0, 0.0, 1.0, flat, other))
    == Lean { x: flat.sign(), y: 0.0, stretch: 4.0 }
  expect Lean(brush, Sample(0.0, 0.0, 1.0, other, flat))
    == Lean { x: 0.0, y: flat.sign(), stretch: 4.0 }
}

// This is the one panic that the proofs leave.
test "every tilt has a direction" (seed: u64) {
  var rng = random.new(seed)
  for _ in 0..200 {
    tilts = List.filled_by(2, _ => {
      size = [0.0, 90.0, 90.0 * rng.float(), (-70.0 * rng.float()).exp2(), 5e-324][rng.below(5)]
      if rng.below(2) == 0 { size } else { -size }
    })

    brush = Brush { size: 9.0, tilt_stretch: [5e-324, 1.0, 1e6][rng.below(3)] }
    lean = Lean(brush, Sample(0.0, 0.0, 1.0, tilts[0], tilts[1]))

    // This is along the tangents too, and stays finite as the pen lies down.
    (a, b) = (tilts[0].to_radians(), tilts[1].to_radians())
    (across, down) = (a.sin() * b.cos(), b.sin() * a.cos())
    expect lean.stretch == 1.0 or (lean.x * down - lean.y * across).abs() <= 1e-15
    expect lean.stretch == 1.0 or lean.x * across + lean.y * down > 0.0
  }
}
