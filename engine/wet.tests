import random
import ../tests/nibs { Nib, extent }
import ./sample { Sample }
import ./settings { Brush }

test "only the cells that were reached take memory" {
  picture = Image.filled(1000, 40, [255; channels])
  brush = Brush { size: 7.0, smudge: 1.0 }
  var wet = Wet<3>.new(Ink(brush))
  wet.stamp(picture, [10.0, 990.0].map(x => Dab(brush, Sample(x, 20.0), picture.bounds())))
  for y in 0..40 {
    for number in 0..16 {
      has_cell = stored_row(wet.rows, y) is some(row) and row.cell(number) is not none
      expect has_cell == (16 <= y < 24 and (number == 0 or number == 15))
    }
  }
}

// No pixel of a cell is more than 32 from its middle.
test "a dab of any shape only takes the cells that it reaches" (seed: u64) {
  var rng = random.new(seed)
  nib = Nib(edit rng)
  picture = Image.filled(extent, extent, [255; channels])
  var wet = Wet<3>.new(Ink(nib.brush))
  wet.stamp(picture, [Dab(nib.brush, nib.pen, picture.bounds())])
  for y in 0..extent {
    row = stored_row(wet.rows, y) else continue
    for number in 0..extent / side {
      expect row.cell(number) is none or nib.distance_to(number * side + 32, y) <= 32.0 + 1.0
    }
  }
}

// How rows fall into chains and jobs depends only on the height and the step down. Each row starts
// with paint of its own, so one that's read after it has been smeared, or not found, would show.
test "a dab that's cut into jobs smears what it would a row at a time" {
  height = each(1, 2, 3, 31, 32, 33, 64, 65, 97, 130)
  bytes = List.filled_by(2 * height * 3, i => u8.wrap(i * 37))
  picture = Image { width: 2, height, depth: 3, bytes }
  brush = Brush { size: 400.0, hardness: 1.0, flow: 0.2, smudge: 0.7 }
  dab = Dab(brush, Sample(1.0, F64(height) / 2.0), picture.bounds())
  var start = Wet<3>.new(Ink(brush))
  start.stamp(picture, [dab])

  for down in [0, 1, 2, 3, 5, 7, height / 3, height / 2, height - 1, height, height + 1] {
    for sign in [1, -1] {
      smear = Smear(dab, Ink(brush), 1, i32(sign * down), picture.bounds())
      var in_turn = copy start.rows, in_jobs = copy start.rows, carried = List<Level>()
      smear_in_turn(edit in_turn, smear, picture, edit carried)
      smear_in_parallel(edit in_jobs, smear, picture)
      expect in_jobs == in_turn
    }
  }
}

// The stroke has already changed every cell, so one that a job lacks would show.
test "so does one that drags paint sideways from any distance" (seed: u64) {
  var rng = random.new(seed)
  bytes = List.filled_by(400 * 40 * 3, _ => u8(rng.below(256)))
  picture = Image { width: 400, height: 40, depth: 3, bytes }
  brush = Brush { size: 2000.0, hardness: 1.0, flow: 0.2, smudge: 0.7 }
  var in_turn = Wet<3>.new(Ink(brush))
  in_turn.stamp(picture, [Dab(brush, Sample(200.0, 20.0), picture.bounds())])

  size = 40.0 + 100.0 * rng.float()
  dab = Dab(Brush { ..brush, size }, Sample(400.0 * rng.float(), 20.0), picture.bounds())
  (across, down) = (i32(rng.below(401) - 200), i32(rng.below(7) - 3))
  smear = Smear(dab, Ink(brush), across, down, picture.bounds())
  var in_jobs = copy in_turn.rows
  smear_in_turn(edit in_turn.rows, smear, picture, edit in_turn.carried)
  smear_in_parallel(edit in_jobs, smear, picture)
  expect in_jobs == in_turn.rows
}

// The stroke has crossed 100 cells of each row, and its next dab picks up paint from 3.
test "cutting a dab into jobs doesn't copy the rest of the stroke" {
  picture = Image.filled(6400, 130, [255; channels])
  brush = Brush { size: 130.0, smudge: 1.0, tilt_stretch: 1e3 }
  var wet = Wet<3>.new(Ink(brush))
  wet.stamp(picture, [Dab(brush, Sample(3200.0, 65.0, tilt_x: 90.0), picture.bounds())])

  dab = Dab(brush, Sample(3232.0, 65.0), picture.bounds())
  smear = Smear(dab, Ink(brush), 2, 1, picture.bounds())
  jobs = take_jobs(edit wet.rows, smear)
  var copied = 0
  for y in 0..130 {
    row = stored_row(wet.rows, y) else continue
    for number in 0..100 { copied += Int(row.cell(number) is not none) }
  }

  expect jobs.size > 1 and copied == 3 * (jobs.size - 1)
}
