import random
import ../tests/nibs { Nib, extent }
import ./rect { Rect }
import ./sample { Sample }
import ./settings { Brush }
import ./share { whole }

const canvas = Rect { left: 0, top: 0, right: 100_000, bottom: 100_000 }

fn stamped(brush: Brush, pens: [Sample]) -> Coat {
  var coat = Coat.new(Ink(brush), canvas)
  for pen in pens {
    dab = Dab(brush, pen, canvas)
    coat.stamp([dab], dab.area)
  }

  coat
}

// How fully a pixel is covered, from 0 to 1.
fn Coat.at(self, x: Size, y: Size) -> F64 {
  band = @bands.get(y / band_height) else return 0.0
  brick = band.get(x / side) else return 0.0
  if brick.coverage.is_empty() { return 0.0 }
  block = y % band_height / 4 * 16 + x % side / 4
  F64(brick.coverage[block * 16 + y % 4 * 4 + x % 4]) / F64(whole)
}

fn Coat.brick_count(self) -> Int {
  @bands.items.sum(band => band.items.count(brick => not brick.coverage.is_empty()))
}

// Returns the total paint around (64, 64), where four tiles meet, and its center of mass.
fn Coat.weigh(self) -> (F64, F64, F64) {
  var total = 0.0, across = 0.0, down = 0.0
  for y in 50..80 {
    for x in 50..80 {
      total += @at(x, y)
      across += @at(x, y) * (F64(x) + 0.5)
      down += @at(x, y) * (F64(y) + 0.5)
    }
  }

  (total, across / total, down / total)
}

// Sampling a disc at the pixels' centers moves its center of mass by up to 0.024 at these sizes.
test "a hard dab has a disc's area, and is centered on the pen even between pixels" {
  (x, y) = (64.0 + F64(each(0..8)) / 8.0, each(63.5, 63.8))
  size = each(4.0, 10.0)
  (total, center_x, center_y) = stamped(Brush { size, hardness: 1.0 }, [Sample(x, y)]).weigh()
  expect total.is_near(0.7854 * size * size, 0.8)
  expect center_x.is_near(x, 0.025) and center_y.is_near(y, 0.025)
}

test "a dab of half a pixel leaves about a quarter of a pixel's paint, wherever it falls" {
  pen = Sample(each(64.0, 64.25, 64.5), each(64.0, 64.5))
  (total, _, _) = stamped(Brush { size: 0.5 }, [pen]).weigh()
  expect 0.24 <= total <= 0.3
}

test "a soft dab fades all the way from its center" {
  coat = stamped(Brush { size: 39.0, hardness: 0.0 }, [Sample(64.5, 64.5)])
  expect coat.at(64, 64) == F64(whole - 1) / F64(whole)
  expect coat.at(74, 64).is_near(0.5, 0.001) and coat.at(84, 64) == 0.0
}

test "each dab covers its flow's share of what's left" {
  coat = stamped(Brush { size: 9.0, flow: 0.5 }, List.filled(3, Sample(64.5, 64.5)))
  expect coat.at(64, 64).is_near(0.875, 0.001)
}

test "dabs that are each too faint to see still add up" {
  coat = stamped(Brush { size: 9.0, flow: 0.001 }, List.filled(693, Sample(64.5, 64.5)))
  expect coat.at(64, 64).is_near(0.5, 0.005)
}

test "pressure can thin the flow without changing the size" {
  brush = Brush { size: 20.0, hardness: 1.0, pressure_size: 0.0, pressure_flow: 0.8 }
  expect stamped(brush, [Sample(64.5, 64.5, 0.25)]).at(72, 64).is_near(0.4, 0.001)
}

test "a leaning pen stretches the dab along itself, and not across" {
  brush = Brush { size: 20.0, hardness: 1.0, tilt_stretch: 2.0 }
  sideways = Sample(64.0, 64.0, tilt_x: each(45.0, -45.0))
  expect Dab(brush, sideways, canvas).area == Rect { left: 43, top: 54, right: 85, bottom: 74 }

  diagonal = stamped(brush, [Sample(64.5, 64.5, tilt_x: 90.0, tilt_y: -90.0)])
  expect diagonal.at(84, 44) > 0.99 and diagonal.at(44, 84) > 0.99 and diagonal.at(87, 41) == 0.0
  expect diagonal.at(70, 70) > 0.99 and diagonal.at(72, 72) == 0.0
}

test "only the bricks that were reached take memory" {
  expect stamped(Brush { size: 8.0 }, [Sample(9.0, 9.0), Sample(99_000.0, 99_000.0)]).brick_count()
    == 2
  expect stamped(Brush { size: 8.0 }, [Sample(-50.0, 9.0)]).brick_count() == 0
}

// Its box has 4,096 bricks. Each of the 128 bands has one on the diagonal, and at most one beside.
test "a thin nib that leans along a diagonal doesn't take its whole box" {
  brush = Brush { size: 4.0, tilt_stretch: 1e6 }
  area = Rect { ..canvas, right: 2048, bottom: 2048 }
  dab = Dab(brush, Sample(1024.0, 1024.0, 1.0, 90.0, 90.0), area)
  var coat = Coat.new(Ink(brush), area)
  coat.stamp([dab], dab.area)
  expect 128 <= coat.brick_count() <= 256
}

// No pixel of a brick is more than 33 from its middle, and a dab may take a block that's near it.
test "a dab of any shape only takes the bricks that it comes near" (seed: u64) {
  var rng = random.new(seed)
  nib = Nib(edit rng)
  area = Rect { ..canvas, right: extent, bottom: extent }
  dab = Dab(nib.brush, nib.pen, area)
  var coat = Coat.new(Ink(nib.brush), area)
  coat.stamp([dab], dab.area)

  expect coat.brick_count() > 0
  for down, band in coat.bands.items {
    for across, brick in band.items {
      (left, top) = ((band.first + across) * side, (coat.bands.first + down) * band_height)
      expect brick.coverage.is_empty() or nib.distance_to(left + 32, top + 8) <= 33.0 + 8.0
    }
  }
}
