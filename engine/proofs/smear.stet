// Why smearing a row changes nothing outside the dab's area, though it works on whole runs.

part of smear

// Too faint for any share.
spec fn is_faint(strength: F32) -> Bool { strength.abs() <= 1e-9 }

proof fn stays_faint(strength: F32, contact: F32) {
  require -5.0 <= contact <= 1.0

  claim if strength.abs() <= 1e-10 { is_faint(strength * contact) }
}

spec fn are_depths(depths: [F32]) -> Bool {
  depths.size == paper.period and every depth in depths { 0.0 <= depth <= 256.0 }
}

proof fn knows_the_columns() {
  claim every i in 0..side { identical(tile_columns[i], F32(i)) }
}

proof fn finds_a_strength(dab: Dab, x: Extent, column: RunStart, y: Extent, k: Int) {
  require x < max_distance, x % side == column, 0 <= k < run

  spec footprint = dab.footprint(Corner(x - column, y))
  spec square = if dab.is_round() {
    footprint.round_square_at(tile_columns[column + k], F32(y % side))
  } else {
    footprint.square_at(tile_columns[column + k], F32(y % side))
  }

  claim dab.may_spill or identical(dab.falloff.at(square.sqrt()), dab.strength_at(x + k, y))

  knows_the_columns()
}

spec fn keeps_faint_lanes<planes>(
  levels: [[Level; run]; planes],
  cell: Cell<planes>,
  column: RunStart,
  strengths: [F32; run],
) -> Bool {
  every plane in 0..planes {
    every k in 0..run {
      if is_faint(strengths[k]) { levels[plane][k] == cell.levels[plane * side + column + k] }
    }
  }
}

// Whether it has only changed in a run, and there only where the dab isn't faint.
spec fn Cell.keeps_faint<planes>(
  self,
  before: Cell<planes>,
  column: RunStart,
  strengths: [F32; run],
) -> Bool {
  every i in 0..side * planes {
    @levels[i] == before.levels[i]
      or column <= i % side < column + run and not is_faint(strengths[i % side - column])
  }
}

spec fn Cell.keeps<planes>(
  self,
  before: Cell<planes>,
  canvas: UnsignedRect,
  area: UnsignedRect,
  number: Int,
  y: Int,
) -> Bool {
  every i in 0..side * planes {
    if canvas.has(number * side + i % side, y) and not area.has(number * side + i % side, y) {
      @levels[i] == before.levels[i]
    }
  }
}

spec fn is_kept<planes>(
  now: Slot<planes>,
  before: Slot<planes>,
  canvas: UnsignedRect,
  area: UnsignedRect,
  number: Int,
  y: Int,
) -> Bool {
  now is some(cell) and before is some(was) and cell.value.keeps(was.value, canvas, area, number, y)
}

// Whether the first planes of a cell have the picture's pixels from `x` on.
spec fn is_copied(levels: [Level], planes: Int, picture: Image, x: Int, y: Int) -> Bool {
  planes * side <= levels.size and every i in 0..planes * side {
    if x + i % side < picture.width {
      levels[i] == to_level(picture.byte(x + i % side, y, i / side))
    }
  }
}

spec fn is_filled<planes>(
  now: Slot<planes>,
  before: Slot<planes>,
  picture: Image,
  number: Int,
  y: Int,
) -> Bool {
  if before is not none { return identical(now, before) }
  now is some(cell) and is_copied(cell.levels, planes, picture, number * side, y)
}
