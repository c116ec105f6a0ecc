// Why a smudging dab changes nothing outside its area, and loses no row, however it's cut into
// jobs.

part of wet

spec fn row_or_blank<planes>(rows: Rows<planes>, y: Int) -> Row<planes> {
  if rows.item(y, none) is some(row) { row.value } else { Row<planes>.new() }
}

spec fn has_rows<planes>(rows: Rows<planes>, area: UnsignedRect) -> Bool {
  rows.first <= area.top and area.bottom <= rows.end()
}

spec fn differ_only_in<planes>(
  rows: Rows<planes>,
  before: Rows<planes>,
  picture: Image,
  area: UnsignedRect,
) -> Bool {
  every y: Extent {
    row_or_blank(rows, y).differs_only_in(row_or_blank(before, y), picture, y, area)
  }
}

spec fn is_same_at<planes>(
  rows: Rows<planes>,
  before: Rows<planes>,
  picture: Image,
  x: Int,
  y: Int,
) -> Bool {
  x >= picture.width or every plane in 0..planes {
    row_or_blank(rows, y).level(picture, x, y, plane)
      == row_or_blank(before, y).level(picture, x, y, plane)
  }
}

spec fn are_same_beside<planes>(
  rows: Rows<planes>,
  before: Rows<planes>,
  picture: Image,
  dabs: [Dab],
) -> Bool {
  every x: Extent {
    every y: Extent {
      if every dab in dabs { not dab.area.has(x, y) } { is_same_at(rows, before, picture, x, y) }
    }
  }
}

proof fn looks_the_same<planes>(
  wet: Wet<planes>,
  before: Wet<planes>,
  picture: Image,
  dabs: [Dab],
) {
  require planes >= picture.depth,
    identical(wet.ink, before.ink),
    are_same_beside(wet.rows, before.rows, picture, dabs)

  claim wet.looks_the_same_beside(before, picture, dabs)
}

pub proof fn mixes_by_its_opacity<planes>(
  wet: Wet<planes>,
  picture: Image,
  dabs: [Dab],
  under: u8,
  x: Extent,
  y: Extent,
  channel: Channel,
) {
  claim if wet.after(picture, dabs) is some(last) {
    identical(last.ink, wet.ink)
      and (last.over(under, x, y, channel) == under or any paint: u8 {
        last.over(under, x, y, channel)
          == wet.ink.protection.mixed(under, paint, wet.ink.opacity, x, y, channel)
      })
  }

  if dabs.size > 0 {
    mixes_by_its_opacity(wet, picture, dabs[..dabs.size - 1], under, x, y, channel)
  }
}

pub proof fn stamps_in_turn<planes>(wet: Wet<planes>, picture: Image, dabs: [Dab], more: [Dab]) {
  claim if wet.after(picture, dabs) is some(between) {
    identical(wet.after(picture, dabs + more), between.after(picture, more))
  }

  if more.size > 0 { stamps_in_turn(wet, picture, dabs, more[..more.size - 1]) }
}

// What the rows should be like once a dab has been stamped.
spec data Goal<planes> { before: Rows<planes>, picture: Image, area: UnsignedRect }

spec fn Goal.allows<planes>(self, row: Row<planes>, y: Int) -> Bool {
  opaque

  row.differs_only_in(row_or_blank(@before, y), @picture, y, @area)
}

spec fn Goal.allows_line<planes>(self, line: Line<planes>) -> Bool {
  @area.top <= line.y < @area.bottom and @allows(line.row.value, line.y)
}

spec fn is_in<planes>(job: [Line<planes>], y: Int) -> Bool {
  any line in job { line.y == y }
}

spec fn is_in_a_job<planes>(jobs: [Job<planes>], y: Int) -> Bool {
  any job in jobs { is_in(job, y) }
}

spec fn is_taken<planes>(line: Line<planes>, start: Rows<planes>, area: UnsignedRect) -> Bool {
  area.top <= line.y < area.bottom and identical(line.row.value, row_or_blank(start, line.y))
}

// Each line is one of the area's rows as it was, and each row that isn't in place is in a job.
spec fn are_taken<planes>(
  jobs: [Job<planes>],
  job: [Line<planes>],
  rows: Rows<planes>,
  start: Rows<planes>,
  area: UnsignedRect,
) -> Bool {
  (every other in jobs {
    every line in other { is_taken(line, start, area) }
  })
    and (every line in job { is_taken(line, start, area) })
    and every y: Extent {
      identical(row_or_blank(rows, y), row_or_blank(start, y))
        or is_in_a_job(jobs, y)
        or is_in(job, y)
    }
}

// Later chains are still in place, and so is this one from `from` on.
spec fn are_untaken<planes>(
  rows: Rows<planes>,
  start: Rows<planes>,
  area: UnsignedRect,
  down: Int,
  step: Int,
  chain: Int,
  from: Int,
) -> Bool {
  step > 0 and every place in 0..area.height() {
    if place % step > chain or place % step == chain and place >= from {
      identical(
        row_or_blank(rows, row_number(area, down, place)),
        row_or_blank(start, row_number(area, down, place)),
      )
    }
  }
}

spec fn is_smeared<planes>(
  lines: [Line<planes>],
  before: [Line<planes>],
  picture: Image,
  area: UnsignedRect,
) -> Bool {
  lines.size == before.size and every i in 0..lines.size {
    lines[i].y == before[i].y
      and lines[i].row.value.differs_only_in(before[i].row.value, picture, lines[i].y, area)
  }
}

proof fn are_all_smeared<planes>(
  jobs: [Job<planes>],
  taken: [Job<planes>],
  rows: Rows<planes>,
  start: Rows<planes>,
  picture: Image,
  area: UnsignedRect,
) {
  require are_taken(taken, [], rows, start, area), jobs.size == taken.size
  require every j in 0..jobs.size { is_smeared(jobs[j], taken[j], picture, area) }

  spec goal = Goal { before: start, picture, area }
  claim every job in jobs {
    every line in job { goal.allows_line(line) }
  }

  claim every y: Extent {
    goal.allows(row_or_blank(rows, y), y) or is_in_a_job(jobs, y)
  }
}
