// The paint of a stroke that smudges. It's a sparse copy of the picture, which the dabs push around
// and add color to.
//
// Each dab drags along what was under the one before it, and then lays down its own paint.

part proofs/wet

import ./blend { Weights, mix_pixels }
import ./dab { Dab }
import ./image { Channel, Image, channels }
import ./ink { Ink }
import ./passes { pixels_for_threads }
import ./pixels { Pixels, group }
import ./proofs/history { keep_to_their_areas }
import ./rect { Extent, Position, UnsignedRect }
import ./rows { has_room, layout_of, mix_in, offset, put, put_whole }
import ./share { Level }
import ./smear { Cell, Row, Smear }
import ./sparse { Sparse }
import ./tiles { TileNumber, side }

// Every dab moves its rows to the cores and back, so each is boxed to make that cheap.
type Rows<planes> = Sparse<Box<Row<planes>>?>

inline fn stored_row<planes>(rows: Rows<planes>, y: Int) -> read Row<planes>? {
  if rows.get(y) is some(some(row)) { row.value } else { none }
}

// It keeps `planes` channels of each pixel. Where a picture stays opaque, alpha needn't be one.
pub type Wet<planes> {
  pub readonly ink: Ink,
  rows: Rows<planes> = Sparse {},
  // The pixel that the last dab was centered in.
  last_center: (Position, Position)? = none,
  // Scratch space for what a small dab is about to drag onto one row.
  carried: List<Level> = [],
}

pub fn Wet.new<planes>(ink: Ink) -> Wet<planes> { Wet { ink } }

// A row that's been taken out to be smeared.
data Line<planes> { y: Extent, row: Box<Row<planes>> }

// A large dab is cut into about this many jobs, for the cores to share.
const job_count = 32

pub fn Wet.stamp<planes>(edit self, picture: Image, dabs: [Dab]) {
  proved require planes >= picture.depth, keep_to_their_areas(dabs, picture.bounds())

  claim identical(some(self), (old self).after(picture, dabs)) and identical(@ink, old @ink)
  claim @looks_the_same_beside(old self, picture, dabs)

  for i, dab in dabs {
    invariant identical(some(self), (old self).after(picture, dabs[..i]))
      and identical(@ink, old @ink)

    // The proofs know a smudge only as `with_dab` for each dab in turn, so this has to call that,
    // which takes the paint by value. Leaving a blank here moves it, where `self` would be copied.
    before = replace(edit self, Wet.new(@ink))
    self = before.with_dab(picture, dab) else never
  }

  proof looks_the_same(self, old self, picture, dabs)
}

pub spec fn Wet.looks_the_same_beside<planes>(
  self,
  other: Wet<planes>,
  picture: Image,
  dabs: [Dab],
) -> Bool {
  every x: Extent {
    every y: Extent {
      every channel: Channel {
        if picture.bounds().has(x, y) and every dab in dabs { not dab.area.has(x, y) } {
          @shown(picture, x, y, channel) == other.shown(picture, x, y, channel)
        }
      }
    }
  }
}

// Returns the paint that some dabs leave, taken one at a time. That's none if one would panic.
pub spec fn Wet.after<planes>(self, picture: Image, dabs: [Dab]) -> Wet<planes>? {
  last = dabs.last() else return self
  before = try @after(picture, dabs[..dabs.size - 1])
  if not suits(last, picture, planes) { return none }
  before.with_dab(picture, last)
}

// This always has an answer. It's optional so that `after` can call it, where a panic counts as
// none.
fn Wet.with_dab<planes>(take self, picture: Image, dab: Dab) -> Wet<planes>? {
  proved require suits(dab, picture, planes)

  var next = self
  next.stamp_one(picture, dab)
  next
}

spec fn suits(dab: Dab, picture: Image, planes: Int) -> Bool {
  planes >= picture.depth
    and dab.keeps_to_its_area(picture.bounds())
    and dab.area.is_inside(picture.bounds())
}

fn Wet.stamp_one<planes>(edit self, picture: Image, dab: Dab) {
  proved require suits(dab, picture, planes)

  claim differ_only_in(@rows, old @rows, picture, dab.area) and identical(@ink, old @ink)

  // Paint moves by whole pixels, since resampling it at every dab would blur it. Taking the step
  // between two rounded centers keeps it from drifting away from the pen.
  (x, y) = dab.center_pixel()
  (last_x, last_y) = @last_center else (x, y)
  @last_center = (x, y)
  area = dab.area
  if area.is_empty() { return }

  smear = Smear(dab, @ink, i32(x - last_x), i32(y - last_y), picture.bounds())
  @rows.include(area.top, area.bottom, none)
  if area.width() * area.height() < 2 * pixels_for_threads {
    smear_in_turn(edit @rows, smear, picture, edit @carried)
  } else {
    smear_in_parallel(edit @rows, smear, picture)
  }
}

// Returns an area's rows against the pen's direction, as `place` counts up.
inline fn row_number(area: UnsignedRect, down: Int, place: Extent) -> Int {
  if down > 0 { area.bottom - 1 - place } else { area.top + place }
}

// Going against the pen's direction means that a row only changes after its paint has been picked
// up. So every pixel is dragged from how things were before this dab.
fn smear_in_turn<planes>(
  edit rows: Rows<planes>,
  smear: Smear,
  picture: Image,
  edit carried: List<Level>,
) {
  proved require smear.suits(picture, planes), has_rows(rows, smear.dab.area)

  claim differ_only_in(rows, old rows, picture, smear.dab.area)

  area = smear.dab.area
  untouched = Row<planes>.new()
  for place in 0..area.height() {
    y = row_number(area, smear.down, place)
    var line = take_line(edit rows, y)
    source = stored_row(rows, y - smear.down) else untouched
    smear.apply(picture, y, edit line.row.value, source, untouched, edit carried)
    put_back(edit rows, line)
  }
}

inline fn take_line<planes>(edit rows: Rows<planes>, y: Extent) -> Line<planes> {
  proved require rows.first <= y < rows.end()

  claim rows.first == (old rows).first and rows.end() == (old rows).end()
  claim result.y == y and identical(result.row.value, row_or_blank(old rows, y))
  claim every other: Extent {
    other == y or identical(row_or_blank(rows, other), row_or_blank(old rows, other))
  }

  Line { y, row: rows.at(y).take() else Box.of(Row<planes>.new()) }
}

inline fn put_back<planes>(edit rows: Rows<planes>, take line: Line<planes>) {
  proved require rows.first <= line.y < rows.end()

  claim rows.first == (old rows).first and rows.end() == (old rows).end()
  claim every y: Extent {
    identical(
      row_or_blank(rows, y),
      if y == (old line).y { (old line).row.value } else { row_or_blank(old rows, y) },
    )
  }

  rows.at(line.y) = line.row
}

type Job<planes> = List<Line<planes>>

fn smear_in_parallel<planes>(edit rows: Rows<planes>, smear: Smear, picture: Image) {
  proved require smear.suits(picture, planes), has_rows(rows, smear.dab.area)

  claim differ_only_in(rows, old rows, picture, smear.dab.area)

  var jobs = take_jobs(edit rows, smear)
  spec taken = jobs
  jobs.parallel_each((k, edit job) => {
    invariant jobs.size == taken.size and every j in 0..jobs.size {
      if j < k {
        is_smeared(jobs[j], taken[j], picture, smear.dab.area)
      } else {
        identical(jobs[j], taken[j])
      }
    }

    smear_lines(smear, picture, edit job, rows)
  })

  proof are_all_smeared(jobs, taken, rows, old rows, picture, smear.dab.area)
  put_all_back(
    edit rows,
    jobs,
    proof_only(Goal { before: old rows, picture, area: smear.dab.area }),
  )
}

inline fn put_all_back<planes>(
  edit rows: Rows<planes>,
  take jobs: List<Job<planes>>,
  goal: ProofOnly<Goal<planes>>,
) {
  proved require has_rows(rows, goal.area),
    every job in jobs {
      every line in job { goal.allows_line(line) }
    }

  proved require every y: Extent {
    goal.allows(row_or_blank(rows, y), y) or is_in_a_job(jobs, y)
  }

  claim every y: Extent { goal.allows(row_or_blank(rows, y), y) }

  for j, job in take jobs {
    invariant every y: Extent {
      goal.allows(row_or_blank(rows, y), y) or is_in_a_job((old jobs)[j..], y)
    }

    put_job_back(edit rows, job, goal)
  }
}

inline fn put_job_back<planes>(
  edit rows: Rows<planes>,
  take job: Job<planes>,
  goal: ProofOnly<Goal<planes>>,
) {
  proved require has_rows(rows, goal.area), every line in job { goal.allows_line(line) }

  claim has_rows(rows, goal.area)
  claim every y: Extent {
    if is_in(old job, y) or goal.allows(row_or_blank(old rows, y), y) {
      goal.allows(row_or_blank(rows, y), y)
    }
  }

  for i, line in take job {
    invariant every y: Extent {
      if goal.allows(row_or_blank(old rows, y), y) { goal.allows(row_or_blank(rows, y), y) }
    }

    invariant every k in 0..i {
      goal.allows(row_or_blank(rows, (old job)[k].y), (old job)[k].y)
    }

    put_back(edit rows, line)
  }
}

// Moves a dab's rows out into jobs.
//
// A row takes paint from the one `down` above it, so the rows fall into chains that have nothing to
// do with each other. Each chain is listed against the pen's direction. Where a long one has to be
// cut, the job before the cut needs the row after it, so a copy of what it will read stays behind.
fn take_jobs<planes>(edit rows: Rows<planes>, smear: Smear) -> List<Job<planes>> {
  proved require has_rows(rows, smear.dab.area), not smear.dab.area.is_empty()

  // No row is lost.
  claim has_rows(rows, smear.dab.area) and are_taken(result, [], rows, old rows, smear.dab.area)

  (area, down) = (smear.dab.area, smear.down)
  job_size = area.height().ceil_div(job_count)
  step = if down == 0 { area.height() } else { min(Int(down).abs(), area.height()) }
  var jobs = List<Job<planes>>(), job = Job<planes>()
  for chain in 0..step {
    // Each row is still in place, or else in a job.
    invariant has_rows(rows, area) and are_taken(jobs, job, rows, old rows, area)

    var place = chain
    while place < area.height() {
      invariant place >= 0 and place % step == chain
      invariant has_rows(rows, area) and are_taken(jobs, job, rows, old rows, area)
      invariant are_untaken(rows, old rows, area, down, step, chain, place)

      line = take_line(edit rows, row_number(area, down, place))
      starts_chain = place == chain
      if job.size >= if starts_chain { job_size } else { 2 * job_size } {
        jobs.push(job.take())
        if not starts_chain {
          put_back(edit rows, Line { y: line.y, row: Box.of(smear.source_in(line.row.value)) })
        }
      }

      if job.is_empty() { job.reserve(2 * job_size) }
      job.push(line)
      place += step
    }
  }

  jobs.push(job)
  jobs
}

fn smear_lines<planes>(
  smear: Smear,
  picture: Image,
  edit lines: [Line<planes>],
  others: Rows<planes>,
) {
  spec area = smear.dab.area
  proved require smear.suits(picture, planes),
    every line in lines { area.top <= line.y < area.bottom }

  claim is_smeared(lines, old lines, picture, area)

  var carried = List<Level>()
  untouched = Row<planes>.new()
  for i in 0..lines.size {
    lines.edit_item(i, (edit _, edit line, edit later) => {
      source = find_row(line.y - smear.down, later, others) else untouched
      upcoming = if later.is_empty() {
        untouched
      } else {
        find_row(later[0].y - smear.down, later, others) else untouched
      }

      smear.apply(picture, line.y, edit line.row.value, source, upcoming, edit carried)
    })
  }
}

// Finds a row that's about to be read. If it's in this job, it's one of the next two.
inline fn find_row<planes>(
  y: Int,
  later: [Line<planes>],
  others: Rows<planes>,
) -> read Row<planes>? {
  if later.size > 0 and later[0].y == y { return later[0].row.value }
  if later.size > 1 and later[1].y == y { return later[1].row.value }
  stored_row(others, y)
}

// Returns how a channel of a pixel looks with the paint over it. It's mixed once, by the opacity,
// however many dabs have reached it.
pub spec fn Wet.over<planes>(self, under: u8, x: Int, y: Int, channel: Int) -> u8 {
  opaque

  cell = @cell_at(x / side, y) else return under
  @ink.protection.mixed(under, cell.byte(x % side, channel), @ink.opacity, x, y, channel)
}

spec fn Wet.cell_at<planes>(self, number: Int, y: Int) -> Cell<planes>? {
  if stored_row(@rows, y) is some(row) { row.cell(number) } else { none }
}

pub spec fn Wet.shown<planes>(self, picture: Image, x: Int, y: Int, channel: Int) -> u8 {
  @over(picture.byte(x, y, channel), x, y, channel)
}

// Writes a part of the picture into `rows`, with the paint over it. `rows` holds the pixels of
// `frame`.
pub simd fn Wet.draw<planes>(
  self,
  picture: Image,
  part: UnsignedRect,
  edit rows: [u8],
  frame: UnsignedRect,
) {
  proved require planes >= picture.depth
  proved require has_room(rows.size, part, frame, channels), part.is_inside(picture.bounds())

  claim @has_drawn(picture, rows, old rows, part, frame, 0, part.bottom)

  // With a loop of its own, a stroke pays nothing for protection that's off.
  if @ink.protection.is_off() {
    @draw_rows(false, picture, part, edit rows, frame)
  } else {
    @draw_rows(true, picture, part, edit rows, frame)
  }
}

inline fn Wet.draw_rows<planes>(
  self,
  protects: Bool,
  picture: Image,
  part: UnsignedRect,
  edit rows: [u8],
  frame: UnsignedRect,
) {
  proved require planes >= picture.depth, protects or @ink.protection.is_off()
  proved require has_room(rows.size, part, frame, channels), part.is_inside(picture.bounds())

  claim @has_drawn(picture, rows, old rows, part, frame, 0, part.bottom)

  opacity = @ink.opacity
  stride = frame.width() * channels
  untouched = Row<planes>.new()
  for y in part.top..part.bottom {
    row = stored_row(@rows, y) else untouched
    upcoming = stored_row(@rows, y + 1) else untouched
    for number in part.left / side..(part.right + side - 1) / side {
      x = number * side
      upcoming.prefetch(number)
      for k in 0..4 {
        rows.prefetch(offset<channels>(x, y, frame) + stride + k * 64)
      }

      shown = @tile_row(protects, picture, row, number, y, opacity)
      if part.left <= x and x + side <= part.right {
        for k in 0..4 {
          invariant @has_drawn(picture, rows, old rows, part, frame, x + k * group, y)

          put_whole<channels>(edit rows, x + k * group, y, shown[k], part, frame)
        }
      } else {
        for k in 0..4 {
          invariant @has_drawn(picture, rows, old rows, part, frame, x + k * group, y)

          if part.left < x + (k + 1) * group and x + k * group < part.right {
            put<channels>(edit rows, x + k * group, y, shown[k], part, frame)
          }
        }
      }
    }
  }
}

// Returns how one row of a tile looks.
inline fn Wet.tile_row<planes>(
  self,
  protects: Bool,
  picture: Image,
  row: Row<planes>,
  number: TileNumber,
  y: Extent,
  opacity: u8,
) -> [Pixels; 4] {
  proved require planes >= picture.depth, y < picture.height, opacity == @ink.opacity
  proved require identical(row.cell(number), @cell_at(number, y)),
    protects or @ink.protection.is_off()

  claim every k in 0..4 { @is_shown(picture, result[k], number * side + k * group, y) }

  x = number * side
  weights: Weights = [opacity; 2 * group]
  var shown = [pixels.blank; 4], has_paint = false
  if row.cell(number) is some(cell) { (shown, has_paint) = (cell.groups(), true) }
  spec paint = shown
  proof mixes_a_cell(self, number, y, paint)
  if has_paint and opacity == 255 and not protects { return shown }
  picture.prefetch_tile_row<planes>(x, y + 1)
  under = picture.tile_row<planes>(x, y)
  for k in 0..4 {
    invariant every j in 0..4 {
      if j < k { @is_shown(picture, shown[j], x + j * group, y) } else { shown[j] == paint[j] }
    }

    shown[k] = if not has_paint {
      under[k]
    } else if protects {
      @ink.protection.mix_pixels(under[k], shown[k], weights, x + k * group, y)
    } else {
      mix_pixels(under[k], shown[k], weights)
    }
  }

  shown
}

// Lays the paint in a part into `rows`, which holds the picture's pixels in `frame`.
pub simd fn Wet.merge<planes>(self, part: UnsignedRect, edit rows: [u8], frame: UnsignedRect) {
  proved require frame.left == 0, has_room(rows.size, part, frame, planes)

  claim @has_merged(rows, old rows, part, frame, 0, part.bottom)

  weights: Weights = [@ink.opacity; 2 * group]
  untouched = Row<planes>.new()
  for y in part.top..part.bottom {
    row = stored_row(@rows, y) else untouched
    upcoming = stored_row(@rows, y + 1) else untouched
    for number in part.left / side..(part.right + side - 1) / side {
      // The cells before this one are done, and the rest are untouched, so none is mixed twice.
      invariant @has_merged(rows, old rows, part, frame, number * side, y)

      upcoming.prefetch(number)
      cell = row.cell(number) else continue
      paint = cell.groups()
      proof mixes_a_cell(self, number, y, paint)
      for k in 0..4 {
        invariant @has_merged(rows, old rows, part, frame, number * side + k * group, y)

        x = number * side + k * group
        if x < part.right {
          mix_in<planes>(edit rows, x, y, paint[k], weights, @ink.protection, part, frame)
        }
      }
    }
  }
}

// Whether the part has been drawn as far as a pixel, and nothing else has changed.
pub spec fn Wet.has_drawn<planes>(
  self,
  picture: Image,
  rows: [u8],
  before: [u8],
  part: UnsignedRect,
  frame: UnsignedRect,
  x: Int,
  y: Int,
) -> Bool {
  layout = layout_of(frame, channels)
  rows.size == before.size and every i in 0..rows.size {
    rows[i]
      == if layout.is_done(i, part, x, y, 1) {
        @shown(picture, layout.x(i), layout.y(i), i % channels)
      } else {
        before[i]
      }
  }
}

// The same for merging.
pub spec fn Wet.has_merged<planes>(
  self,
  rows: [u8],
  before: [u8],
  part: UnsignedRect,
  frame: UnsignedRect,
  x: Int,
  y: Int,
) -> Bool {
  layout = layout_of(frame, planes)
  rows.size == before.size and every i in 0..rows.size {
    rows[i]
      == if layout.is_done(i, part, x, y, 1) {
        @over(before[i], layout.x(i), layout.y(i), i % planes)
      } else {
        before[i]
      }
  }
}

spec fn Wet.is_shown<planes>(self, picture: Image, shown: Pixels, x: Int, y: Int) -> Bool {
  every k in 0..shown.size {
    if x + k / channels < picture.width {
      shown[k] == @shown(picture, x + k / channels, y, k % channels)
    }
  }
}

proof fn mixes_a_cell<planes>(wet: Wet<planes>, number: TileNumber, y: Extent, paint: [Pixels; 4]) {
  require if wet.cell_at(number, y) is some(cell) { paint == cell.groups() }

  claim every part in 0..4 {
    every k in 0..group * channels {
      every under: u8 {
        wet.over(under, number * side + part * group + k / channels, y, k % channels)
          == if wet.cell_at(number, y) is none {
            under
          } else {
            wet.ink.protection.mixed(
              under,
              paint[part][k],
              wet.ink.opacity,
              number * side + part * group + k / channels,
              y,
              k % channels,
            )
          }
      }
    }
  }
}
