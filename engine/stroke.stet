// A stroke in progress. It reads the picture under it, and never changes it.

part proofs/stroke

import ./coat { Coat, is_the_same_beside }
import ./dab { Dab }
import ./image { Channel, Depth, Image, channels }
import ./ink { Ink }
import ./passes { finds_the_pass, is_small, part_at, rows_around, rows_per_pass }
import ./planner { Planner }
import ./proofs/history { keep_to_their_areas }
import ./proofs/walk { Walk, all_dabs, step, walk }
import ./protection { Protection }
import ./rect { Extent, Rect, UnsignedRect }
import ./rows { alpha_beside, has_room, layout_of, skips_rows }
import ./sample { Sample }
import ./settings { Brush }
import ./wet { Wet, stamps_in_turn }

// A stroke that doesn't smudge needs far less memory, and is quicker to stamp.
type Paint = coat(Coat) | opaque_wet(Wet<3>) | wet(Wet<4>)

// Dabs are stamped in batches, which stay in the cache if they're no longer than this.
const batch_size = 256

pub type Stroke {
  planner: Planner,
  paint: Paint,
  // The dabs that are waiting to be stamped. There are none between calls.
  waiting: List<Dab> = [],
  // All that its dabs have reached.
  pub readonly area: UnsignedRect,
  pub readonly input: ProofOnly<Input>,
  stamped: ProofOnly<List<Dab>> = proof_only([]),
}
  // It's where its samples lead, however they were grouped, and has stamped just their dabs.
  claim identical(@planner, @input.walk().planner) and identical(@planner.brush(), @input.brush)
  claim @waiting.is_empty()
    and identical(@stamped, @input.walk().dabs)
    and @paint.has(@input, @stamped)
  claim @area.ends_in(@input.picture.bounds()) and @paint.is_within(@area, @input.picture)

pub fn Stroke.new(picture: Image, protection: Protection, brush: Brush) -> Stroke {
  claim identical(result.input, Input { picture, protection, brush, samples: [] })
    and result.area.is_empty()

  ink = Ink(brush, protection)
  paint: Paint = if brush.smudge == 0.0 {
    :coat(Coat.new(ink, picture.bounds()))
  } else if ink.leaves_opaque(picture) {
    :opaque_wet(Wet.new(ink))
  } else {
    :wet(Wet.new(ink))
  }

  spec input = Input { picture, protection, brush, samples: [] }
  proof starts_clear(paint, input)
  Stroke { planner: Planner.new(brush), paint, area: Rect.empty(), input: proof_only(input) }
}

// Stamps the dabs that the samples lead to, and returns the area that those reach.
pub simd fn Stroke.add(edit self, picture: Image, samples: [Sample]) -> UnsignedRect {
  proved require identical(@input.picture, picture)

  claim identical(@input, (old @input).plus(samples))
  claim result.ends_in(picture.bounds()) and @differs_only_in(old self, result)

  canvas = picture.bounds()
  var changed = Rect.empty()
  for i, sample in samples {
    invariant identical(
      Walk { planner: @planner, dabs: @stamped + @waiting },
      walk(@input.brush, @input.samples + samples[..i], canvas),
    )
    invariant identical(@planner.brush(), @input.brush)
      and keep_to_their_areas(@waiting, canvas)
      and @waiting.size < batch_size
    invariant @paint.has(@input, @stamped) and @paint.has_changed(old @paint, changed, picture)

    spec next = walk(@input.brush, @input.samples + samples[..i + 1], canvas)

    // The walk of one more sample is the walk so far, taken on to that sample.
    proof walks_on(@input.brush, @input.samples, samples, i, canvas)
    loop {
      invariant identical(
        Walk { planner: @planner, dabs: @stamped + @waiting }.to(sample, canvas),
        next,
      )
      invariant identical(@planner.brush(), @input.brush)
        and keep_to_their_areas(@waiting, canvas)
        and @waiting.size < batch_size
      invariant @paint.has(@input, @stamped) and @paint.has_changed(old @paint, changed, picture)
      decreases @planner.steps_left(sample)

      spec before = @planner
      pen = @planner.step_toward(sample) else {
        prove identical(step(before, sample, canvas), some((@planner, none)))
        break
      }

      dab = Dab(@planner.brush(), pen, canvas)
      prove identical(step(before, sample, canvas), some((@planner, some(dab))))
      prove identical(@stamped + @waiting + [dab], @stamped + (@waiting + [dab]))
      @waiting.push(dab)
      if @waiting.size == batch_size {
        changed = changed.union(@paint.flush(picture, edit @waiting, @input, edit @stamped))
      }
    }
  }

  changed = changed.union(@paint.flush(picture, edit @waiting, @input, edit @stamped))
  @area = @area.union(changed)
  @input = proof_only(@input.plus(samples))
  changed
}

// Whether it looks the same as another stroke outside an area.
pub spec fn Stroke.differs_only_in(self, other: Stroke, area: UnsignedRect) -> Bool {
  @paint.has_changed(other.paint, area, @input.picture)
}

// Stamps any dabs that are due as the pen lifts, and makes the stroke a part of the picture.
// Returns the area that those reach.
pub fn Stroke.finish(take self, edit picture: Image) -> UnsignedRect {
  proved require identical(@input.picture, picture)

  claim picture.bounds() == (old picture).bounds() and result.ends_in(picture.bounds())
  claim every x: Extent {
    every y: Extent {
      every channel: Channel {
        if picture.bounds().has(x, y) {
          picture.byte(x, y, channel) == (old @input).finished(x, y, channel)
            and (result.has(x, y) or picture.byte(x, y, channel) == (old self).shown(x, y, channel))
        }
      }
    }
  }

  Stroke { planner, paint: unlifted, area, input, stamped, .. } = take self
  var paint = unlifted
  changed = paint.stamp(picture, planner.lifting_dabs(picture.bounds()), input, stamped)

  spec dabs = all_dabs(input.brush, input.samples, picture.bounds())

  // This waits until now so that canceling leaves the picture as it was.
  if paint.ink().erases() { picture.add_alphas() }
  spec unmerged = picture
  prove paint.has(input, dabs) and paint.is_within(area.union(changed), picture)
  paint.merge(area.union(changed), edit picture)
  prove every x: Extent {
    every y: Extent {
      every channel: Channel {
        if picture.bounds().has(x, y) {
          picture.byte(x, y, channel) == paint.shown(input.picture, x, y, channel)
            and paint.shown(input.picture, x, y, channel) == input.finished(x, y, channel)
        }
      }
    }
  } by {
    is_merged_at(paint, unmerged, picture, area.union(changed), x, y, channel)
    looks_painted(paint, input, dabs, x, y, channel)
  }

  changed
}

fn Paint.ink(self) -> read Ink {
  match self {
    :coat(coat) => coat.ink
    :opaque_wet(wet) => wet.ink
    :wet(wet) => wet.ink
  }
}

// Stamps the waiting dabs, which then count as stamped, and returns the area that they reach.
inline fn Paint.flush(
  edit self,
  picture: Image,
  edit waiting: List<Dab>,
  input: ProofOnly<Input>,
  edit stamped: ProofOnly<List<Dab>>,
) -> UnsignedRect {
  proved require identical(input.picture, picture),
    @has(input, stamped),
    keep_to_their_areas(waiting, picture.bounds())

  claim waiting.is_empty() and identical(stamped, old stamped + old waiting)
  claim @has(input, stamped) and @has_changed(old self, result, picture)

  area = @stamp(picture, waiting, input, stamped)
  stamped = proof_only(stamped + waiting)
  waiting.clear()
  area
}

// `earlier` is the dabs that it has had so far.
fn Paint.stamp(
  edit self,
  picture: Image,
  dabs: [Dab],
  input: ProofOnly<Input>,
  earlier: ProofOnly<List<Dab>>,
) -> UnsignedRect {
  proved require identical(input.picture, picture),
    @has(input, earlier),
    keep_to_their_areas(dabs, picture.bounds())

  claim @has(input, earlier + dabs) and @has_changed(old self, result, picture)

  area = box_around(dabs, proof_only(picture.bounds()))
  match edit self {
    :coat(coat) => coat.stamp(dabs, area)
    :opaque_wet(wet) => wet.stamp(picture, dabs)
    :wet(wet) => wet.stamp(picture, dabs)
  }

  proof stamps_in_turn(Wet<3>.new(input.ink()), picture, earlier, dabs)
  proof stamps_in_turn(Wet<channels>.new(input.ink()), picture, earlier, dabs)
  proof if old self is :coat(before) and self is :coat(coat) {
    is_the_same_beside(coat, before, dabs, area, picture)
  }

  area
}

inline fn box_around(dabs: [Dab], canvas: ProofOnly<UnsignedRect>) -> UnsignedRect {
  claim if keep_to_their_areas(dabs, canvas) { result.ends_in(canvas) }
  claim every dab in dabs { dab.area.is_inside(result) }

  var area = Rect.empty()
  for dab in dabs { area = area.union(dab.area) }

  area
}

// Returns how a channel of a pixel looks with the stroke over it.
pub spec fn Stroke.shown(self, x: Int, y: Int, channel: Int) -> u8 {
  @paint.shown(@input.picture, x, y, channel)
}

spec fn Paint.shown(self, picture: Image, x: Int, y: Int, channel: Int) -> u8 {
  @over(picture.byte(x, y, channel), picture.byte(x, y, 3), x, y, channel)
}

spec fn Paint.over(self, under: u8, alpha: u8, x: Int, y: Int, channel: Int) -> u8 {
  match self {
    :coat(coat) => coat.over(under, alpha, x, y, channel)
    :opaque_wet(wet) => wet.over(under, x, y, channel)
    :wet(wet) => wet.over(under, x, y, channel)
  }
}

// Writes a part of the picture into `rows`, with the stroke over it. `rows` holds the pixels of
// `frame`.
pub fn Stroke.draw(self, picture: Image, part: UnsignedRect, edit rows: [u8], frame: UnsignedRect) {
  spec layout = layout_of(frame, channels)
  proved require identical(@input.picture, picture)
  proved require has_room(rows.size, part, frame, channels), part.is_inside(picture.bounds())

  claim every i in 0..rows.size {
    rows[i]
      == if part.has(layout.x(i), layout.y(i)) {
        @shown(layout.x(i), layout.y(i), i % channels)
      } else {
        (old rows)[i]
      }
  }

  match @paint {
    :coat(coat) if picture.depth == 3 => coat.draw<3>(picture, part, edit rows, frame)
    :coat(coat) => coat.draw<4>(picture, part, edit rows, frame)
    :opaque_wet(wet) => wet.draw(picture, part, edit rows, frame)
    :wet(wet) => wet.draw(picture, part, edit rows, frame)
  }
}

// Lays the paint in an area into the picture.
fn Paint.merge(self, area: UnsignedRect, edit picture: Image) {
  proved require @is_for(picture.bounds(), picture.depth), area.is_inside(picture.bounds())

  claim picture.bounds() == (old picture).bounds() and picture.depth == (old picture).depth
  claim @has_merged(picture.bytes, (old picture).bytes, area, picture.bounds(), picture.depth)

  canvas = picture.bounds()
  if area.is_empty() { return }
  if is_small(area) {
    @merge_part(area, edit picture.bytes[..], canvas, picture.depth, proof_only(canvas))
    return
  }

  (frame, depth) = (rows_around(area, canvas), picture.depth)
  stride = frame.width() * depth
  proof skips_rows(canvas, frame.top, depth)
  proof skips_rows(canvas, frame.bottom, depth)
  @merge_passes(
    area,
    edit picture.bytes[frame.top * stride..frame.bottom * stride],
    frame,
    depth,
    proof_only(canvas),
  )
}

inline fn Paint.merge_passes(
  self,
  area: UnsignedRect,
  edit rows: [u8],
  frame: UnsignedRect,
  depth: Depth,
  canvas: ProofOnly<UnsignedRect>,
) {
  spec layout = layout_of(frame, depth)
  proved require @is_for(canvas, depth),
    frame.left == 0,
    rows.size == frame.height() * frame.width() * depth
  proved require not area.is_empty(),
    area.is_inside(canvas),
    area.is_inside(frame),
    frame.bottom == area.bottom,
    area.top < frame.top + rows_per_pass

  claim @has_merged(rows, old rows, area, frame, depth)

  stride = frame.width() * depth
  rows.parallel_chunks(rows_per_pass * stride, (at, edit pass) => {
    invariant every i in 0..rows.size {
      rows[i]
        == if i < at and area.has(layout.x(i), layout.y(i)) {
          @over(
            (old rows)[i],
            alpha_beside(old rows, i, depth),
            layout.x(i),
            layout.y(i),
            i % depth,
          )
        } else {
          (old rows)[i]
        }
    }

    proof finds_the_pass(frame, depth, at)
    top = frame.top + at / stride
    proof skips_rows(frame, top, depth)
    proof skips_rows(frame, min(top + rows_per_pass, frame.bottom), depth)
    @merge_part(part_at(area, top), edit pass, Rect { ..frame, top }, depth, canvas)
  })
}

fn Paint.merge_part(
  self,
  part: UnsignedRect,
  edit rows: [u8],
  frame: UnsignedRect,
  depth: Depth,
  canvas: ProofOnly<UnsignedRect>,
) {
  proved require @is_for(canvas, depth), frame.left == 0
  proved require has_room(rows.size, part, frame, depth), part.is_inside(canvas)

  claim @has_merged(rows, old rows, part, frame, depth)

  match self {
    :coat(coat) if depth == 3 => coat.merge<3>(part, edit rows, frame)
    :coat(coat) => coat.merge<4>(part, edit rows, frame)
    :opaque_wet(wet) => wet.merge(part, edit rows, frame)
    :wet(wet) => wet.merge(part, edit rows, frame)
  }
}

// Whether each of a part's pixels has been mixed with the stroke once, and nothing else has
// changed.
spec fn Paint.has_merged(
  self,
  rows: [u8],
  before: [u8],
  part: UnsignedRect,
  frame: UnsignedRect,
  depth: Depth,
) -> Bool {
  layout = layout_of(frame, depth)
  rows.size == before.size and every i in 0..rows.size {
    rows[i]
      == if part.has(layout.x(i), layout.y(i)) {
        @over(before[i], alpha_beside(before, i, depth), layout.x(i), layout.y(i), i % depth)
      } else {
        before[i]
      }
  }
}
