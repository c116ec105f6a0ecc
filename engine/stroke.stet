// A stroke in progress. It reads the picture under it, and never changes it.

import ./bands { finds_the_band, is_small, part_at, rows_around, rows_per_pass }
import ./coat { Coat }
import ./dab { Dab }
import ./history { keep_to_their_areas }
import ./image { Depth, Image, channels }
import ./rect { Rect }
import ./rows { finds_a_byte, has_room, layout_of, skips_rows }
import ./sample { Sample }
import ./settings { Brush }
import ./spacing { Spacer }
import ./wet { Wet }

// A stroke that doesn't smudge needs far less memory, and is quicker to stamp.
type Paint = coat(Coat) | opaque_wet(Wet<3>) | wet(Wet<4>)

// Dabs are stamped in batches, which stay in the cache if they're no longer than this.
const batch_size = 256

pub type Stroke {
  brush: Brush,
  spacer: Spacer,
  paint: Paint,
  // The dabs that are waiting to be stamped. There are none between calls.
  waiting: List<Dab> = [],
  // All that its dabs have reached.
  pub readonly area: Rect,
  pub readonly picture: ProofOnly<Image>,
}
  claim @waiting.is_empty() and @paint.is_for(@picture) and @area.is_inside(@picture.bounds())

spec fn Paint.is_for(self, picture: Image) -> Bool {
  match self {
    :coat(coat) => coat.history.canvas == picture.bounds()
    :opaque_wet(_) => picture.depth == 3
    :wet(_) => picture.depth == channels
  }
}

pub fn Stroke.new(picture: Image, brush: Brush) -> Stroke {
  claim identical(result.picture, picture)

  paint: Paint = if brush.smudge == 0.0 {
    :coat(Coat.new(brush.color, brush.opacity, picture.bounds()))
  } else if picture.depth == 3 {
    :opaque_wet(Wet.new(brush.color, brush.opacity))
  } else {
    :wet(Wet.new(brush.color, brush.opacity))
  }

  Stroke {
    brush,
    spacer: Spacer.new(brush),
    paint,
    area: Rect.empty(),
    picture: proof_only(picture),
  }
}

// Stamps the dabs that the samples lead to, and returns the area that those reach.
pub simd fn Stroke.add(edit self, picture: Image, samples: [Sample]) -> Rect {
  proved require identical(@picture, picture)

  claim identical(@picture, picture)

  var changed = Rect.empty()
  for sample in samples {
    invariant @paint.is_for(picture)
      and keep_to_their_areas(@waiting, picture.bounds())
      and changed.is_inside(picture.bounds())

    while @spacer.step_toward(sample) is some(pen) {
      invariant @paint.is_for(picture)
        and keep_to_their_areas(@waiting, picture.bounds())
        and changed.is_inside(picture.bounds())
      decreases @spacer.steps_left(sample)

      @waiting.push(Dab(@brush, pen, picture.bounds()))
      if @waiting.size == batch_size {
        changed = changed.union(@paint.stamp(picture, @waiting))
        @waiting.clear()
      }
    }
  }

  changed = changed.union(@paint.stamp(picture, @waiting))
  @waiting.clear()
  @area = @area.union(changed)
  changed
}

// Stamps the dab that's due as the pen lifts, if any, and returns the area that it reaches.
pub fn Stroke.lift(edit self, picture: Image) -> Rect {
  proved require identical(@picture, picture)

  claim identical(@picture, picture)

  pen = @spacer.tap() else return Rect.empty()
  changed = @paint.stamp(picture, [Dab(@brush, pen, picture.bounds())])
  @area = @area.union(changed)
  changed
}

fn Paint.stamp(edit self, picture: Image, dabs: [Dab]) -> Rect {
  proved require @is_for(picture), keep_to_their_areas(dabs, picture.bounds())

  claim @is_for(picture) and result.is_inside(picture.bounds())

  area = box_around(dabs, proof_only(picture.bounds()))
  match edit self {
    :coat(coat) => coat.stamp(dabs, area)
    :opaque_wet(wet) => wet.stamp(picture, dabs)
    :wet(wet) => wet.stamp(picture, dabs)
  }

  area
}

inline fn box_around(dabs: [Dab], canvas: ProofOnly<Rect>) -> Rect {
  claim if keep_to_their_areas(dabs, canvas) { result.is_inside(canvas) }
  claim every dab in dabs { dab.area.is_inside(result) }

  var area = Rect.empty()
  for i, dab in dabs {
    invariant if keep_to_their_areas(dabs, canvas) { area.is_inside(canvas) }
    invariant every j in 0..i { dabs[j].area.is_inside(area) }

    area = area.union(dab.area)
  }

  area
}

// Returns how a channel of a pixel looks with the stroke over it.
pub spec fn Stroke.over(self, under: u8, x: Int, y: Int, channel: Int) -> u8 {
  match @paint {
    :coat(coat) => coat.over(under, x, y, channel)
    :opaque_wet(wet) => wet.over(under, x, y, channel)
    :wet(wet) => wet.over(under, x, y, channel)
  }
}

// Writes a part of the picture into `rows`, with the stroke over it. `rows` holds the pixels of
// `frame`.
pub fn Stroke.draw(self, picture: Image, part: Rect, edit rows: [u8], frame: Rect) {
  spec layout = layout_of(frame, channels)
  proved require identical(@picture, picture)
  proved require has_room(rows.size, part, frame, channels), part.is_inside(picture.bounds())

  claim every i in 0..rows.size {
    rows[i]
      == if part.has(layout.x(i), layout.y(i)) {
        @over(
          picture.byte(layout.x(i), layout.y(i), i % channels),
          layout.x(i),
          layout.y(i),
          i % channels,
        )
      } else {
        (old rows)[i]
      }
  }

  match @paint {
    :coat(coat) if picture.depth == 3 => coat.draw<3>(picture, part, edit rows, frame)
    :coat(coat) => coat.draw<4>(picture, part, edit rows, frame)
    :opaque_wet(wet) => wet.draw(picture, part, edit rows, frame)
    :wet(wet) => wet.draw(picture, part, edit rows, frame)
  }
}

// Makes the stroke a part of the picture.
pub fn Stroke.merge(self, edit picture: Image) {
  proved require identical(@picture, picture)

  claim picture.bounds() == (old picture).bounds() and picture.depth == (old picture).depth
  claim @has_merged(picture.bytes, (old picture).bytes, @area, picture.bounds())

  canvas = picture.bounds()
  if @area.is_empty() { return }
  proof mul_monotonic(@area.bottom, picture.height, picture.width * picture.depth)
  if is_small(@area) {
    @merge_part(@area, edit picture.bytes[..], canvas, picture.depth)
    return
  }

  (frame, depth) = (rows_around(@area, canvas), picture.depth)
  stride = frame.width() * depth
  proof skips_rows(canvas, frame.top, depth)
  proof skips_rows(canvas, frame.bottom, depth)
  proof mul_monotonic(frame.top, frame.bottom, stride)
  @merge_bands(edit picture.bytes[frame.top * stride..frame.bottom * stride], frame, depth)
}

inline fn Stroke.merge_bands(self, edit rows: [u8], frame: Rect, depth: Depth) {
  spec layout = layout_of(frame, depth)
  proved require depth == @picture.depth,
    frame.left == 0,
    rows.size == frame.height() * frame.width() * depth
  proved require not @area.is_empty(),
    @area.is_inside(frame),
    frame.bottom == @area.bottom,
    @area.top < frame.top + rows_per_pass

  claim @has_merged(rows, old rows, @area, frame)

  stride = frame.width() * depth
  rows.parallel_chunks(rows_per_pass * stride, (at, edit band) => {
    invariant every i in 0..rows.size {
      rows[i]
        == if i < at and @area.has(layout.x(i), layout.y(i)) {
          @over((old rows)[i], layout.x(i), layout.y(i), i % depth)
        } else {
          (old rows)[i]
        }
    }

    proof finds_the_band(frame, depth, at)
    top = frame.top + at / stride
    proof skips_rows(frame, top, depth)
    proof skips_rows(frame, min(top + rows_per_pass, frame.bottom), depth)
    @merge_part(part_at(@area, top), edit band, Rect { ..frame, top }, depth)
  })
}

fn Stroke.merge_part(self, part: Rect, edit rows: [u8], frame: Rect, depth: Depth) {
  proved require depth == @picture.depth, frame.left == 0
  proved require has_room(rows.size, part, frame, depth), part.is_inside(@picture.bounds())

  claim @has_merged(rows, old rows, part, frame)

  match @paint {
    :coat(coat) if depth == 3 => coat.merge<3>(part, edit rows, frame)
    :coat(coat) => coat.merge<4>(part, edit rows, frame)
    :opaque_wet(wet) => wet.merge(part, edit rows, frame)
    :wet(wet) => wet.merge(part, edit rows, frame)
  }
}

// Whether each of a part's pixels has been mixed with the stroke once, and nothing else has
// changed.
pub spec fn Stroke.has_merged(self, rows: [u8], before: [u8], part: Rect, frame: Rect) -> Bool {
  layout = layout_of(frame, @picture.depth)
  rows.size == before.size and every i in 0..rows.size {
    rows[i]
      == if part.has(layout.x(i), layout.y(i)) {
        @over(before[i], layout.x(i), layout.y(i), i % @picture.depth)
      } else {
        before[i]
      }
  }
}
