// A stroke in progress. It reads the picture under it, and never changes it.

import ./bands { each_band }
import ./coat { Coat }
import ./dab { Dab }
import ./history { keep_to_their_areas }
import ./image { Image }
import ./rect { Rect }
import ./sample { Sample }
import ./settings { Brush }
import ./spacing { Spacer }
import ./wet { Wet }

// A stroke that doesn't smudge needs far less memory, and is quicker to stamp.
type Paint = coat(Coat) | opaque_wet(Wet<3>) | wet(Wet<4>)

// Dabs are stamped in batches, which stay in the cache if they're no longer than this.
const batch_size = 256

pub type Stroke {
  brush: Brush,
  spacer: Spacer,
  paint: Paint,
  // The dabs that are waiting to be stamped. There are none between calls.
  waiting: List<Dab> = [],
  // All that its dabs have reached.
  pub readonly area: Rect,
  pub readonly canvas: ProofOnly<Rect>,
}
  claim @waiting.is_empty() and @paint.is_for(@canvas)

spec fn Paint.is_for(self, canvas: Rect) -> Bool {
  if self is :coat(coat) { coat.history.canvas == canvas }
}

pub fn Stroke.new(picture: Image, brush: Brush) -> Stroke {
  claim result.canvas == picture.bounds()

  paint: Paint = if brush.smudge == 0.0 {
    :coat(Coat.new(brush.color, brush.opacity, picture.bounds()))
  } else if picture.depth == 3 {
    :opaque_wet(Wet.new(brush.color, brush.opacity))
  } else {
    :wet(Wet.new(brush.color, brush.opacity))
  }

  Stroke {
    brush,
    spacer: Spacer.new(brush),
    paint,
    area: Rect.empty(),
    canvas: proof_only(picture.bounds()),
  }
}

// Stamps the dabs that the samples lead to, and returns the area that those reach.
pub simd fn Stroke.add(edit self, picture: Image, samples: [Sample]) -> Rect {
  proved require @canvas == picture.bounds()

  claim @canvas == old @canvas

  var changed = Rect.empty()
  for sample in samples {
    invariant @paint.is_for(@canvas) and keep_to_their_areas(@waiting, @canvas)

    while @spacer.step_toward(sample) is some(pen) {
      invariant @paint.is_for(@canvas) and keep_to_their_areas(@waiting, @canvas)
      decreases @spacer.steps_left(sample)

      @waiting.push(Dab(@brush, pen, picture.bounds()))
      if @waiting.size == batch_size {
        changed = changed.union(@paint.stamp(picture, @waiting))
        @waiting.clear()
      }
    }
  }

  changed = changed.union(@paint.stamp(picture, @waiting))
  @waiting.clear()
  @area = @area.union(changed)
  changed
}

// Stamps the dab that's due as the pen lifts, if any, and returns the area that it reaches.
pub fn Stroke.lift(edit self, picture: Image) -> Rect {
  proved require @canvas == picture.bounds()

  claim @canvas == old @canvas

  pen = @spacer.tap() else return Rect.empty()
  changed = @paint.stamp(picture, [Dab(@brush, pen, picture.bounds())])
  @area = @area.union(changed)
  changed
}

fn Paint.stamp(edit self, picture: Image, dabs: [Dab]) -> Rect {
  proved require @is_for(picture.bounds()), keep_to_their_areas(dabs, picture.bounds())

  claim @is_for(picture.bounds())

  area = box_around(dabs)
  match edit self {
    :coat(coat) => coat.stamp(dabs, area)
    :opaque_wet(wet) => wet.stamp(picture, dabs)
    :wet(wet) => wet.stamp(picture, dabs)
  }

  area
}

inline fn box_around(dabs: [Dab]) -> Rect {
  claim every dab in dabs { dab.area.is_inside(result) }

  var area = Rect.empty()
  for i, dab in dabs {
    invariant every j in 0..i { dabs[j].area.is_inside(area) }

    area = area.union(dab.area)
  }

  area
}

// Writes a part of one band into `rows`, with the stroke over the picture. `rows` has the columns
// of `frame`, and starts at the part's top.
pub fn Stroke.draw(self, picture: Image, part: Rect, edit rows: [u8], frame: Rect) {
  match @paint {
    :coat(coat) if picture.depth == 3 => coat.draw<3>(picture, part, edit rows, frame)
    :coat(coat) => coat.draw<4>(picture, part, edit rows, frame)
    :opaque_wet(wet) => wet.draw(picture, part, edit rows, frame)
    :wet(wet) => wet.draw(picture, part, edit rows, frame)
  }
}

// Makes the stroke a part of the picture.
pub fn Stroke.merge(self, edit picture: Image) {
  (width, depth) = (picture.width, picture.depth)
  each_band(@area, edit picture.bytes[..], 0, width * depth, (part, edit rows) => {
    match @paint {
      :coat(coat) if depth == 3 => coat.merge<3>(part, edit rows, width)
      :coat(coat) => coat.merge<4>(part, edit rows, width)
      :opaque_wet(wet) => wet.merge(part, edit rows, width)
      :wet(wet) => wet.merge(part, edit rows, width)
    }
  })
}
