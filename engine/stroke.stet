// A stroke in progress. It reads the picture under it, and never changes it.

import ./bands { each_band }
import ./coat { Coat }
import ./dab { Dab }
import ./image { Image, channels }
import ./rect { Rect }
import ./sample { Sample }
import ./settings { Brush }
import ./spacing { Spacer }
import ./wet { Wet }

// A stroke that doesn't smudge needs only a quarter of the memory, and is quicker to stamp.
type Paint = coat(Coat) | wet(Wet)

// Dabs are stamped in batches, which stay in the cache if they're no longer than this.
const batch_size = 256

pub type Stroke {
  brush: Brush,
  spacer: Spacer,
  paint: Paint,
  // The dabs that are waiting to be stamped. There are none between calls.
  waiting: List<Dab> = [],
  // All that its dabs have reached.
  pub readonly area: Rect,
}

pub fn Stroke.new(brush: Brush) -> Stroke {
  paint: Paint = if brush.smudge > 0.0 {
    :wet(Wet.new())
  } else {
    :coat(Coat.new(brush.color, brush.opacity))
  }

  Stroke { brush, spacer: Spacer.new(), paint, area: Rect.empty() }
}

// Stamps the dabs that the samples lead to, and returns the area that those reach.
pub simd fn Stroke.add(edit self, picture: Image, samples: [Sample]) -> Rect {
  var changed = Rect.empty()
  for sample in samples {
    @spacer.move_to(@brush, sample, pen => {
      @waiting.push(Dab(@brush, pen, picture.bounds()))
      if @waiting.size == batch_size {
        changed = changed.union(@paint.stamp(picture, @brush, @waiting))
        @waiting.clear()
      }
    })
  }

  changed = changed.union(@paint.stamp(picture, @brush, @waiting))
  @waiting.clear()
  @area = @area.union(changed)
  changed
}

// Stamps the dab that's due as the pen lifts, if any, and returns the area that it reaches.
pub fn Stroke.lift(edit self, picture: Image) -> Rect {
  pen = @spacer.tap(@brush) else return Rect.empty()
  changed = @paint.stamp(picture, @brush, [Dab(@brush, pen, picture.bounds())])
  @area = @area.union(changed)
  changed
}

fn Paint.stamp(edit self, picture: Image, brush: Brush, dabs: [Dab]) -> Rect {
  var area = Rect.empty()
  for dab in dabs { area = area.union(dab.area) }
  match edit self {
    :coat(coat) => coat.stamp(dabs, area)
    :wet(wet) => {
      for dab in dabs { wet.stamp(picture, dab, brush.color) }
    }
  }

  area
}

// Writes an area into `out`, which holds the pixels of `frame`, with the stroke over the picture.
pub fn Stroke.draw(self, picture: Image, area: Rect, edit out: [u8], frame: Rect) {
  stride = frame.width() * channels
  match @paint {
    :coat(coat) => each_band(
      area,
      edit out[(area.top - frame.top) * stride..],
      stride,
      (part, edit rows) => { coat.draw(picture, part, edit rows, frame) },
    )
    :wet(wet) => {
      picture.draw(area, edit out, frame)
      wet.lay(@brush.opacity, area, edit out, frame)
    }
  }
}

// Makes the stroke a part of the picture.
pub fn Stroke.merge(self, edit picture: Image) {
  frame = picture.bounds()
  stride = frame.width() * channels
  match @paint {
    :coat(coat) => each_band(
      @area,
      edit picture.bytes[@area.top * stride..],
      stride,
      (part, edit rows) => { coat.merge(part, edit rows, frame.width()) },
    )
    :wet(wet) => wet.lay(@brush.opacity, @area, edit picture.bytes[..], frame)
  }
}
