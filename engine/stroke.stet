// A stroke in progress. It reads the picture under it, and never changes it.

import ./coat { Coat }
import ./dab { Dab }
import ./image { Image }
import ./rect { Rect }
import ./sample { Sample }
import ./settings { Brush }
import ./spacing { Spacer }
import ./wet { Wet }

// A stroke that doesn't smudge needs only a quarter of the memory, and is quicker to stamp.
type Paint = coat(Coat) | wet(Wet)

pub type Stroke {
  brush: Brush,
  spacer: Spacer,
  paint: Paint,
  // All that its dabs have reached.
  pub readonly area: Rect,
}

pub fn Stroke.new(brush: Brush) -> Stroke {
  paint: Paint = if brush.smudge > 0.0 { :wet(Wet.new()) } else { :coat(Coat.new()) }
  Stroke { brush, spacer: Spacer.new(), paint, area: Rect.empty() }
}

// Stamps the dabs that the samples lead to, and returns the area that those reach.
pub fn Stroke.add(edit self, picture: Image, samples: [Sample]) -> Rect {
  var changed = Rect.empty()
  for sample in samples {
    @spacer.move_to(@brush, sample, pen => {
      changed = changed.union(@paint.stamp(picture, @brush, pen))
    })
  }

  @area = @area.union(changed)
  changed
}

// Stamps the dab that's due as the pen lifts, if any, and returns the area that it reaches.
pub fn Stroke.lift(edit self, picture: Image) -> Rect {
  pen = @spacer.tap(@brush) else return Rect.empty()
  changed = @paint.stamp(picture, @brush, pen)
  @area = @area.union(changed)
  changed
}

fn Paint.stamp(edit self, picture: Image, brush: Brush, pen: Sample) -> Rect {
  dab = Dab(brush, pen, picture.bounds())
  match edit self {
    :coat(coat) => coat.stamp(dab)
    :wet(wet) => wet.stamp(picture, dab, brush.color)
  }

  dab.area
}

// Lays the stroke over an area of `out`, which holds the pixels of `frame`.
pub fn Stroke.lay(self, area: Rect, edit out: [u8], frame: Rect) {
  match @paint {
    :coat(coat) => coat.lay(@brush.color, @brush.opacity, area, edit out, frame)
    :wet(wet) => wet.lay(@brush.opacity, area, edit out, frame)
  }
}
