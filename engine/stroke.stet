// A stroke in progress. It reads the picture under it, and never changes it.

import ./coat { Coat }
import ./dab { Dab }
import ./image { Image }
import ./rect { Rect }
import ./sample { Sample }
import ./settings { Brush }
import ./spacing { Spacer }

pub type Stroke {
  brush: Brush,
  spacer: Spacer,
  coat: Coat,
  // All that its dabs have reached.
  pub readonly area: Rect,
}

pub fn Stroke.new(brush: Brush) -> Stroke {
  Stroke { brush, spacer: Spacer.new(), coat: Coat.new(), area: Rect.empty() }
}

// Stamps the dabs that the samples lead to, and returns the area that those reach.
pub fn Stroke.add(edit self, picture: Image, samples: [Sample]) -> Rect {
  var changed = Rect.empty()
  for sample in samples {
    @spacer.move_to(@brush, sample, pen => {
      dab = Dab(@brush, pen, picture.bounds())
      @coat.stamp(dab)
      changed = changed.union(dab.area)
    })
  }

  @area = @area.union(changed)
  changed
}

// Lays the stroke over an area of `out`, which holds the pixels of `frame`.
pub fn Stroke.lay(self, area: Rect, edit out: [u8], frame: Rect) {
  @coat.lay(@brush.color, @brush.opacity, area, edit out, frame)
}
