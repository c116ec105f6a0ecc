// What a coat's dabs add up to, for proofs. It takes each pixel alone, and every dab in turn.

import ../dab { Dab }
import ../rect { Extent, UnsignedRect }
import ../share { Share, approach, whole }

// The dabs that a coat has had. Coverage of `enough` shows as its full opacity.
pub spec data History { canvas: UnsignedRect, enough: Share, dabs: List<Dab> }

pub spec fn History.plus(self, dabs: [Dab]) -> History { History { ..self, dabs: @dabs + dabs } }

// How fully some dabs cover a pixel.
pub spec fn covered(dabs: [Dab], x: Extent, y: Extent) -> Share {
  last = dabs.last() else return 0
  approach(covered(dabs[..dabs.size - 1], x, y), whole, last.share_at(x, y))
}

pub spec fn keep_to_their_areas(dabs: [Dab], canvas: UnsignedRect) -> Bool {
  every dab in dabs { dab.keeps_to_its_area(canvas) and dab.area.is_inside(canvas) }
}

pub proof fn out_of_reach(dabs: [Dab], more: [Dab], x: Extent, y: Extent) {
  claim covered(dabs + more, x, y) >= covered(dabs, x, y)
  claim if every dab in more { not dab.area.has(x, y) } {
    covered(dabs + more, x, y) == covered(dabs, x, y)
  }

  if more.last() is some(last) { out_of_reach(dabs, more[..more.size - 1], x, y) }
}
