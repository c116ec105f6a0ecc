// Why a coat only has to stamp the bands and bricks that its dabs cross, and why it
// draws each pixel with the weight that they add up to.

part of coat

import ../brick { has_the_weight, is_passed_by }
import ../image { Channel }
import ../tiles { index_of }
import ./history { out_of_reach }

// How many of each the largest canvas has, down and across.
const band_count = max_distance / band_height
const brick_count = max_distance / side

spec fn band_holds(band: Band, history: History, number: Int) -> Bool {
  band.end() <= brick_count and every k in 0..brick_count {
    band.item(k, unreached).holds(history, k * side, number * band_height)
  }
}

spec fn bands_hold(bands: Sparse<Band>, history: History) -> Bool {
  bands.end() <= band_count
    and every k in 0..band_count { band_holds(bands.item(k, no_band), history, k) }
}

proof fn band_is_passed_by(band: Band, history: History, dabs: [Dab], top: Extent) {
  require top % band_height == 0, band_holds(band, history, top / band_height)
  require every dab in dabs { dab.area.is_empty() or not crosses(dab.area, top) }

  claim band_holds(band, history.plus(dabs), top / band_height)

  prove every k in 0..brick_count {
    band.item(k, unreached).holds(history.plus(dabs), k * side, top)
  } by {
    is_passed_by(band.item(k, unreached), history, dabs, k * side, top)
  }
}

// The bands first..end have been stamped, and the dabs reach no others.
proof fn other_bands_hold(
  before: Sparse<Band>,
  now: Sparse<Band>,
  history: History,
  dabs: [Dab],
  area: UnsignedRect,
  first: Int,
  end: Int,
) {
  require bands_hold(before, history), now.end() == before.end()
  require every dab in dabs { dab.area.is_inside(area) }
  require area.is_empty() or first * band_height <= area.top and area.bottom <= end * band_height
  require every k in 0..band_count {
    if first <= k < end {
      band_holds(now.item(k, no_band), history.plus(dabs), k)
    } else {
      identical(now.item(k, no_band), before.item(k, no_band))
    }
  }

  claim bands_hold(now, history.plus(dabs))

  prove every k in 0..band_count { band_holds(now.item(k, no_band), history.plus(dabs), k) } by {
    if not (first <= k < end) {
      band_is_passed_by(before.item(k, no_band), history, dabs, k * band_height)
    }
  }
}

// Drawing

spec fn Coat.is_paint(self, paint: Pixels) -> Bool {
  every k in 0..paint.size { paint[k] == @ink.rgba()[k % channels] }
}

spec fn Coat.has_weights(self, strip: Strip, x: Int, y: Int) -> Bool {
  every k in 0..strip.size {
    if @history.canvas.has(x + k / 16 * 4 + k % 4, y + k / 4 % 4) {
      strip[k] == @weight_at(x + k / 16 * 4 + k % 4, y + k / 4 % 4)
    }
  }
}

spec fn Coat.brick_at(self, x: Int, y: Int) -> Brick {
  @bands.item(y / band_height, no_band).item(x / side, unreached)
}

proof fn pixel_has_its_weight(coat: Coat, x: Extent, y: Extent) {
  require x < max_distance, y < max_distance

  claim coat.brick_at(x, y).is_full_only_from(coat.history.enough)
  claim if coat.history.canvas.has(x, y) {
    coat.weight_at(x, y)
      == weight(coat.brick_at(x, y).coverage_at(index_of(x, y)), coat.ink.opacity)
  }

  has_the_weight(coat.brick_at(x, y), coat.history, coat.ink.opacity, x, y)
}

proof fn finds_the_strip(coat: Coat, x: Extent, y: Extent) {
  require x < max_distance, y < max_distance, x % group == 0, y % 4 == 0

  spec brick = coat.brick_at(x, y)
  claim brick.is_full_only_from(coat.history.enough)
  claim every k in 0..4 * group {
    if coat.history.canvas.has(x + k / 16 * 4 + k % 4, y + k / 4 % 4) {
      coat.weight_at(x + k / 16 * 4 + k % 4, y + k / 4 % 4)
        == weight(brick.coverage_at(strip_at(x, y) * 16 + k), coat.ink.opacity)
    }
  } by {
    pixel_has_its_weight(coat, x + k / 16 * 4 + k % 4, y + k / 4 % 4)
  }

  pixel_has_its_weight(coat, x, y)
}

proof fn is_in_the_strip(x: Extent, y: Extent, k: Int) {
  require x < max_distance, y < max_distance, x % group == 0, y % 4 == 0, 0 <= k < 4 * group

  spec column = x + k / 16 * 4 + k % 4
  spec row = y + k / 4 % 4
  claim column / side == x / side and row / band_height == y / band_height
  claim column < max_distance
    and row < max_distance
    and index_of(column, row) == strip_at(x, y) * 16 + k
}

proof fn bare_is_unchanged(coat: Coat, under: u8, alpha: u8, x: Int, y: Int, channel: Int) {
  about coat.over(under, alpha, x, y, channel)
  claim if coat.weight_at(x, y) == 0 { coat.over(under, alpha, x, y, channel) == under }
}

// There's no paint beside a band's bricks.
proof fn is_bare_beyond(coat: Coat, top: Extent) {
  require top < max_distance, top % 4 == 0

  spec band = coat.bands.item(top / band_height, no_band)
  claim band.end() <= brick_count
  claim every x: Int {
    every y in top..top + 4 {
      if x < band.first * side or x >= band.end() * side { coat.weight_at(x, y) == 0 }
    }
  } by {
    if coat.history.canvas.has(x, y) { pixel_has_its_weight(coat, x, y) }
  }
}

proof fn is_bare(coat: Coat, left: Extent, top: Extent) {
  require left < max_distance, top < max_distance, left % group == 0, top % 4 == 0
  require every k in 0..4 * group {
    coat.brick_at(left, top).coverage_at(strip_at(left, top) * 16 + k) == 0
  }

  claim every x in left..left + group {
    every y in top..top + 4 { coat.weight_at(x, y) == 0 }
  } by {
    spec k = (x - left) / 4 * 16 + (y - top) * 4 + (x - left) % 4
    prove x == left + k / 16 * 4 + k % 4 and y == top + k / 4 % 4
    is_in_the_strip(left, top, k)
    pixel_has_its_weight(coat, x, y)
  }
}

proof fn shows_through(coat: Coat, strip: Strip, x: Extent, y: Extent, row: Quarter) {
  require coat.has_weights(strip, x, y)

  claim every column in x..x + group {
    if every share in strip { share == 0 } { coat.weight_at(column, y + row) == 0 }
  } by {
    spec j = (column - x) / 4 * 16 + row * 4 + (column - x) % 4
    prove not coat.history.canvas.has(column, y + row)
      or strip[j] == coat.weight_at(column, y + row)
  }
}

// Whether the first `count` rows of a strip have been drawn, and nothing else has changed.
spec fn Coat.has_drawn_strip(
  self,
  picture: Image,
  rows: [u8],
  before: [u8],
  part: UnsignedRect,
  frame: UnsignedRect,
  x: Int,
  y: Int,
  count: Int,
) -> Bool {
  layout = layout_of(frame, channels)
  rows.size == before.size and every i in 0..rows.size {
    rows[i]
      == if is_in_strip(layout.x(i), layout.y(i), part, x, y, count) {
        @shown(picture, layout.x(i), layout.y(i), i % channels)
      } else {
        before[i]
      }
  }
}

spec fn Coat.has_merged_strip(
  self,
  rows: [u8],
  before: [u8],
  part: UnsignedRect,
  frame: UnsignedRect,
  depth: Int,
  x: Int,
  y: Int,
  count: Int,
) -> Bool {
  layout = layout_of(frame, depth)
  depth > 0 and rows.size == before.size and every i in 0..rows.size {
    rows[i]
      == if is_in_strip(layout.x(i), layout.y(i), part, x, y, count) {
        @over(before[i], alpha_beside(before, i, depth), layout.x(i), layout.y(i), i % depth)
      } else {
        before[i]
      }
  }
}

spec fn is_in_strip(x: Int, y: Int, part: UnsignedRect, left: Int, top: Int, count: Int) -> Bool {
  part.has(x, y) and left <= x < left + group and top <= y < top + count
}

// How it looks

pub proof fn is_the_same_beside(
  coat: Coat,
  before: Coat,
  dabs: [Dab],
  area: UnsignedRect,
  picture: Image,
) {
  require identical(coat.history, before.history.plus(dabs)),
    before.history.canvas == picture.bounds()
  require identical(coat.ink, before.ink), every dab in dabs { dab.area.is_inside(area) }

  claim every x: Extent {
    every y: Extent {
      every channel: Channel {
        if picture.bounds().has(x, y) and not area.has(x, y) {
          coat.shown(picture, x, y, channel) == before.shown(picture, x, y, channel)
        }
      }
    }
  } by {
    out_of_reach(before.history.dabs, dabs, x, y)
  }
}
