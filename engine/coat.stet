// The paint of a stroke in one color. For each pixel, it keeps how fully the dabs have covered it.
//
// It's cut into bands of rows, which different cores can stamp, and those into bricks, which only
// take memory once they're reached.

part proofs/coat

import ./blend { mix_pixels, weight }
import ./brick { Brick, Quarter, Strip, strip_at, unreached, weights_of_row }
import ./dab { Dab }
import ./image { Image, channels }
import ./ink { Ink }
import ./passes { pixels_for_threads }
import ./pixels { Pixels, group }
import ./proofs/history { History, covered, keep_to_their_areas }
import ./rect { Extent, UnsignedRect, max_distance }
import ./rows { alpha_beside, fetch, has_room, layout_of, offset, put, put_whole }
import ./share { Share }
import ./sparse { Sparse }
import ./tiles { band_height, side }

type Band = Sparse<Brick>

pub type Coat {
  pub readonly ink: Ink,
  bands: Sparse<Band> = Sparse {},
  pub readonly history: ProofOnly<History>,
}
  // Every pixel has the coverage that its dabs add up to, or else both are enough.
  claim @history.enough == blend.full_coverage(@ink.opacity) and bands_hold(@bands, @history)

pub fn Coat.new(ink: Ink, canvas: UnsignedRect) -> Coat {
  claim identical(result.ink, ink)
  claim result.history.canvas == canvas and result.history.dabs.is_empty()

  spec history = History { canvas, enough: blend.full_coverage(ink.opacity), dabs: [] }
  Coat { ink, history: proof_only(history) }
}

// Stamps dabs in order. `area` is the box around them.
pub fn Coat.stamp(edit self, dabs: [Dab], area: UnsignedRect) {
  proved require keep_to_their_areas(dabs, @history.canvas),
    every dab in dabs { dab.area.is_inside(area) }

  claim identical(@history, (old @history).plus(dabs))
  claim identical(@ink, old @ink)

  stamp_bands(edit @bands, dabs, area, blend.full_coverage(@ink.opacity), @history)
  @history = proof_only(@history.plus(dabs))
}

inline fn stamp_bands(
  edit bands: Sparse<Band>,
  dabs: [Dab],
  area: UnsignedRect,
  enough: Share,
  history: ProofOnly<History>,
) {
  proved require bands_hold(bands, history), enough == history.enough
  proved require keep_to_their_areas(dabs, history.canvas),
    every dab in dabs { dab.area.is_inside(area) }

  claim bands_hold(bands, history.plus(dabs))

  if area.is_empty() { return }

  (first, end) = (area.top / band_height, area.bottom.ceil_div(band_height))
  bands.include(first, end, no_band)
  spec before = bands
  stamp_range(edit bands.range(first, end), first, dabs, enough, history)
  proof other_bands_hold(before, bands, history, dabs, area, first, end)
}

inline fn stamp_range(
  edit bands: [Band],
  first: Size,
  dabs: [Dab],
  enough: Share,
  history: ProofOnly<History>,
) {
  proved require first + bands.size <= band_count, enough == history.enough
  proved require keep_to_their_areas(dabs, history.canvas)
  proved require every k, band in bands { band_holds(band, history, first + k) }

  claim every k, band in bands { band_holds(band, history.plus(dabs), first + k) }

  // Thin lines lie in too few bands to gain from threads.
  if has_few_pixels(dabs) {
    for k, edit band in bands {
      stamp_band(edit band, (first + k) * band_height, dabs, enough, history)
    }
  } else {
    bands.parallel_each((k, edit band) => {
      stamp_band(edit band, (first + k) * band_height, dabs, enough, history)
    })
  }
}

inline fn has_few_pixels(dabs: [Dab]) -> Bool {
  var pixels = 0
  for dab in dabs {
    pixels += dab.area.width() * dab.area.height()
    if pixels >= 4 * pixels_for_threads { return false }
  }

  true
}

fn stamp_band(
  edit band: Band,
  top: Extent,
  dabs: [Dab],
  enough: Share,
  history: ProofOnly<History>,
) {
  proved require top % band_height == 0,
    top < max_distance,
    band_holds(band, history, top / band_height)
  proved require enough == history.enough, keep_to_their_areas(dabs, history.canvas)

  claim band_holds(band, history.plus(dabs), top / band_height)

  var left: Extent = max_distance, right: Extent = 0, start: Size = dabs.size, end: Size = 0
  for i, dab in dabs {
    invariant end == 0 and start == dabs.size or start < end <= i and left < right
    invariant every j in 0..i {
      if crosses(dabs[j].area, top) {
        start <= j < end and left <= dabs[j].area.left and dabs[j].area.right <= right
      }
    }

    if crosses(dab.area, top) {
      (left, right) = (min(left, dab.area.left), max(right, dab.area.right))
      (start, end) = (min(start, i), i + 1)
    }
  }

  if end == 0 {
    proof band_is_passed_by(band, history, dabs, top)
    return
  }

  spec past = history.plus(dabs[..start])
  (first, last) = (left / side, right.ceil_div(side))
  band.include(first, last, unreached)
  stamp_bricks(edit band.range(first, last), first, top, dabs[start..end], enough, proof_only(past))
  proof band_is_passed_by(band, past.plus(dabs[start..end]), dabs[end..], top)
}

// Whether an area has any pixels in the band at `top`.
inline fn crosses(area: UnsignedRect, top: Extent) -> Bool {
  area.bottom > top and area.top < top + band_height and area.left < area.right
}

inline fn stamp_bricks(
  edit bricks: [Brick],
  first: Size,
  top: Extent,
  dabs: [Dab],
  enough: Share,
  history: ProofOnly<History>,
) {
  proved require first + bricks.size <= brick_count, enough == history.enough
  proved require keep_to_their_areas(dabs, history.canvas)
  proved require every k, brick in bricks { brick.holds(history, (first + k) * side, top) }

  claim every k, brick in bricks { brick.holds(history.plus(dabs), (first + k) * side, top) }

  for k, edit brick in bricks { brick.stamp((first + k) * side, top, dabs, enough, history) }
}

const no_band: Band = Sparse {}

// Returns how a channel of a pixel looks with the coat over it. It's mixed once, however many dabs
// have reached it. `alpha` is the pixel's.
pub spec fn Coat.over(self, under: u8, alpha: u8, x: Int, y: Int, channel: Int) -> u8 {
  opaque

  @ink.protection.mixed(
    under,
    @ink.paint_on(under, alpha, channel),
    @weight_at(x, y),
    x,
    y,
    channel,
  )
}

pub spec fn Coat.weight_at(self, x: Int, y: Int) -> u8 {
  opaque

  claim result <= @ink.opacity

  if @history.canvas.has(x, y) { weight(covered(@history.dabs, x, y), @ink.opacity) } else { 0 }
}

// Writes a part of the picture into `rows`, with the coat over it. `rows` holds the pixels of
// `frame`. `depth` is the picture's.
pub simd fn Coat.draw<depth>(
  self,
  picture: Image,
  part: UnsignedRect,
  edit rows: [u8],
  frame: UnsignedRect,
) {
  proved require depth == picture.depth, @history.canvas == picture.bounds()
  proved require has_room(rows.size, part, frame, channels), part.is_inside(picture.bounds())

  claim @has_drawn(picture, rows, old rows, part, frame, 0, part.bottom)

  // With a loop of its own, a stroke pays nothing for protection that's off.
  if @ink.protection.is_off() {
    @draw_rows<depth>(false, picture, part, edit rows, frame)
  } else {
    @draw_rows<depth>(true, picture, part, edit rows, frame)
  }
}

inline fn Coat.draw_rows<depth>(
  self,
  protects: Bool,
  picture: Image,
  part: UnsignedRect,
  edit rows: [u8],
  frame: UnsignedRect,
) {
  proved require depth == picture.depth, @history.canvas == picture.bounds()
  proved require has_room(rows.size, part, frame, channels), part.is_inside(picture.bounds())
  proved require protects or @ink.protection.is_off()

  claim @has_drawn(picture, rows, old rows, part, frame, 0, part.bottom)

  (paint, opacity) = (pixels.all_of(@ink.rgba()), @ink.opacity)
  stride = frame.width() * channels
  for down in part.top / 4..(part.bottom + 3) / 4 {
    // The rows above are done, and those below are untouched.
    invariant @has_drawn(picture, rows, old rows, part, frame, 0, down * 4)

    y = down * 4
    band = @bands.get(y / band_height) else no_band
    for across in part.left / group..(part.right + group - 1) / group {
      invariant @has_drawn(picture, rows, old rows, part, frame, across * group, y)

      x = across * group
      for row in 4..8 {
        picture.prefetch<depth>(x, y + row)
        rows.prefetch(offset<channels>(x, y, frame) + row * stride)
      }

      var strip: Strip = [0; 4 * group], has_paint = false
      proof finds_the_strip(self, x, y)
      if band.get(across / 4) is some(brick) and brick.has_strip(strip_at(x, y)) {
        (strip, has_paint) = (brick.strip(strip_at(x, y), opacity), true)
      }

      prove @has_weights(strip, x, y)
      @draw_strip<depth>(protects, picture, x, y, paint, strip, has_paint, part, edit rows, frame)
    }
  }
}

inline fn Coat.draw_strip<depth>(
  self,
  protects: Bool,
  picture: Image,
  x: Extent,
  y: Extent,
  paint: Pixels,
  strip: Strip,
  has_paint: Bool,
  part: UnsignedRect,
  edit rows: [u8],
  frame: UnsignedRect,
) {
  proved require depth == picture.depth, @history.canvas == picture.bounds()
  proved require has_room(rows.size, part, frame, channels), part.is_inside(picture.bounds())
  proved require @is_paint(paint),
    @has_weights(strip, x, y),
    has_paint or every share in strip { share == 0 }
  proved require protects or @ink.protection.is_off()

  claim @has_drawn_strip(picture, rows, old rows, part, frame, x, y, 4)

  if part.top <= y and y + 4 <= part.bottom and part.left <= x and x + group <= part.right {
    for row in 0..4 {
      invariant @has_drawn_strip(picture, rows, old rows, part, frame, x, y, row)

      var shown = picture.load<depth>(x, y + row)
      proof shows_through(self, strip, x, y, row)
      if has_paint { shown = @over_row(protects, shown, paint, strip, x, y, row) }
      put_whole<channels>(edit rows, x, y + row, shown, part, frame)
    }
  } else {
    for row in 0..4 {
      invariant @has_drawn_strip(picture, rows, old rows, part, frame, x, y, row)

      if part.top <= y + row < part.bottom {
        under = picture.load<depth>(x, y + row)
        shown = @over_row(protects, under, paint, strip, x, y, row)
        put<channels>(edit rows, x, y + row, shown, part, frame)
      }
    }
  }
}

// Returns how one row of the strip at `x` and `y` looks over a group of pixels.
inline fn Coat.over_row(
  self,
  protects: Bool,
  under: Pixels,
  paint: Pixels,
  strip: Strip,
  x: Extent,
  y: Extent,
  row: Quarter,
) -> Pixels {
  proved require @is_paint(paint), @has_weights(strip, x, y), y + row < max_distance
  proved require protects or @ink.protection.is_off()

  claim every k in 0..result.size {
    if @history.canvas.has(x + k / channels, y + row) {
      result[k] == @over(
        under[k],
        under[k / channels * channels + 3],
        x + k / channels,
        y + row,
        k % channels,
      )
    }
  }

  weights = weights_of_row(strip, row)
  if not protects { return mix_pixels(under, paint, weights) }
  @ink.protection.mix_pixels(under, @ink.paint_on_pixels(under, paint), weights, x, y + row)
}

// Lays the coat's paint in a part into `rows`, which holds the picture's pixels in `frame`.
pub simd fn Coat.merge<depth>(self, part: UnsignedRect, edit rows: [u8], frame: UnsignedRect) {
  proved require part.is_inside(@history.canvas),
    frame.left == 0,
    has_room(rows.size, part, frame, depth)

  claim @has_merged(rows, old rows, part, frame, depth, 0, part.bottom)

  (paint, opacity) = (pixels.all_of(@ink.rgba()), @ink.opacity)
  for down in part.top / 4..(part.bottom + 3) / 4 {
    // The rows above are done, and those below are untouched, so no pixel is mixed twice.
    invariant @has_merged(rows, old rows, part, frame, depth, 0, down * 4)

    y = down * 4
    band = @bands.get(y / band_height) else no_band
    proof is_bare_beyond(self, y)
    for number in band.first..band.first + band.items.size {
      brick = band.at(number)
      for across in 0..side / group {
        invariant @has_merged(rows, old rows, part, frame, depth, number * side + across * group, y)

        x = number * side + across * group
        proof finds_the_strip(self, x, y)
        if brick.has_strip(strip_at(x, y)) {
          @merge_strip<depth>(
            x,
            y,
            paint,
            brick.strip(strip_at(x, y), opacity),
            part,
            edit rows,
            frame,
          )
        } else {
          proof is_bare(self, x, y)
        }
      }
    }
  }
}

inline fn Coat.merge_strip<depth>(
  self,
  x: Extent,
  y: Extent,
  paint: Pixels,
  strip: Strip,
  part: UnsignedRect,
  edit rows: [u8],
  frame: UnsignedRect,
) {
  proved require part.is_inside(@history.canvas),
    frame.left == 0,
    has_room(rows.size, part, frame, depth)
  proved require @is_paint(paint), @has_weights(strip, x, y)

  claim @has_merged_strip(rows, old rows, part, frame, depth, x, y, 4)

  for row in 4..8 {
    rows.prefetch(offset<depth>(x, y, frame) + row * frame.width() * depth)
  }

  for row in 0..4 {
    invariant @has_merged_strip(rows, old rows, part, frame, depth, x, y, row)

    if part.top <= y + row < part.bottom {
      under = fetch<depth>(rows, x, y + row, part, frame)
      shown = @over_row(not @ink.protection.is_off(), under, paint, strip, x, y, row)
      put<depth>(edit rows, x, y + row, shown, part, frame)
    }
  }
}

// Whether the part has been drawn as far as the strip at `x` and `y`, and nothing else has changed.
pub spec fn Coat.has_drawn(
  self,
  picture: Image,
  rows: [u8],
  before: [u8],
  part: UnsignedRect,
  frame: UnsignedRect,
  x: Int,
  y: Int,
) -> Bool {
  layout = layout_of(frame, channels)
  rows.size == before.size and every i in 0..rows.size {
    rows[i]
      == if layout.is_done(i, part, x, y, 4) {
        @shown(picture, layout.x(i), layout.y(i), i % channels)
      } else {
        before[i]
      }
  }
}

pub spec fn Coat.shown(self, picture: Image, x: Int, y: Int, channel: Int) -> u8 {
  @over(picture.byte(x, y, channel), picture.byte(x, y, 3), x, y, channel)
}

// The same for merging.
pub spec fn Coat.has_merged(
  self,
  rows: [u8],
  before: [u8],
  part: UnsignedRect,
  frame: UnsignedRect,
  depth: Int,
  x: Int,
  y: Int,
) -> Bool {
  layout = layout_of(frame, depth)
  depth > 0 and rows.size == before.size and every i in 0..rows.size {
    rows[i]
      == if layout.is_done(i, part, x, y, 4) {
        @over(before[i], alpha_beside(before, i, depth), layout.x(i), layout.y(i), i % depth)
      } else {
        before[i]
      }
  }
}
