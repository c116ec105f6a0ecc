// The paint of a stroke in one color. For each pixel, it keeps how fully the dabs have covered it.
//
// It's cut into bands of rows, which different cores can stamp, and those into patches, which only
// take memory once they're reached.

part proofs/coat

import ./bands { pixels_for_threads }
import ./blend { mix_pixels }
import ./dab { Dab }
import ./history { History, covered, keep_to_their_areas }
import ./image { Color, Image, channels }
import ./patch { Patch, Strip, overlaps, strip_at, unreached, weights_of_row }
import ./pixels { group }
import ./rect { Extent, Rect, max_distance }
import ./share { Share }
import ./sparse { Sparse }
import ./tiles { band_height, side }

type Band = Sparse<Patch>

pub type Coat {
  pub readonly color: Color,
  pub readonly opacity: u8,
  bands: Sparse<Band> = Sparse {},
  pub readonly history: ProofOnly<History>,
}
  // Every pixel has the coverage that its dabs add up to, or else both are enough.
  claim @history.enough == blend.full_coverage(@opacity) and bands_hold(@bands, @history)

pub fn Coat.new(color: Color, opacity: u8, canvas: Rect) -> Coat {
  claim result.color == color and result.opacity == opacity
  claim result.history.canvas == canvas and result.history.dabs.is_empty()

  spec history = History { canvas, enough: blend.full_coverage(opacity), dabs: [] }
  proof bands_start_right(history)
  Coat { color, opacity, history: proof_only(history) }
}

// Stamps dabs in order. `area` is the box around them.
pub fn Coat.stamp(edit self, dabs: [Dab], area: Rect) {
  proved require keep_to_their_areas(dabs, @history.canvas),
    every dab in dabs { dab.area.is_inside(area) }

  claim identical(@history, (old @history).plus(dabs))
  claim @color == old @color and @opacity == old @opacity

  stamp_bands(edit @bands, dabs, area, blend.full_coverage(@opacity), @history)
  @history = proof_only(@history.plus(dabs))
}

inline fn stamp_bands(
  edit bands: Sparse<Band>,
  dabs: [Dab],
  area: Rect,
  enough: Share,
  history: ProofOnly<History>,
) {
  proved require bands_hold(bands, history), enough == history.enough
  proved require keep_to_their_areas(dabs, history.canvas),
    every dab in dabs { dab.area.is_inside(area) }

  claim bands_hold(bands, history.plus(dabs))

  if area.is_empty() {
    proof other_bands_hold(bands, bands, history, dabs, area, 0, 0)
    return
  }

  (first, end) = (area.top / band_height, area.bottom.ceil_div(band_height))
  bands.include(first, end, no_band)
  spec before = bands
  prove bands_hold(before, history)
  stamp_range(edit bands.range(first, end), first, dabs, enough, history)
  proof other_bands_hold(before, bands, history, dabs, area, first, end)
}

inline fn stamp_range(
  edit bands: [Band],
  first: Size,
  dabs: [Dab],
  enough: Share,
  history: ProofOnly<History>,
) {
  proved require first + bands.size <= band_count, enough == history.enough
  proved require keep_to_their_areas(dabs, history.canvas)
  proved require every k, band in bands { band_holds(band, history, first + k) }

  claim every k, band in bands { band_holds(band, history.plus(dabs), first + k) }

  // Thin lines lie in too few bands to gain from threads.
  if has_few_pixels(dabs) {
    for k, edit band in bands {
      invariant every j in 0..bands.size {
        band_holds(bands[j], if j < k { history.plus(dabs) } else { history }, first + j)
      }

      stamp_band(edit band, (first + k) * band_height, dabs, enough, history)
    }
  } else {
    bands.parallel_each((k, edit band) => {
      invariant every j in 0..bands.size {
        band_holds(bands[j], if j < k { history.plus(dabs) } else { history }, first + j)
      }

      stamp_band(edit band, (first + k) * band_height, dabs, enough, history)
    })
  }
}

inline fn has_few_pixels(dabs: [Dab]) -> Bool {
  var pixels = 0
  for dab in dabs {
    pixels += dab.area.width() * dab.area.height()
    if pixels >= 4 * pixels_for_threads { return false }
  }

  true
}

fn stamp_band(
  edit band: Band,
  top: Extent,
  dabs: [Dab],
  enough: Share,
  history: ProofOnly<History>,
) {
  proved require top % band_height == 0,
    top < max_distance,
    band_holds(band, history, top / band_height)
  proved require enough == history.enough, keep_to_their_areas(dabs, history.canvas)

  claim band_holds(band, history.plus(dabs), top / band_height)

  var left: Extent = max_distance, right: Extent = 0, start: Size = dabs.size, end: Size = 0
  for i, dab in dabs {
    invariant end == 0 and start == dabs.size or start < end <= i and left < right
    invariant every j in 0..i {
      if crosses(dabs[j].area, top) {
        start <= j < end and left <= dabs[j].area.left and dabs[j].area.right <= right
      }
    }

    if crosses(dab.area, top) {
      (left, right) = (min(left, dab.area.left), max(right, dab.area.right))
      (start, end) = (min(start, i), i + 1)
    }
  }

  if end == 0 {
    proof band_is_passed_by(band, history, dabs, top)
    return
  }

  spec past = history.plus(dabs[..start])
  proof band_is_passed_by(band, history, dabs[..start], top)
  (first, last) = (left / side, right.ceil_div(side))
  band.include(first, last, unreached)
  spec before = band
  prove band_holds(before, past, top / band_height)
  stamp_patches(
    edit band.range(first, last),
    first,
    top,
    dabs[start..end],
    enough,
    proof_only(past),
  )
  proof other_patches_hold(before, band, past, dabs[start..end], top, first, last)
  proof band_is_passed_by(band, past.plus(dabs[start..end]), dabs[end..], top)
  prove identical(past.plus(dabs[start..end]).plus(dabs[end..]), history.plus(dabs))
}

// Whether an area has any pixels in the band at `top`.
inline fn crosses(area: Rect, top: Extent) -> Bool {
  area.bottom > top and area.top < top + band_height and area.left < area.right
}

inline fn stamp_patches(
  edit patches: [Patch],
  first: Size,
  top: Extent,
  dabs: [Dab],
  enough: Share,
  history: ProofOnly<History>,
) {
  proved require first + patches.size <= patch_count, enough == history.enough
  proved require keep_to_their_areas(dabs, history.canvas)
  proved require every k, patch in patches { patch.holds(history, (first + k) * side, top) }

  claim every k, patch in patches { patch.holds(history.plus(dabs), (first + k) * side, top) }

  for k, edit patch in patches {
    invariant every j in 0..patches.size {
      patches[j].holds(if j < k { history.plus(dabs) } else { history }, (first + j) * side, top)
    }

    patch.stamp((first + k) * side, top, dabs, enough, history)
  }
}

const no_band: Band = Sparse {}

// Writes a part of the picture into `rows`, with the coat over it. `rows` has the columns of
// `frame`, and starts at the part's top. `depth` is the picture's.
pub simd fn Coat.draw<depth>(self, picture: Image, part: Rect, edit rows: [u8], frame: Rect) {
  (paint, opacity) = (pixels.all_of(@color.rgba()), @opacity)
  (stride, picture_stride) = (frame.width() * channels, picture.width * depth)
  for down in part.top / 4..(part.bottom + 3) / 4 {
    y = down * 4
    band = @bands.get(y / band_height) else no_band
    has_all_rows = part.top <= y and y + 4 <= part.bottom
    for across in part.left / group..(part.right + group - 1) / group {
      x = across * group
      from = y * picture_stride + x * depth
      to = (y - part.top) * stride + (x - frame.left) * channels
      for row in 4..8 {
        picture.bytes.prefetch(from + row * picture_stride)
        rows.prefetch(to + row * stride)
      }

      block = strip_at(x, y)
      var strip: Strip = [0; 4 * group], has_paint = false
      if band.get(across / 4) is some(patch) and patch.has_strip(block) {
        (strip, has_paint) = (patch.strip(block, opacity), true)
      }

      (start, end) = (part.left - x, part.right - x)
      if has_all_rows and start <= 0 and end >= group {
        for row in 0..4 {
          var shown = pixels.load<depth>(picture.bytes, from + row * picture_stride)
          if has_paint { shown = mix_pixels(shown, paint, weights_of_row(strip, row)) }
          pixels.store_whole<channels>(edit rows, to + row * stride, shown)
        }
      } else {
        for row in 0..4 {
          if part.top <= y + row < part.bottom {
            under = pixels.load<depth>(picture.bytes, from + row * picture_stride)
            shown = mix_pixels(under, paint, weights_of_row(strip, row))
            pixels.store<channels>(edit rows, to + row * stride, shown, start, end)
          }
        }
      }
    }
  }
}

// Lays the coat's paint in a part's rows into those of the picture, which start at the part's top.
pub simd fn Coat.merge<depth>(self, part: Rect, edit rows: [u8], width: Extent) {
  (paint, opacity) = (pixels.all_of(@color.rgba()), @opacity)
  stride = width * depth
  for down in part.top / 4..(part.bottom + 3) / 4 {
    y = down * 4
    band = @bands.get(y / band_height) else continue
    for k, patch in band.items {
      for across in 0..side / group {
        block = strip_at(across * group, y)
        if not patch.has_strip(block) { continue }
        x: Extent = (band.first + k) * side + across * group
        at = (y - part.top) * stride + x * depth
        for row in 4..8 { rows.prefetch(at + row * stride) }
        strip = patch.strip(block, opacity)
        for row in 0..4 {
          if part.top <= y + row < part.bottom {
            mixed = mix_pixels(
              pixels.load<depth>(rows, at + row * stride),
              paint,
              weights_of_row(strip, row),
            )
            pixels.store<depth>(edit rows, at + row * stride, mixed, 0, width - x)
          }
        }
      }
    }
  }
}
