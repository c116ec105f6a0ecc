// The paint of a stroke in one color. For each pixel, it keeps how fully the dabs have covered it.
//
// It's cut into bands of rows, which different cores can stamp, and those into patches, which only
// take memory once they're reached.

import ./bands { pixels_for_threads }
import ./blend { mix_pixels }
import ./dab { Dab }
import ./image { Color, Image, channels }
import ./patch { Patch, Strip, row_of, strip_at, unreached }
import ./pixels { group }
import ./rect { Extent, Rect, max_distance }
import ./share { Share }
import ./sparse { Sparse }
import ./tiles { band_height, side }

type Band = Sparse<Patch>

pub type Coat { color: Color, opacity: u8, bands: Sparse<Band> = Sparse {} }

pub fn Coat.new(color: Color, opacity: u8) -> Coat { Coat { color, opacity } }

// Stamps dabs in order. `area` is the box around them.
pub fn Coat.stamp(edit self, dabs: [Dab], area: Rect) {
  if area.is_empty() { return }
  (first, end) = (area.top / band_height, area.bottom.ceil_div(band_height))
  @bands.include(first, end, Sparse {})
  enough = blend.full_coverage(@opacity)
  edit bands = @bands.range(first, end)

  // Thin lines lie in too few bands to gain from threads.
  if dabs.sum(dab => dab.area.width() * dab.area.height()) < 4 * pixels_for_threads {
    for k, edit band in bands {
      stamp_band(edit band, (first + k) * band_height, dabs, enough)
    }
  } else {
    bands.parallel_each((k, edit band) => {
      stamp_band(edit band, (first + k) * band_height, dabs, enough)
    })
  }
}

fn stamp_band(edit band: Band, top: Extent, dabs: [Dab], enough: Share) {
  var left: Extent = max_distance, right: Extent = 0, start: Size = dabs.size, end: Size = 0
  for i, dab in dabs {
    if dab.area.bottom > top and dab.area.top < top + band_height {
      (left, right) = (min(left, dab.area.left), max(right, dab.area.right))
      (start, end) = (min(start, i), i + 1)
    }
  }

  if end == 0 { return }
  (first, last) = (left / side, right.ceil_div(side))
  band.include(first, last, unreached)
  for k, edit patch in band.range(first, last) {
    patch.stamp((first + k) * side, top, dabs[start..end], enough)
  }
}

const no_band: Band = Sparse {}

// Writes a part of the picture into `rows`, with the coat over it. `rows` has the columns of
// `frame`, and starts at the part's top. `depth` is the picture's.
pub simd fn Coat.draw<depth>(self, picture: Image, part: Rect, edit rows: [u8], frame: Rect) {
  (paint, opacity) = (pixels.all_of(@color.rgba()), @opacity)
  (stride, picture_stride) = (frame.width() * channels, picture.width * depth)
  for down in part.top / 4..(part.bottom + 3) / 4 {
    y = down * 4
    band = @bands.get(y / band_height) else no_band
    has_all_rows = part.top <= y and y + 4 <= part.bottom
    for across in part.left / group..(part.right + group - 1) / group {
      x = across * group
      from = y * picture_stride + x * depth
      to = (y - part.top) * stride + (x - frame.left) * channels
      for row in 4..8 {
        picture.bytes.prefetch(from + row * picture_stride)
        rows.prefetch(to + row * stride)
      }

      block = strip_at(x, y)
      var strip: Strip = [0; 4 * group], has_paint = false
      if band.get(across / 4) is some(patch) and patch.has_strip(block) {
        (strip, has_paint) = (patch.strip(block, opacity), true)
      }

      (start, end) = (part.left - x, part.right - x)
      if has_all_rows and start <= 0 and end >= group {
        for row in 0..4 {
          var shown = pixels.load<depth>(picture.bytes, from + row * picture_stride)
          if has_paint { shown = mix_pixels(shown, paint, row_of(strip, row)) }
          pixels.store_whole<channels>(edit rows, to + row * stride, shown)
        }
      } else {
        for row in 0..4 {
          if part.top <= y + row < part.bottom {
            under = pixels.load<depth>(picture.bytes, from + row * picture_stride)
            shown = mix_pixels(under, paint, row_of(strip, row))
            pixels.store<channels>(edit rows, to + row * stride, shown, start, end)
          }
        }
      }
    }
  }
}

// Lays the coat's paint in a part's rows into those of the picture, which start at the part's top.
pub simd fn Coat.merge<depth>(self, part: Rect, edit rows: [u8], width: Extent) {
  (paint, opacity) = (pixels.all_of(@color.rgba()), @opacity)
  stride = width * depth
  for down in part.top / 4..(part.bottom + 3) / 4 {
    y = down * 4
    band = @bands.get(y / band_height) else continue
    for k, patch in band.items {
      for across in 0..side / group {
        block = strip_at(across * group, y)
        if not patch.has_strip(block) { continue }
        x: Extent = (band.first + k) * side + across * group
        at = (y - part.top) * stride + x * depth
        for row in 4..8 { rows.prefetch(at + row * stride) }
        strip = patch.strip(block, opacity)
        for row in 0..4 {
          if part.top <= y + row < part.bottom {
            mixed =
              mix_pixels(pixels.load<depth>(rows, at + row * stride), paint, row_of(strip, row))
            pixels.store<depth>(edit rows, at + row * stride, mixed, 0, width - x)
          }
        }
      }
    }
  }
}
