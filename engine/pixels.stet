// Moves pixels between buffers and vectors, sixteen at a time. A buffer has `depth` bytes for each
// pixel, which is 4, or 3 if they're all opaque.

import ./image { channels }

pub const group = 16

// A group of neighbors in a row, as RGBA bytes.
pub type Pixels = [u8; group * channels]

pub const blank: Pixels = [0; group * channels]

pub inline fn all_of(pixel: [u8; channels]) -> Pixels {
  claim every k in 0..result.size { result[k] == pixel[k % channels] }

  var pixels = blank
  word = pixel.load_le32(0)
  for k in 0..group { pixels.store_le32(k * channels, word) }
  pixels
}

// Whether a group has those of a buffer's pixels from `at` on that are there.
pub spec fn is_loaded(pixels: Pixels, bytes: [u8], at: Int, depth: Int) -> Bool {
  every k in 0..pixels.size {
    if k % channels >= depth {
      pixels[k] == 255
    } else if 0 <= at + k / channels * depth + k % channels < bytes.size {
      pixels[k] == bytes[at + k / channels * depth + k % channels]
    }
  }
}

// Reads a group. Whatever the depth, there has to be a whole vector's worth of bytes.
pub inline fn load_whole<depth>(bytes: [u8], at: Int) -> Pixels {
  require 0 <= at <= bytes.size - group * channels

  claim is_loaded(result, bytes, at, depth)

  var stored = blank, pixels = blank
  for k in 0..stored.size { stored[k] = bytes[at + k] }
  if depth == channels { return stored }
  for k in 0..pixels.size { pixels[k] = stored[k / channels * depth + k % channels] }
  for k in 0..pixels.size {
    pixels[k] |= if k % channels == 3 { 255 } else { 0 }
  }

  pixels
}

// Reads a group that may stick out of the buffer's end. The pixels that aren't there mean nothing.
pub inline fn load<depth>(bytes: [u8], at: Size) -> Pixels {
  claim is_loaded(result, bytes, at, depth)

  if at <= bytes.size - group * channels { return load_whole<depth>(bytes, at) }
  var last = blank
  for k in 0..bytes.size - at { last[k] = bytes[at + k] }
  load_whole<depth>(last, 0)
}

// Returns a group's bytes as a buffer has them, followed by any that are spare.
inline fn packed<depth>(pixels: Pixels) -> Pixels {
  claim every k in 0..group * depth { result[k] == pixels[k / depth * channels + k % depth] }

  var stored = blank
  for k in 0..stored.size {
    stored[k] = pixels[(k / depth * channels + k % depth) % stored.size]
  }

  stored
}

pub inline fn store_whole<depth>(edit bytes: [u8], at: Int, pixels: Pixels) {
  require 0 <= at <= bytes.size - group * depth

  claim every i in 0..bytes.size {
    bytes[i]
      == if at <= i < at + group * depth {
        pixels[(i - at) / depth * channels + (i - at) % depth]
      } else {
        (old bytes)[i]
      }
  }

  if depth == channels {
    for k in 0..pixels.size { bytes[at + k] = pixels[k] }
  } else {
    // No vector has 48 bytes.
    stored = packed<depth>(pixels)
    for k in 0..32 { bytes[at + k] = stored[k] }
    for k in 0..16 { bytes[at + 32 + k] = stored[32 + k] }
  }
}

// Writes those pixels of a group whose numbers are in start..end. Its first pixel belongs at `at`,
// but only the ones that are written have to be in the buffer.
pub inline fn store<depth>(edit bytes: [u8], at: Int, pixels: Pixels, start: Int, end: Int) {
  spec first = at + max(start, 0) * depth
  spec last = at + min(end, group) * depth
  proved require first >= last or 0 <= first and last <= bytes.size

  claim every i in 0..bytes.size {
    bytes[i]
      == if first <= i < last {
        pixels[(i - at) / depth * channels + (i - at) % depth]
      } else {
        (old bytes)[i]
      }
  }

  if start <= 0 and end >= group {
    store_whole<depth>(edit bytes, at, pixels)
    return
  }

  (from, to) = (u8(start.clamp(0, group) * depth), u8(end.clamp(0, group) * depth))
  stored = packed<depth>(pixels)
  if 0 <= at <= bytes.size - stored.size {
    var merged = blank
    for k in 0..merged.size { merged[k] = bytes[at + k] }
    for k in 0..merged.size {
      merged[k] = if (u8(k) >= from) & (u8(k) < to) { stored[k] } else { merged[k] }
    }

    for k in 0..merged.size { bytes[at + k] = merged[k] }
  } else {
    // Indexing a copy lets `stored` stay in a register.
    var spilled = blank
    for k in 0..spilled.size { spilled[k] = stored[k] }
    for k in from..to { bytes[at + k] = spilled[k] }
  }
}
