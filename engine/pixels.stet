// Moves pixels between buffers and vectors, sixteen at a time.

import hint
import ./image { channels }

pub const group = 16

// A group of neighbors in a row, as RGBA bytes.
pub type Pixels = [u8; group * channels]

// The pixels start..end of a group.
pub data Part { start: i32, end: i32 }

// Returns the part of the group at column `x` that's in the columns left..right.
pub inline fn Part.new(x: Int, left: Int, right: Int) -> Part {
  Part { start: i32((left - x).clamp(0, group)), end: i32((right - x).clamp(0, group)) }
}

pub inline fn all_of(pixel: [u8; channels]) -> Pixels {
  var pixels: Pixels = [0; group * channels]
  word = pixel.load_le32(0)
  for k in 0..group { pixels.store_le32(k * channels, word) }
  pixels
}

// A group can stick out of its buffer, and then has zeros for the bytes that aren't there.
pub inline fn load(bytes: [u8], at: Size) -> Pixels {
  var pixels: Pixels = [0; group * channels]
  if at + pixels.size <= bytes.size {
    for k in 0..pixels.size { pixels[k] = bytes[at + k] }
  } else {
    hint.cold_path()
    var last: Pixels = [0; group * channels]
    for k in 0..bytes.size - at { last[k] = bytes[at + k] }
    for k in 0..pixels.size { pixels[k] = last[k] }
  }

  pixels
}

// Writes a part of a group whose first pixel belongs at `at`. Only the part has to be in the
// buffer.
pub inline fn store(edit bytes: [u8], at: Int, pixels: Pixels, part: Part) {
  if at < 0 or at > bytes.size - pixels.size {
    hint.cold_path()
    var last: Pixels = [0; group * channels]
    for k in 0..pixels.size { last[k] = pixels[k] }
    for k in part.start * channels..part.end * channels { bytes[at + k] = last[k] }
  } else if part.end -% part.start == group {
    for k in 0..pixels.size { bytes[at + k] = pixels[k] }
  } else {
    var words = [u32(0); group]
    for k in 0..group { words[k] = bytes.load_le32(at + k * channels) }
    for k in 0..group {
      word = pixels.load_le32(k * channels)
      words[k] = if (i32(k) >= part.start) & (i32(k) < part.end) { word } else { words[k] }
    }

    for k in 0..group { bytes.store_le32(at + k * channels, words[k]) }
  }
}
