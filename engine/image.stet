// Pixels in memory. Each is four bytes: red, green and blue, premultiplied by the fourth, alpha.

import ./pixels { Part, Pixels, group }
import ./rect { Extent, Rect }

pub const channels = 4

// An opaque color.
pub data Color { red: u8, green: u8, blue: u8 }

pub fn Color.rgba(self) -> [u8; channels] { [@red, @green, @blue, 255] }

// The rows run from top to bottom, with no padding. No stroke makes an opaque picture less so.
pub data Image { width: Extent, height: Extent, bytes: List<u8>, is_opaque: Bool }
  where bytes.size == width * height * channels

pub fn Image.filled(width: Extent, height: Extent, pixel: [u8; channels]) -> Image {
  Image { width, height, bytes: pixel.repeat(width * height), is_opaque: pixel[3] == 255 }
}

pub fn Image.of(width: Extent, height: Extent, take bytes: List<u8>) -> Image {
  require bytes.size == width * height * channels

  is_opaque = is_all_opaque(bytes)
  Image { width, height, bytes, is_opaque }
}

simd fn is_all_opaque(bytes: [u8]) -> Bool {
  var common = ~u32(0)
  for i in 0..bytes.size / channels { common &= bytes.load_le32(i * channels) }
  common >> 24 == 255
}

pub fn Image.bounds(self) -> Rect { Rect { left: 0, top: 0, right: @width, bottom: @height } }

// Returns the group of pixels from `x` on. Any that are past the end of the row mean nothing.
pub inline fn Image.load(self, x: Size, y: Size) -> Pixels {
  pixels.load(@bytes, (y * @width + x) * channels)
}

pub inline fn Image.prefetch(self, x: Size, y: Size) {
  @bytes.prefetch((y * @width + x) * channels)
}

// Writes a part of the picture into `rows`, which has the columns of `frame`, and starts at the
// part's top.
pub simd fn Image.draw(self, part: Rect, edit rows: [u8], frame: Rect) {
  stride = frame.width() * channels
  for y in part.top..part.bottom {
    for across in part.left / group..(part.right + group - 1) / group {
      x = across * group
      at = (y - part.top) * stride + (x - frame.left) * channels
      @prefetch(x, y + 1)
      rows.prefetch(at + stride)
      pixels.store(edit rows, at, @load(x, y), Part(x, part.left, part.right))
    }
  }
}
