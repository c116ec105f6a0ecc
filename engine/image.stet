// Pixels in memory. Each is four bytes: red, green and blue, premultiplied by the fourth, alpha.

import ./pixels { Pixels }
import ./rect { Extent, Rect }

pub const channels = 4

// An opaque color.
pub data Color { red: u8, green: u8, blue: u8 }

pub fn Color.rgba(self) -> [u8; channels] { [@red, @green, @blue, 255] }

// The rows run from top to bottom, with no padding.
pub data Image { width: Extent, height: Extent, bytes: List<u8> }
  where bytes.size == width * height * channels

pub fn Image.filled(width: Extent, height: Extent, pixel: [u8; channels]) -> Image {
  Image { width, height, bytes: pixel.repeat(width * height) }
}

pub fn Image.bounds(self) -> Rect { Rect { left: 0, top: 0, right: @width, bottom: @height } }

// Returns the bytes of the pixels left..right in row y.
pub fn Image.row(self, y: Extent, left: Extent, right: Extent) -> [u8] {
  require y < @height, left <= right <= @width

  @bytes[(y * @width + left) * channels..(y * @width + right) * channels]
}

// Returns the group of pixels from `x` on. Any that are past the end of the row mean nothing.
pub inline fn Image.load(self, x: Size, y: Size) -> Pixels {
  pixels.load(@bytes, (y * @width + x) * channels)
}

pub inline fn Image.prefetch(self, x: Size, y: Size) {
  @bytes.prefetch((y * @width + x) * channels)
}

// Writes an area into `out`, which holds the pixels of `frame`.
pub fn Image.draw(self, area: Rect, edit out: [u8], frame: Rect) {
  for y in area.top..area.bottom {
    row = @row(y, area.left, area.right)
    at = offset(frame, area.left, y)
    out[at..at + row.size].copy_from(row)
  }
}

// Returns where a pixel starts in a buffer that holds the pixels of `frame`.
pub fn offset(frame: Rect, x: Extent, y: Extent) -> Int {
  ((y - frame.top) * frame.width() + (x - frame.left)) * channels
}
