// Pixels in memory. Each is red, green and blue, premultiplied by a fourth byte, alpha.

import ./pixels { Pixels, group }
import ./rect { Extent, Rect }
import ./tiles { side }

pub const channels = 4

// An opaque color.
pub data Color { red: u8, green: u8, blue: u8 }

pub fn Color.rgba(self) -> [u8; channels] { [@red, @green, @blue, 255] }

// The rows run from top to bottom, with no padding, and have `depth` bytes for each pixel. No
// stroke can make an opaque picture less so, so its alphas are left out.
pub data Image {
  width: Extent,
  height: Extent,
  depth: Int where 3 <= it <= channels,
  bytes: List<u8>,
} where bytes.size == width * height * depth

pub fn Image.filled(width: Extent, height: Extent, pixel: [u8; channels]) -> Image {
  depth = if pixel[3] == 255 { 3 } else { channels }
  Image { width, height, depth, bytes: pixel[..depth].repeat(width * height) }
}

pub fn Image.from_rgba(width: Extent, height: Extent, take bytes: List<u8>) -> Image {
  require bytes.size == width * height * channels

  if not is_opaque(bytes) { return Image { width, height, depth: channels, bytes } }
  drop_alphas(edit bytes)
  bytes.truncate(width * height * 3)
  bytes.shrink_to_fit()
  Image { width, height, depth: 3, bytes }
}

simd fn is_opaque(bytes: [u8]) -> Bool {
  var common = ~u32(0)
  for i in 0..bytes.size / channels { common &= bytes.load_le32(i * channels) }
  common >> 24 == 255
}

// Packs RGBA pixels into the first three quarters of their buffer.
simd fn drop_alphas(edit bytes: [u8]) {
  count = bytes.size / channels
  for i in 0..count by group {
    loaded = pixels.load<channels>(bytes, i * channels)
    pixels.store<3>(edit bytes, i * 3, loaded, 0, count - i)
  }
}

pub fn Image.bounds(self) -> Rect { Rect { left: 0, top: 0, right: @width, bottom: @height } }

// These are given the picture's own depth as `n`, so that there's code for each.

// Returns the group of pixels from `x` on. Any that are past the end of the row mean nothing.
pub inline fn Image.load<n>(self, x: Size, y: Size) -> Pixels {
  pixels.load<n>(@bytes, (y * @width + x) * n)
}

pub inline fn Image.prefetch<n>(self, x: Int, y: Int) { @bytes.prefetch((y * @width + x) * n) }

// Returns four groups, which are as wide as a tile.
pub inline fn Image.tile_row<n>(self, x: Extent, y: Extent) -> [Pixels; 4] {
  at = (y * @width + x) * n
  var groups = [pixels.blank; 4]
  if at + side * channels <= @bytes.size {
    for k in 0..4 { groups[k] = pixels.load_whole<n>(@bytes, at + k * group * n) }
  } else {
    var last = [u8(0); side * channels]
    for k in 0..@bytes.size - at { last[k] = @bytes[at + k] }
    for k in 0..4 { groups[k] = pixels.load_whole<n>(last, k * group * n) }
  }

  groups
}

pub inline fn Image.prefetch_tile_row<n>(self, x: Int, y: Int) {
  for line in 0..n { @bytes.prefetch((y * @width + x) * n + line * 64) }
}

// Writes a part of the picture into `rows`, which has the columns of `frame`, and starts at the
// part's top.
pub fn Image.draw(self, part: Rect, edit rows: [u8], frame: Rect) {
  if @depth == 3 {
    @draw_at_depth<3>(part, edit rows, frame)
  } else {
    @draw_at_depth<channels>(part, edit rows, frame)
  }
}

simd fn Image.draw_at_depth<n>(self, part: Rect, edit rows: [u8], frame: Rect) {
  stride = frame.width() * channels
  for y in part.top..part.bottom {
    for across in part.left / group..(part.right + group - 1) / group {
      x = across * group
      at = (y - part.top) * stride + (x - frame.left) * channels
      @prefetch<n>(x, y + 1)
      rows.prefetch(at + stride)
      pixels.store<channels>(edit rows, at, @load<n>(x, y), part.left - x, part.right - x)
    }
  }
}
