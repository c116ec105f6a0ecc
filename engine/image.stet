// Pixels in memory. Each is red, green and blue, premultiplied by a fourth byte, alpha.

import ./pixels { Pixels, group }
import ./rect { Extent, Rect, UnsignedRect }
import ./rows { byte_at, group_at, has_room, layout_of, offset, put }
import ./tiles { side }

pub const channels = 4

pub type Channel = Int where 0 <= it < channels

// An opaque color.
pub data Color { red: u8, green: u8, blue: u8 }

pub fn Color.rgba(self) -> [u8; channels] { [@red, @green, @blue, 255] }

pub type Depth = Int where 3 <= it <= channels

// The rows run from top to bottom, with no padding, and have `depth` bytes for each pixel. An
// opaque picture's alphas are left out, until an eraser or a write needs them.
pub data Image { width: Extent, height: Extent, depth: Depth, bytes: List<u8> }
  where bytes.size == width * height * depth

pub fn Image.filled(width: Extent, height: Extent, pixel: [u8; channels]) -> Image {
  depth = if pixel[3] == 255 { 3 } else { channels }
  Image { width, height, depth, bytes: pixel[..depth].repeat(width * height) }
}

pub fn Image.from_rgba(width: Extent, height: Extent, take bytes: List<u8>) -> Image {
  require bytes.size == width * height * channels

  claim result.width == width and result.height == height
  claim every x in 0..width {
    every y in 0..height {
      every channel: Channel {
        result.byte(x, y, channel) == (old bytes)[(y * width + x) * channels + channel]
      }
    }
  } by {
    mul_monotonic(y + 1, height, width)
  }

  if not is_opaque(bytes) { return Image { width, height, depth: channels, bytes } }
  drop_alphas(edit bytes)
  bytes.truncate(width * height * 3)
  bytes.shrink_to_fit()
  Image { width, height, depth: 3, bytes }
}

simd fn is_opaque(bytes: [u8]) -> Bool {
  claim if result {
    every i in 0..bytes.size / channels { bytes[i * channels + 3] == 255 }
  }

  var common = ~u32(0)
  for i in 0..bytes.size / channels {
    invariant if common >> 24 == 255 {
      every j in 0..i { bytes[j * channels + 3] == 255 }
    }

    common &= bytes.load_le32(i * channels)
  }

  common >> 24 == 255
}

// Packs RGBA pixels into the first three quarters of their buffer.
simd fn drop_alphas(edit bytes: [u8]) {
  claim every i in 0..bytes.size / channels {
    every channel in 0..3 {
      bytes[i * 3 + channel] == (old bytes)[i * channels + channel]
    }
  }

  count = bytes.size / channels
  for number in 0..count.ceil_div(group) {
    invariant every k in 0..bytes.size {
      bytes[k]
        == (old bytes)[
          if k < min(number * group, count) * 3 { k / 3 * channels + k % 3 } else { k }
        ]
    }

    i = number * group
    loaded = pixels.load<channels>(bytes, i * channels)
    pixels.store<3>(edit bytes, i * 3, loaded, 0, count - i)
  }
}

// Gives it four bytes for each pixel, if it has three.
pub fn Image.add_alphas(edit self) {
  claim @bounds() == (old self).bounds() and @depth == channels
  claim every x: Extent {
    every y: Extent {
      every channel: Channel {
        if @bounds().has(x, y) { @byte(x, y, channel) == (old self).byte(x, y, channel) }
      }
    }
  } by {
    if @bounds().has(x, y) { finds_a_pixel(self, x, y, channel) }
  }

  if @depth == channels { return }
  var bytes = List.filled(@width * @height * channels, u8(0))
  if not @bounds().is_empty() { @draw(@bounds(), edit bytes, @bounds()) }
  self = Image { width: @width, height: @height, depth: channels, bytes }
}

pub fn Image.bounds(self) -> UnsignedRect {
  Rect { left: 0, top: 0, right: @width, bottom: @height }
}

// Returns a channel of a pixel, or 0 if there's no such pixel.
pub spec fn Image.byte(self, x: Int, y: Int, channel: Int) -> u8 {
  opaque

  if channel >= @depth { 255 } else { @bytes.get((y * @width + x) * @depth + channel) else 0 }
}

// Says where in `bytes` a pixel's channel is.
pub proof fn finds_a_pixel(image: Image, x: Extent, y: Extent, channel: Channel) {
  require image.bounds().has(x, y), channel < image.depth

  spec layout = layout_of(image.bounds(), image.depth)
  spec i = (y * image.width + x) * image.depth + channel
  claim 0 <= i < image.bytes.size and image.bytes[i] == image.byte(x, y, channel)
  claim layout.x(i) == x and layout.y(i) == y and i % image.depth == channel by {
    cases image.depth == 3
  }
}

// Whether a group has those pixels from `x` on that are in row `y`.
pub spec fn Image.has_group(self, x: Int, y: Int, pixels: Pixels) -> Bool {
  every k in 0..pixels.size {
    if x + k / channels < @width { pixels[k] == @byte(x + k / channels, y, k % channels) }
  }
}

// These are given the picture's own depth as `n`, so that there's code for each.

// Returns the group of pixels from `x` on. Any that are past the end of the row mean nothing.
pub inline fn Image.load<n>(self, x: Extent, y: Extent) -> Pixels {
  proved require n == @depth, y < @height

  claim @has_group(x, y, result)

  pixels.load<n>(@bytes, (y * @width + x) * n)
}

proof fn loads_a_group(image: Image, x: Int, y: Int, loaded: Pixels) {
  require 0 <= x, 0 <= y < image.height
  require pixels.is_loaded(loaded, image.bytes, (y * image.width + x) * image.depth, image.depth)

  claim image.has_group(x, y, loaded)
}

// A row to prefetch, which needn't be in the picture.
pub type AnyRow = Int where -(1 << 32) <= it <= 1 << 32

pub inline fn Image.prefetch<n>(self, x: Extent, y: AnyRow) {
  @bytes.prefetch((y * @width + x) * n)
}

// Returns four groups, which are as wide as a tile. Here `n` may also be 4 for a depth of 3, as it
// is while an eraser smudges an opaque picture.
pub inline fn Image.tile_row<n>(self, x: Extent, y: Extent) -> [Pixels; 4] {
  claim if n >= @depth and y < @height {
    every k in 0..4 { @has_group(x + k * group, y, result[k]) }
  }

  if n == 3 or @depth == 3 {
    @tile_row_at_depth<3>(x, y)
  } else {
    @tile_row_at_depth<channels>(x, y)
  }
}

inline fn Image.tile_row_at_depth<n>(self, x: Extent, y: Extent) -> [Pixels; 4] {
  claim if n == @depth and y < @height {
    every k in 0..4 { @has_group(x + k * group, y, result[k]) }
  }

  at = (y * @width + x) * n
  var groups = [pixels.blank; 4]
  if at + side * channels <= @bytes.size {
    for k in 0..4 { groups[k] = pixels.load_whole<n>(@bytes, at + k * group * n) }
  } else {
    var last = [u8(0); side * channels]
    for k in 0..@bytes.size - at { last[k] = @bytes[at + k] }
    for k in 0..4 { groups[k] = pixels.load_whole<n>(last, k * group * n) }
  }

  prove every k in 0..4 { pixels.is_loaded(groups[k], @bytes, at + k * group * n, n) }
  prove if n == @depth and y < @height {
    every k in 0..4 { @has_group(x + k * group, y, groups[k]) }
  } by {
    loads_a_group(self, x, y, groups[0])
    loads_a_group(self, x + group, y, groups[1])
    loads_a_group(self, x + 2 * group, y, groups[2])
    loads_a_group(self, x + 3 * group, y, groups[3])
  }

  groups
}

pub inline fn Image.prefetch_tile_row<n>(self, x: Extent, y: AnyRow) {
  for line in 0..n {
    @bytes.prefetch((y * @width + x) * (if n == 3 { 3 } else { @depth }) + line * 64)
  }
}

// Writes a part of the picture into `rows`, which holds the pixels of `frame`.
pub fn Image.draw(self, part: UnsignedRect, edit rows: [u8], frame: UnsignedRect) {
  proved require has_room(rows.size, part, frame, channels), part.is_inside(@bounds())

  claim @has_drawn(rows, old rows, part, frame, 0, part.bottom)

  if @depth == 3 {
    @draw_at_depth<3>(part, edit rows, frame)
  } else {
    @draw_at_depth<channels>(part, edit rows, frame)
  }
}

// Whether the part has been drawn as far as a pixel, and nothing else has changed.
pub spec fn Image.has_drawn(
  self,
  rows: [u8],
  before: [u8],
  part: UnsignedRect,
  frame: UnsignedRect,
  x: Int,
  y: Int,
) -> Bool {
  layout = layout_of(frame, channels)
  rows.size == before.size and every i in 0..rows.size {
    rows[i]
      == if layout.is_done(i, part, x, y, 1) {
        @byte(layout.x(i), layout.y(i), i % channels)
      } else {
        before[i]
      }
  }
}

simd fn Image.draw_at_depth<n>(self, part: UnsignedRect, edit rows: [u8], frame: UnsignedRect) {
  proved require n == @depth, has_room(rows.size, part, frame, channels), part.is_inside(@bounds())

  claim @has_drawn(rows, old rows, part, frame, 0, part.bottom)

  stride = frame.width() * channels
  for y in part.top..part.bottom {
    for across in part.left / group..(part.right + group - 1) / group {
      invariant @has_drawn(rows, old rows, part, frame, across * group, y)

      x = across * group
      @prefetch<n>(x, y + 1)
      rows.prefetch(offset<channels>(x, y, frame) + stride)
      put<channels>(edit rows, x, y, @load<n>(x, y), part, frame)
    }
  }
}

// Replaces an area's pixels with those in `rows`. An opaque picture only grows if they need it to.
pub fn Image.write(edit self, area: UnsignedRect, rows: [u8]) {
  proved require area.is_inside(@bounds()), rows.size == area.width() * area.height() * channels

  claim @is_written(old self, area, rows)

  if area.is_empty() { return }
  if @depth == 3 and is_opaque(rows) {
    @write_at_depth<3>(area, rows)
  } else {
    @add_alphas()
    @write_at_depth<channels>(area, rows)
  }
}

// Whether it has the pixels of `rows` in an area, and is otherwise as it was before.
pub spec fn Image.is_written(self, before: Image, area: UnsignedRect, rows: [u8]) -> Bool {
  @bounds() == before.bounds() and every x: Extent {
    every y: Extent {
      every channel: Channel {
        if @bounds().has(x, y) {
          @byte(x, y, channel)
            == if area.has(x, y) {
              byte_at(rows, area, x, y, channel)
            } else {
              before.byte(x, y, channel)
            }
        }
      }
    }
  }
}

simd fn Image.write_at_depth<n>(edit self, area: UnsignedRect, rows: [u8]) {
  proved require n == @depth, not area.is_empty(), area.is_inside(@bounds())
  proved require rows.size == area.width() * area.height() * channels
  proved require n == channels or every x: Extent {
    every y: Extent {
      if area.has(x, y) { byte_at(rows, area, x, y, 3) == 255 }
    }
  }

  claim @is_written(old self, area, rows)

  canvas = @bounds()
  spec layout = layout_of(canvas, n)
  for y in area.top..area.bottom {
    for across in 0..area.width().ceil_div(group) {
      invariant every i in 0..@bytes.size {
        @bytes[i]
          == if layout.is_done(i, area, area.left + across * group, y, 1) {
            byte_at(rows, area, layout.x(i), layout.y(i), i % n)
          } else {
            (old @bytes)[i]
          }
      }

      x = area.left + across * group
      put<n>(edit @bytes[..], x, y, group_at(rows, area, x, y), area, canvas)
    }
  }

  prove every x: Extent {
    every y: Extent {
      every channel: Channel {
        if canvas.has(x, y) {
          @byte(x, y, channel)
            == if area.has(x, y) {
              byte_at(rows, area, x, y, channel)
            } else {
              (old self).byte(x, y, channel)
            }
        }
      }
    }
  } by {
    if canvas.has(x, y) and channel < n { finds_a_pixel(self, x, y, channel) }
  }
}
