// How much of a stroke each pixel allows, in 255ths. Outside its area, that's none.

import ./pixels { group }
import ./rect { Extent, UnsignedRect }

// The bytes go row by row. They're frozen so that a stroke can share them with its canvas.
pub data Selection { area: UnsignedRect, bytes: Frozen<List<u8>> }
  where bytes.size == area.width() * area.height()

pub spec fn Selection.at(self, x: Int, y: Int) -> u8 {
  if @area.has(x, y) {
    @bytes.get((y - @area.top) * @area.width() + x - @area.left) else 0
  } else {
    0
  }
}

// Returns the bytes of the group of pixels from `x` on.
pub inline fn Selection.load(self, x: Extent, y: Extent) -> [u8; group] {
  claim every k in 0..group { result[k] == @at(x + k, y) }

  var loaded = [u8(0); group]
  if y < @area.top or y >= @area.bottom { return loaded }
  at = (y - @area.top) * @area.width() + x - @area.left
  if @area.left <= x and x + group <= @area.right {
    bytes = @bytes.value[at..at + group]
    for k in 0..group { loaded[k] = bytes[k] }
  } else {
    // Indexing a copy lets `loaded` stay in a register.
    var edge = [u8(0); group]
    for k in max(@area.left - x, 0)..min(@area.right - x, group) { edge[k] = @bytes.value[at + k] }
    for k in 0..group { loaded[k] = edge[k] }
  }

  loaded
}
