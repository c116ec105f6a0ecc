// The paint of a stroke that smudges. It's a sparse copy of the picture, which the dabs push around
// and add color to.
//
// Each dab drags along what was under the one before it, and then lays down its own paint.

import ./blend { mix_row }
import ./dab { Dab, Footprint, lanes, scales, shares }
import ./image { Color, Image, channels, offset }
import ./rect { Rect }
import ./share { Level, approach, to_byte, to_level }
import ./tiles { Tile, Window, each_tile, each_tile_from, side, tile_pixels }

// A tile's pixels. Each row has all of its reds, then its greens, and so on, to suit vectors.
type Levels = List<Level> where it.size == tile_pixels * channels

fn blank_levels() -> Levels { List.filled(tile_pixels * channels, Level(0)) }

inline fn index(row: Int, channel: Int, column: Int) -> Int {
  (row * channels + channel) * side + column
}

pub type Wet {
  tiles: Map<Tile, Levels>,
  // The pixel that the last dab was centered in.
  last_center: (Int, Int)?,
  // Scratch space for what's about to be dragged onto one tile.
  carried: Levels,
}

pub fn Wet.new() -> Wet {
  Wet { tiles: Map(), last_center: none, carried: blank_levels() }
}

pub fn Wet.stamp(edit self, picture: Image, dab: Dab, color: Color) {
  // Paint moves by whole pixels, since resampling it at every dab would blur it. Taking the step
  // between two rounded centers keeps it from drifting away from the pen.
  (x, y) = dab.center_pixel()
  (last_x, last_y) = @last_center else (x, y)
  (across, down) = (x - last_x, y - last_y)
  @last_center = (x, y)

  // Nothing is dragged in from outside the canvas.
  dragged = dab.area.clip(across, down, picture.width + across, picture.height + down)

  // Going against the pen's direction means that a tile is only changed after the tiles that take
  // paint from it. So every pixel is dragged from how things were before this dab.
  each_tile_from(dab.area, across > 0, down > 0, tile => {
    if not dab.may_reach(tile) { return }
    @pick_up(picture, tile, tile.clip(dragged), across, down)
    edit levels = @tiles.get_or_insert_by(tile, () => copy_of(picture, tile))
    smear(
      edit levels,
      @carried,
      dab,
      tile,
      Amount { window: tile.window(dragged), share: dab.smudge },
      Amount { window: tile.window(dab.area), share: dab.flow },
      color,
    )
  })
}

// Fills `carried` with what lands on a part of a tile when the paint moves `across` and `down`.
fn Wet.pick_up(edit self, picture: Image, tile: Tile, part: Rect, across: Int, down: Int) {
  origin = picture.bounds()
    .clip(part.left - across, part.top - down, part.right - across, part.bottom - down)
  each_tile(origin, source => {
    piece = source.clip(origin)
    (column, row) = (piece.left + across - tile.left, piece.top + down - tile.top)
    if @tiles.get(source) is some(levels) {
      copy_levels(levels, source.window(piece), edit @carried, column, row)
    } else {
      load(picture, piece, edit @carried, column, row)
    }
  })
}

fn copy_of(picture: Image, tile: Tile) -> Levels {
  var levels = blank_levels()
  load(picture, tile.clip(picture.bounds()), edit levels, 0, 0)
  levels
}

// Copies a piece of the picture into a tile's levels, with its corner at `column` and `row`.
simd fn load(picture: Image, piece: Rect, edit levels: [Level], column: Int, row: Int) {
  for y in piece.top..piece.bottom {
    bytes = picture.row(y, piece.left, piece.right)
    for channel in 0..channels {
      edit out = levels[index(row + y - piece.top, channel, column)..][..piece.width()]
      for x in 0..out.size { out[x] = to_level(bytes[x * channels + channel]) }
    }
  }
}

fn copy_levels(from: [Level], piece: Window, edit to: [Level], column: Int, row: Int) {
  width = piece.right - piece.left
  for y in piece.top..piece.bottom {
    for channel in 0..channels {
      run = from[index(y, channel, piece.left)..][..width]
      to[index(row + y - piece.top, channel, column)..][..width].copy_from(run)
    }
  }
}

// How strongly a dab does something, and where in the tile.
data Amount { window: Window, share: F32 }

// The drag's window is inside the flow's.
simd fn smear(
  edit levels: [Level],
  carried: [Level],
  dab: Dab,
  tile: Tile,
  drag: Amount,
  flow: Amount,
  color: Color,
) {
  require levels.size == tile_pixels * channels, carried.size == levels.size

  rgba = color.rgba()
  for number in flow.window.left / lanes..flow.window.right.ceil_div(lanes) {
    block = number * lanes
    drags = scales(drag.share, drag.window, block)
    flows = scales(flow.share, flow.window, block)
    for row in flow.window.top..flow.window.bottom {
      strengths = dab.strengths(tile, block, row)
      pulled = shares(
        strengths,
        if drag.window.top <= row < drag.window.bottom { drags } else { [0.0; lanes] },
      )
      added = shares(strengths, flows)
      for channel in 0..channels {
        at = index(row, channel, block)
        for k in 0..lanes {
          smudged = approach(levels[at + k], carried[at + k], pulled[k])
          levels[at + k] = approach(smudged, to_level(rgba[channel]), added[k])
        }
      }
    }
  }
}

// Lays the paint over an area of `out`, which holds the pixels of `frame`.
pub fn Wet.lay(self, opacity: u8, area: Rect, edit out: [u8], frame: Rect) {
  each_tile(area, tile => {
    levels = @tiles.get(tile) else return
    lay_tile(levels, opacity, tile.clip(area), edit out, frame)
  })
}

simd fn lay_tile(levels: [Level], opacity: u8, part: Rect, edit out: [u8], frame: Rect) {
  require levels.size == tile_pixels * channels

  (skipped, size) = (part.left % side * channels, part.width() * channels)
  weights = [opacity; side * channels]
  var paint = [u8(0); side * channels]
  for y in part.top..part.bottom {
    row = levels[index(y % side, 0, 0)..][..side * channels]
    for x in 0..side {
      var pixel: u32 = 0
      for channel in 0..channels {
        pixel |= u32(to_byte(row[channel * side + x])) << (8 * channel)
      }

      paint.store_le32(x * channels, pixel)
    }

    at = offset(frame, part.left, y)
    mix_row(edit out[at..at + size], paint[skipped..skipped + size], weights[..size])
  }
}
