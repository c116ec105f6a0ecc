// Laws about several calls. This file is only here for its proofs, and users can't import it.

import ./brush {
  Brush, Canvas, Extent, PixelError, Rect, Sample, SelectionError, WriteError, shows_its_stroke,
}
import ./engine/image { Channel, channels }
import ./engine/planner { Planner, owes_a_dot, path_length }
import ./engine/proofs/ceiling { Ground, is_under_ceiling, keeps_under_the_ceiling }
import ./engine/proofs/walk { all_dabs }
import ./engine/rows { byte_at, finds_by_pixel, finds_each_byte, layout_of }
import ./engine/stroke { input_keeps_protection }

// Canceling gives back exactly the canvas that there was, whatever was painted meanwhile.
pub fn paint_then_cancel(edit canvas: Canvas, brush: Brush, batches: [List<Sample>]) {
  require not canvas.is_painting()

  claim succeeds and identical(canvas, old canvas)

  canvas.begin(brush)
  for batch in batches {
    // Samples only ever go into the stroke, and the picture under it stays as it was.
    invariant canvas.is_painting() and canvas.has_picture_of(old canvas)

    _ = canvas.add(batch)
  }

  _ = canvas.cancel()
}

// A stroke has the same pixels however its samples are grouped, both before and after it's
// finished.
pub fn grouping_is_ignored(
  canvas: Canvas,
  brush: Brush,
  one_way: [List<Sample>],
  another: [List<Sample>],
) -> Bool {
  require not canvas.is_painting()
  proved require identical(joined(one_way), joined(another))

  claim succeeds and result

  first = paint(canvas, brush, one_way)
  second = paint(canvas, brush, another)
  first.during == second.during and first.finished == second.finished
}

// However long a stroke is, no byte goes past its opacity, before or after it's finished.
pub fn scrub(canvas: Canvas, brush: Brush, batches: [List<Sample>]) -> (List<u8>, Views) {
  require not canvas.is_painting()

  claim succeeds
    and keeps_under(result.0, result.1.during, canvas, brush)
    and keeps_under(result.0, result.1.finished, canvas, brush)

  before = pixels(canvas)
  views = paint(canvas, brush, batches)
  spec input = canvas.new_input(brush).plus(joined(batches))
  spec layout = layout_of(canvas.bounds(), channels)
  prove every i in 0..before.size {
    is_under_ceiling(ground_at(canvas, before, i), views.during[i], brush, i % channels)
      and is_under_ceiling(ground_at(canvas, before, i), views.finished[i], brush, i % channels)
  } by {
    spec dabs = all_dabs(brush, input.samples, canvas.bounds())
    keeps_under_the_ceiling(
      input.picture,
      input.protection,
      brush,
      input.walk().dabs,
      layout.x(i),
      layout.y(i),
      i % channels,
    )
    keeps_under_the_ceiling(
      input.picture,
      input.protection,
      brush,
      dabs,
      layout.x(i),
      layout.y(i),
      i % channels,
    )
  }

  (before, views)
}

spec fn keeps_under(before: [u8], shown: [u8], canvas: Canvas, brush: Brush) -> Bool {
  shown.size == before.size and every i in 0..shown.size {
    is_under_ceiling(ground_at(canvas, before, i), shown[i], brush, i % channels)
  }
}

spec fn ground_at(canvas: Canvas, bytes: [u8], i: Int) -> Ground {
  layout = layout_of(canvas.bounds(), channels)
  Ground {
    byte: bytes.get(i) else 0,
    alpha: canvas.shown(layout.x(i), layout.y(i), 3),
    allowed: canvas.allowed(layout.x(i), layout.y(i)),
    is_locked: canvas.is_alpha_locked(),
  }
}

// No brush changes a byte of an unselected pixel, or an alpha while it's locked.
pub fn paint_over_protection(
  canvas: Canvas,
  brush: Brush,
  batches: [List<Sample>],
) -> (List<u8>, Views) {
  require not canvas.is_painting()

  spec layout = layout_of(canvas.bounds(), channels)
  claim succeeds and every i, byte in result.0 {
    if canvas.allowed(layout.x(i), layout.y(i)) == 0
        or canvas.is_alpha_locked() and i % channels == 3 {
      result.1.during[i] == byte and result.1.finished[i] == byte
    }
  }

  before = pixels(canvas)
  views = paint(canvas, brush, batches)
  spec input = canvas.new_input(brush).plus(joined(batches))
  prove every i, byte in before {
    if canvas.allowed(layout.x(i), layout.y(i)) == 0
        or canvas.is_alpha_locked() and i % channels == 3 {
      views.during[i] == byte and views.finished[i] == byte
    }
  } by {
    input_keeps_protection(input, layout.x(i), layout.y(i), i % channels)
  }

  (before, views)
}

// An eraser that doesn't smudge never raises a byte, and changes none while the alpha is locked.
pub fn erase(canvas: Canvas, brush: Brush, batches: [List<Sample>]) -> (List<u8>, Views) {
  require not canvas.is_painting(), brush.is_eraser, brush.smudge == 0.0

  claim succeeds
    and every i, byte in result.0 { result.1.during[i] <= byte and result.1.finished[i] <= byte }

  claim if succeeds and canvas.is_alpha_locked() {
    result.1.during == result.0 and result.1.finished == result.0
  }

  scrub(canvas, brush, batches)
}

pub type Ending = finish | cancel | still_painting

// A screen that redraws only the rectangles that are returned is never stale.
pub fn screen_keeps_up(
  take canvas: Canvas,
  brush: Brush,
  batches: [List<Sample>],
  ending: Ending,
) -> Bool {
  require not canvas.is_painting()

  claim succeeds and result

  var screen = pixels(canvas)
  canvas.begin(brush)
  for batch in batches {
    invariant canvas.is_painting() and is_up_to_date(screen, canvas)

    changed = canvas.add(batch)
    canvas.refresh(changed, edit screen)
  }

  if ending is not :still_painting {
    changed = if ending is :finish { canvas.finish() } else { canvas.cancel() }
    canvas.refresh(changed, edit screen)
  }

  screen == pixels(canvas)
}

// A write is refused and changes nothing, or else its area reads as it was given, no other pixel
// changes, and a screen that redraws what's returned is up to date. Either way, what's protected
// stays as it was.
pub fn write_a_patch(edit canvas: Canvas, area: Rect, bytes: [u8]) -> Bool {
  claim if fails { identical(canvas, old canvas) }
  claim if succeeds { result and canvas.differs_only_in(old canvas, area) }
  claim keeps_protection(canvas, old canvas)

  var screen = pixels(canvas)
  changed = canvas.write(area, bytes)
  canvas.refresh(changed, edit screen)
  proof finds_each_byte(bytes, area)
  canvas.read(area) == bytes and screen == pixels(canvas)
}

spec fn keeps_protection(canvas: Canvas, before: Canvas) -> Bool {
  every x: Extent {
    every y: Extent {
      every channel: Channel {
        if before.bounds().has(x, y)
            and (before.allowed(x, y) == 0 or before.is_alpha_locked() and channel == 3) {
          canvas.shown(x, y, channel) == before.shown(x, y, channel)
        }
      }
    }
  }
}

// A rectangle can be dragged as far as a pen can go. If it reaches past any side of the canvas,
// every call refuses it for that reason, whatever its bytes, and nothing changes.
pub fn reach_outside(
  edit canvas: Canvas,
  left: Int,
  top: Int,
  right: Int,
  bottom: Int,
  bytes: [u8],
  edit screen: [u8],
) -> Bool {
  spec bounds = (old canvas).bounds()
  require not canvas.is_painting()
  proved require -1_000_000 <= left <= right <= 1_000_000, -1_000_000 <= top <= bottom <= 1_000_000
  proved require left < 0 or top < 0 or right > bounds.width() or bottom > bounds.height()

  claim never panics
  claim succeeds and result and identical(canvas, old canvas) and screen == old screen

  area = Rect { left, top, right, bottom }
  var refusals = 0
  _ = canvas.write(area, bytes) catch WriteError.outside_canvas { refusals += 1 }
  canvas.select(area, bytes) catch SelectionError.outside_canvas { refusals += 1 }
  _ = canvas.read(area) catch PixelError.outside_canvas { refusals += 1 }
  canvas.refresh(area, edit screen) catch PixelError.outside_canvas { refusals += 1 }
  refusals == 4
}

// What was read before a stroke can always be written back straight after it. That restores the
// whole picture if it covers the stroke's rectangles, whose union this returns.
pub fn paint_then_undo(
  edit canvas: Canvas,
  brush: Brush,
  batches: [List<Sample>],
  area: Rect,
) -> Rect {
  require not canvas.is_painting()
  proved require area.ends_in(canvas.bounds())

  claim succeeds and if result.is_inside(area) { canvas.differs_only_in(old canvas, Rect.empty()) }

  before = canvas.read(area)
  prove every x: Extent {
    every y: Extent {
      every channel: Channel {
        if area.has(x, y) {
          byte_at(before, area, x, y, channel) == canvas.shown(x, y, channel)
        }
      }
    }
  } by {
    if area.has(x, y) { finds_by_pixel(before, area, x, y, channel) }
  }

  canvas.begin(brush)
  var reached = Rect.empty()
  for i, batch in batches {
    invariant identical(
      canvas.input(),
      some((old canvas).new_input(brush).plus(joined(batches[..i]))),
    )
    invariant canvas.has_picture_of(old canvas) and canvas.differs_only_in(old canvas, reached)

    reached = reached.union(canvas.add(batch))
  }

  reached = reached.union(canvas.finish())
  spec input = (old canvas).new_input(brush).plus(joined(batches))
  prove every x: Extent {
    every y: Extent {
      every channel: Channel {
        if area.has(x, y) and input.protection.keeps(x, y, channel) {
          canvas.shown(x, y, channel) == (old canvas).shown(x, y, channel)
        }
      }
    }
  } by {
    input_keeps_protection(input, x, y, channel)
  }

  _ = canvas.write(area, before)
  reached
}

// A press within the width of its dot gets a dab for nine tenths of its pressure, however it skids.
// This returns the most pressure of any of a stroke's dabs.
pub fn press(brush: Brush, samples: [Sample], firmest: Sample) -> F64 {
  spec dot_width = brush.size * (1.0 - brush.pressure_size * (1.0 - firmest.pressure))
  require brush.pressure_size > 0.0 or brush.pressure_flow > 0.0 or brush.grain > 0.0
  proved require any sample in samples { sample.pressure == firmest.pressure }
  proved require every sample in samples { sample.pressure <= firmest.pressure }
  proved require path_length(samples) < max(dot_width, 1.0)

  claim result >= 0.9 * firmest.pressure

  var planner = Planner.new(brush), most = 0.0
  for i, sample in samples {
    invariant identical(planner.brush(), brush) and planner.has_followed(samples[..i], most)
    invariant i > 0 or identical(planner, Planner.new(brush))

    while planner.step_toward(sample) is some(dab) {
      invariant identical(planner.brush(), brush) and planner.has_followed(samples[..i], most)
      invariant i > 0 or identical(planner, Planner.new(brush)) or most >= sample.pressure

      most = max(most, dab.pressure)
    }
  }

  proof owes_a_dot(planner, samples, firmest, most)
  if planner.owed_at_end() is some(dab) { most = max(most, dab.pressure) }
  if planner.owed_to_tap() is some(dab) { max(most, dab.pressure) } else { most }
}

// What the laws are made of

pub data Views { during: List<u8>, finished: List<u8> }

// Paints a stroke on a copy of a canvas. What it looks like depends only on its samples, joined.
fn paint(take canvas: Canvas, brush: Brush, batches: [List<Sample>]) -> Views {
  require not canvas.is_painting()

  spec input = (old canvas).new_input(brush).plus(joined(batches))
  spec bounds = (old canvas).bounds()
  spec layout = layout_of(bounds, channels)
  spec size = bounds.width() * bounds.height() * channels
  claim succeeds and result.during.size == size and result.finished.size == size
  claim succeeds and every i in 0..size {
    bounds.has(layout.x(i), layout.y(i))
      and result.during[i] == input.during(layout.x(i), layout.y(i), i % channels)
      and result.finished[i] == input.finished(layout.x(i), layout.y(i), i % channels)
  }

  canvas.begin(brush)
  for i, batch in batches {
    invariant identical(
      canvas.input(),
      some((old canvas).new_input(brush).plus(joined(batches[..i]))),
    )

    _ = canvas.add(batch)
  }

  proof shows_its_stroke(canvas)
  during = pixels(canvas)
  _ = canvas.finish()
  Views { during, finished: pixels(canvas) }
}

spec fn joined(batches: [List<Sample>]) -> List<Sample> {
  last = batches.last() else return []
  joined(batches[..batches.size - 1]) + last
}

fn pixels(canvas: Canvas) -> List<u8> {
  claim succeeds and is_up_to_date(result, canvas)

  canvas.read(canvas.bounds())
}

spec fn is_up_to_date(screen: [u8], canvas: Canvas) -> Bool {
  (bounds, layout) = (canvas.bounds(), layout_of(canvas.bounds(), channels))
  screen.size == bounds.width() * bounds.height() * channels and every i in 0..screen.size {
    bounds.has(layout.x(i), layout.y(i))
      and screen[i] == canvas.shown(layout.x(i), layout.y(i), i % channels)
  }
}
