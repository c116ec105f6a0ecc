# brush

This Stet package is the brush engine for a painting program. You give it a stylus's samples as they
arrive, and it paints the stroke and tells you which rectangle to redraw.

It paints by stamping a small soft shape, called a dab, many times along the pen's path. Dabs follow
the pen's pressure and tilt, and can show the paper's grain or smudge what's under them. Any brush
can erase, a selection and an alpha lock protect parts of the picture, and you can read and write
pixels to undo or to paste.

## Painting a stroke
Add the package to your program with `stet add PATH_TO_THIS_FOLDER paint/brush`. Then put this in
src/main.stet, and run it with `stet run src/main.stet`.

```stet
import paint/brush { Brush, Canvas, Color, Rect, Sample }

fn main() {
  var canvas = Canvas.new(640, 480, Color { red: 255, green: 255, blue: 255 })
  var screen = canvas.read(canvas.bounds())

  // The pen comes down.
  canvas.begin(Brush { size: 24.0, color: Color { red: 200, green: 40, blue: 40 }, opacity: 180 })

  // For each frame, add the samples that have arrived, and redraw what changed.
  changed = canvas.add([Sample(100.0, 100.0, pressure: 0.2), Sample(180.5, 120.25, pressure: 0.9)])
  canvas.refresh(changed, edit screen)
  Console.print("redrew {changed.width()} by {changed.height()} pixels")

  // The pen lifts, which can stamp a last dab. To throw the stroke away instead, call cancel.
  last = canvas.finish()
  canvas.refresh(last, edit screen)

  middle = canvas.read(Rect { left: 140, top: 110, right: 141, bottom: 111 })
  Console.print("the middle of the stroke is {middle.map(byte => Int(byte))}")
}
```

It prints:

```text
redrew 93 by 34 pixels
the middle of the stroke is [216, 103, 103, 255]
```

For more, read demo/main.stet, which paints a sheet of ink, airbrush, chalk, marker, smudge and
eraser strokes. `stet build demo/main.stet -o tmp/demo && tmp/demo` writes it to strokes.bmp.

## Calls
Pixels go in and out as rows of RGBA bytes, from the top down, with premultiplied alpha. A call that
fails changes nothing.

| Call | What it does |
|-|-|
| `Canvas.new(width, height, background)` | Makes a canvas, which is transparent if you give no background. |
| `Canvas.from_premultiplied(width, height, bytes)` | Makes one from your own picture. |
| `Sample(x, y, pressure, tilt_x, tilt_y)` | Makes a sample, or fails if a reading is out of range. Pressure is 0 to 1, and tilts are -90 to 90 degrees. |
| `begin(brush)` | Starts a stroke. A canvas has one at a time. |
| `add(samples)` | Continues it, and returns the rectangle that changed. |
| `finish()`, `cancel()` | Keep it or throw it away, and return the rectangle that changed. |
| `read(area)` | Returns an area's pixels, with the current stroke showing. |
| `refresh(area, edit screen)` | Writes them into your own buffer of the canvas's size. |
| `write(area, bytes)` | Replaces an area's pixels, and returns that area to redraw. |
| `select(area, bytes)`, `clear_selection()` | Confine strokes to a selection, or free them. |
| `set_alpha_lock(is_on)`, `is_alpha_locked()` | Keep every pixel's alpha as it is, or ask whether that's on. |

An area is a `Rect`. A call fails with `outside_canvas` if its area reaches past any side of the
canvas, even if it's empty. To use the part that's inside, take
`canvas.bounds().clip(left, top, right, bottom)`, and cut your bytes to match.

## Brushes
| Setting | Default | Meaning |
|-|-|-|
| `size` | | A dab's diameter in pixels, at full pressure |
| `color` | black | The paint |
| `opacity` | 255 | The ceiling for the whole stroke, from 0 to 255 |
| `spacing` | 0.1 | The distance between dabs, in diameters at the current pressure. It's never less than a quarter of a pixel |
| `hardness` | 0.5 | How much of a dab's radius is solid, from 0 to 1 like the next five |
| `flow` | 1 | How much paint one dab lays down |
| `grain` | 0 | How much the paper shows. Pressing harder fills its hollows |
| `smudge` | 0 | How strongly a dab drags paint along. For a dry finger, set `flow` to 0 |
| `pressure_size` | 1 | How much of the size is lost as the pressure falls to 0 |
| `pressure_flow` | 0 | The same for flow and smudge |
| `tilt_stretch` | 0 | How many diameters longer a dab gets as the pen leans from upright to flat |
| `is_eraser` | false | Whether its paint is transparency, in place of its color |

Tilts mean what a browser's `tiltX` and `tiltY` do, so you can pass those on. A dab is stretched the
way that the pen leans.

A wide `spacing` draws separate dots, and a line that's a whole number of gaps long ends with one.

A tap is a stroke whose path is shorter than the brush is wide at its firmest sample. A pen lands
lightly, so a tap's dabs can all miss that pressure, and `finish` then stamps a dot there.

## Erasing and protecting
An eraser, a selection and the alpha lock work together, and with every brush setting.

```stet
import paint/brush { Brush, Canvas, Color, Rect, Sample }

fn main() {
  var canvas = Canvas.new(200, 200, Color { red: 255, green: 255, blue: 255 })
  line = [Sample(20.0, 100.0), Sample(180.0, 100.0)]

  // Erase at most half.
  canvas.begin(Brush { size: 40.0, is_eraser: true, opacity: 128 })
  _ = canvas.add(line)
  _ = canvas.finish()

  // From now on, paint only in the right half, and keep every pixel's alpha.
  half = Rect { left: 100, top: 0, right: 200, bottom: 200 }
  canvas.select(half, List.filled(half.width() * half.height(), 255))
  canvas.set_alpha_lock(true)

  canvas.begin(Brush { size: 40.0, color: Color { red: 255, green: 0, blue: 0 } })
  _ = canvas.add(line)
  _ = canvas.finish()

  for x in [50, 150] {
    pixel = canvas.read(Rect { left: x, top: 100, right: x + 1, bottom: 101 })
    Console.print("column {x} is {pixel.map(byte => Int(byte))}")
  }
}
```

It prints:

```text
column 50 is [127, 127, 127, 127]
column 150 is [127, 0, 0, 127]
```

**An eraser** paints (0, 0, 0, 0), even on an opaque canvas. Its opacity is the most that one stroke
takes away.

**A selection** is a rectangle, with a byte for each of its pixels, row by row. That byte scales the
stroke's opacity there: 255 paints as with no selection, 128 allows about half, and 0 protects the
pixel. Everything outside the rectangle counts as 0, so an empty one protects the whole picture.
`select` fails with `wrong_byte_count` if there isn't one byte for each pixel.

**The alpha lock** lets paint and smudges change only a pixel's color. So transparent pixels stay
transparent, and an eraser takes nothing away.

A new canvas has no selection, and its lock is off. Both last until you change them, which fails
with `already_painting` during a stroke.

## Writing and undoing
`write` takes a rectangle and a patch of pixels, as `read` gives them. They replace what was there,
alphas included, with no blending, even where a pixel is only partly selected. The patch may cover
what's protected, so long as it leaves those bytes as they are. These are all the reasons for
refusing a write, in the order that they're tested:

| Reason | When |
|-|-|
| `StrokeError.already_painting` | A stroke is in progress. |
| `WriteError.outside_canvas` | The rectangle reaches outside the canvas. |
| `WriteError.wrong_byte_count` | There aren't exactly four bytes for each of its pixels. |
| `WriteError.protected` | It would change a byte of an unselected pixel, or an alpha while that's locked. |

The canvas keeps no history. To undo a stroke, write back what was there before it. You only learn
where a stroke has been as it's painted, so keep a second canvas one stroke behind, and read that.

```stet
import paint/brush { Brush, Canvas, Color, Rect, Sample }

fn main() {
  var canvas = Canvas.new(200, 200, Color { red: 255, green: 255, blue: 255 })
  var behind = copy canvas

  // Add up the stroke's rectangles, and include finish's, since it can stamp a last dab.
  var area = Rect.empty()
  canvas.begin(Brush { size: 40.0 })
  for x in [50.0, 100.0, 150.0] { area = area.union(canvas.add([Sample(x, 100.0)])) }
  area = area.union(canvas.finish())

  // Keep these two in your history, with the area.
  (before, after) = (behind.read(area), canvas.read(area))
  _ = behind.write(area, after)

  middle = Rect { left: 100, top: 100, right: 101, bottom: 101 }
  Console.print("once it's painted, the middle's red is {canvas.read(middle)[0]}")

  // Undo, and redraw the rectangle that's returned. To redo, do the same with `after`.
  _ = canvas.write(area, before)
  _ = behind.write(area, before)
  Console.print("once it's undone, it's {canvas.read(middle)[0]}")
}
```

It prints:

```text
once it's painted, the middle's red is 0
once it's undone, it's 255
```

Make the copy before you select or lock anything, and give it each patch that you write. An undo may
be refused if the selection or the lock has changed since its stroke, so clear them for the write
and then set them again.

## Limits
- Positions and sizes go up to a million pixels. A canvas's width and height go from 0 to a million,
  and a `Rect`'s edges from minus a million to a million.
- A brush setting, a canvas size or a `Rect` that's out of range panics, and so does a `Rect` whose
  edges are the wrong way round. Check a user's input first, with `Fraction.of(x)`,
  `Diameter.of(x)`, `Spacing.of(x)`, `Stretch.of(x)`, `Extent.of(n)` or `Position.of(n)`.
- Each stroke is rounded to bytes, so repeated faint ones stop short. An eraser at 5% leaves white
  at (9, 9, 9, 9), however often it's used.
- Dabs build up at a line's edge, so a fine line's weight varies by up to a pixel with where it
  falls between pixels. A lower flow evens it.
- Pressing without moving stamps nothing, except in a tap.
- A tap that skids its dot's width or more, even by shaking in one place, counts as a line and can
  leave only a speck. A flick that's shorter than that counts as a tap, and can get a dot.
- A little grain hardly shows under a firm pen, since overlapping dabs fill the paper's hollows.

## Speed and memory
On a Xeon server, a frame of a 2,000-pixel brush on a 4K canvas takes about 0.7 ms with four cores,
or 1.3 if it smudges, of the 16.7 that there are at 60 Hz. With an eraser, a selection or the lock,
the worst frame takes about 5 ms, or 12 on one core. Finishing such a smudge takes about 13 ms. A
long, thin nib costs more: one of 2 by 2,000 pixels takes about 10 ms a frame, and falls behind if
it smudges. Writing a whole 4K picture takes 5 to 9 ms.

Large calls are shared among the cores, which `STET_CORES` or your program's `cores.at_most` limits.
To time your own machine, build and run bench/main.stet or bench/sitting.stet.

A canvas takes 4 bytes a pixel, or 3 while it's opaque. A stroke takes 2 more where it has been, or
up to 8 if it smudges, and a selection takes 1 for each pixel of its rectangle. An opaque canvas
grows to 4 when it's first erased with the lock off, or given a patch that isn't opaque. That call
pauses for 10 to 40 ms at 4K, and holds both copies while it does.

## What's proved
These hold for any picture and samples, and with any mix of an eraser, a selection and the alpha
lock. They're stated in the claims of brush.stet, engine/ and proved.stet.
- **Grouping.** A stroke has the same pixels however its samples are grouped into calls, both while
  it's being painted and once it's finished.
- **The ceiling.** However long a stroke is, it moves a byte at most its opacity's share of the way
  to 0 or to 255, rounded to the nearest byte. The selection scales that share. If the brush doesn't
  smudge, the byte only moves toward the paint, by at most that share of the way there.
- **Protection.** No stroke or write changes a byte of an unselected pixel, or an alpha while it's
  locked. Selecting and locking set what they're given and change no pixel, and no stroke or write
  changes what they set.
- **Erasing.** An eraser that doesn't smudge never raises a byte, and changes none under the lock.
- **Canceling.** A canceled stroke leaves exactly the canvas that there was.
- **Reading.** `read` and `refresh` give an area's pixels, and `refresh` leaves the rest of the
  screen alone. A loaded picture reads back as it was given.
- **Writing.** Either a write is refused and changes nothing, or its rectangle reads as it was given
  and no other pixel changes.
- **Undoing.** What was read just before a stroke can be written back just after it. If that covers
  all the rectangles that the stroke returned, the whole picture is then as it was.
- **Redrawing.** A screen that redraws only the returned rectangles is never stale. A write returns
  the one that it was given, and a stroke's stay inside the selection's.
- **Spacing.** Until the pen lifts, each dab after the first is on the pen's path, one gap from the
  one before, to within rounding. It has the pen's pressure there, and none is left out.
- **Dots.** The engine plans a dab with at least nine tenths of a tap's firmest pressure, if the
  brush responds to pressure. For gaps of up to a million pixels, it plans a line's last dot if the
  pen lifts within a millionth of a pixel of it, and never one that's due a thousandth away.
- **Shortcuts.** If a brush doesn't smudge, the work that's skipped for speed changes no pixel. A
  dab that smudges changes nothing outside its box.
- **Refusals.** `begin`, `add`, `finish` and `cancel` fail just when they're called out of order.
  Writing, selecting and locking fail just when this page says, and then change nothing. Between
  strokes, an area that's past any side is always refused as outside the canvas.
- **No panics or endless loops.** Painting, reading, writing, selecting and locking always end.
  Given enough memory, the only panic in those or in making a canvas is the check on leaning dabs
  below. `stet add` counts some other checks as unproved, since it doesn't use these proofs.

## What's only tested
- **How a dab looks.** The proofs take distances, and a dab's place, shape, box, tilt, color, flow
  and grain, from the engine's own formulas. So they'd hold for a dab that painted the wrong thing.
  Random strokes are compared with a floating-point painter, and byte for byte with a plain engine
  that skips nothing.
- **Leaning pens.** It's tested that a nib lies the way that the pen leans, is stretched equally in
  every direction, and keeps its length when it's thin. The proofs can't follow trigonometry, so
  each leaning dab's direction and stretch are checked as it's made, and `add` or `finish` would
  panic if they were out of range.
- **Smudging.** What a smudge does inside its box is tested, and so is that it only moves a byte
  toward the brush's color or something in the picture, unless the alpha is locked.
- **Dots.** It's tested that `finish` paints the dots that were planned, in the right places, that a
  tap's drags no paint, and that other strokes get none. So is that rounding doesn't add up along a
  line, to lose its last dot or to give a slow pen other dabs than a fast one.
- **Pixels.** It's tested that they stay premultiplied, that one that's selected at 255 is painted
  as with no selection, and that written ones are painted like loaded ones.
- **Rectangles and errors.** It's tested that a stroke's rectangles are no larger than the box
  around its dabs, and which error a call gives when that isn't `outside_canvas`.
- **Threads.** The proofs assume that threads and vector instructions give a plain loop's results.
  The built engine is compared with the plain one on one core and on several.
- **Memory and speed.** It's tested that a dab takes memory only where it reaches, that an opaque
  canvas grows only when it has to, that neither a long stroke nor a large selection slows the
  brush, and that small writes are quick. The times above are only measured.
