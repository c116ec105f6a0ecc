# brush

A Stet package that turns stylus samples into painted strokes. It stamps soft dabs along the pen's
path, spaced by distance and placed between pixels, with pressure, tilt, paper grain, smudging and a
ceiling on each stroke's opacity. Any brush can erase, and a selection and an alpha lock protect
parts of the picture. Any part can be read and written back, to undo or to paste.

Add it to your program with `stet add PATH_TO_THIS_FOLDER paint/brush`, and then:

```stet
import paint/brush { Brush, Canvas, Color, Sample }

fn main() {
  var canvas = Canvas.new(640, 480, Color { red: 255, green: 255, blue: 255 })
  var screen = canvas.read(canvas.bounds())

  // The pen comes down.
  canvas.begin(Brush { size: 24.0, color: Color { red: 200, green: 40, blue: 40 }, opacity: 180 })

  // For each frame, add the samples that have arrived, and redraw what changed.
  changed = canvas.add([Sample(100.0, 100.0, pressure: 0.2), Sample(180.5, 120.25, pressure: 0.9)])
  canvas.refresh(changed, edit screen)
  Console.print("redrew {changed.width()} by {changed.height()} pixels")

  // The pen lifts. To throw the stroke away instead, call cancel.
  last = canvas.finish()
  canvas.refresh(last, edit screen)
}
```

demo/main.stet paints a sheet of ink, airbrush, chalk, marker and smudge strokes, with a selection,
an eraser and the alpha lock in its last row. It's a good place to start.
`stet build demo/main.stet -o tmp/demo && tmp/demo` writes it to strokes.bmp.

## Calls
Pixels go in and out as rows of RGBA bytes, from the top down, with premultiplied alpha.

| Call | What it does |
|-|-|
| `Canvas.new(width, height, background)` | Makes a canvas, which is transparent if you give no background. |
| `Canvas.from_premultiplied(width, height, bytes)` | Makes one from your own picture. |
| `Sample(x, y, pressure, tilt_x, tilt_y)` | Makes a sample, or fails if a reading is out of range. Pressure is 0 to 1, and tilts are -90 to 90 degrees. |
| `begin(brush)` | Starts a stroke. A canvas has one at a time. |
| `add(samples)` | Continues it, and returns the rectangle that changed. |
| `finish()`, `cancel()` | Keep it or throw it away, and return the rectangle that changed. |
| `read(area)` | Returns an area's pixels, with the current stroke showing. |
| `refresh(area, edit screen)` | Writes them into your own buffer of the canvas's size. |
| `write(area, bytes)` | Replaces an area's pixels, and returns the rectangle to redraw. |
| `select(area, bytes)`, `clear_selection()` | Confine strokes to a selection, or free them. |
| `set_alpha_lock(is_on)`, `is_alpha_locked()` | Keep every pixel's alpha as it is, or ask whether that's on. |

| Brush setting | Default | Meaning |
|-|-|-|
| `size` | | A dab's diameter in pixels, at full pressure |
| `color` | black | The paint |
| `opacity` | 255 | The ceiling for the whole stroke, from 0 to 255 |
| `spacing` | 0.1 | The distance between dabs, in diameters at the current pressure |
| `hardness` | 0.5 | How much of a dab's radius is solid, from 0 to 1 like the next five |
| `flow` | 1 | How much paint one dab lays down |
| `grain` | 0 | How much the paper shows. Pressing harder fills its hollows |
| `smudge` | 0 | How strongly a dab drags paint along. For a dry finger, set `flow` to 0 |
| `pressure_size` | 1 | How much of the size is lost as the pressure falls to 0 |
| `pressure_flow` | 0 | The same for flow and smudge |
| `tilt_stretch` | 0 | How many diameters longer a dab gets as the pen leans from upright to flat |
| `is_eraser` | false | Whether its paint is transparency, in place of its color |

A setting that's out of range panics, so check a user's input first, with `Fraction.of(x)`,
`Diameter.of(x)`, `Spacing.of(x)` or `Stretch.of(x)`. Positions and sizes go up to a million pixels.

A `Rect`'s edges may be anywhere from minus a million to a million, which `Position.of(n)` checks.
Making one panics if they're further out, or the wrong way round. `read`, `refresh`, `write` and
`select` fail with `outside_canvas` if it reaches past any side of the canvas, even if it's empty.
To use the part that's inside, take `canvas.bounds().clip(left, top, right, bottom)`, and cut its
bytes to match. A canvas's width and height go from 0 to a million, which `Extent.of(n)` checks.

## Erasing and protecting
These three work together, and with every brush setting.

```stet
// Erase at most half, with a soft edge.
canvas.begin(Brush { size: 40.0, is_eraser: true, opacity: 128 })
_ = canvas.add(samples)
_ = canvas.finish()

// From now on, paint only in this square, and only where there's paint already.
square = Rect { left: 100, top: 100, right: 200, bottom: 200 }
canvas.select(square, List.filled(square.width() * square.height(), 255))
canvas.set_alpha_lock(true)
```

**An eraser** paints (0, 0, 0, 0), and its opacity is the most that one stroke takes away. If it
smudges, each dab drags first and then erases. It works on opaque canvases too.

**A selection** is a rectangle, with a byte for each of its pixels, row by row. That byte scales the
stroke's opacity there: 255 paints as with no selection, 128 allows about half, and 0 protects the
pixel. Everything outside the rectangle counts as 0, so an empty one protects the whole picture.
The stroke is otherwise worked out as if there were no selection, and a smudge can drag paint in
from outside. A stroke's rectangles are cut to the selection's. `select` fails with a
`SelectionError` if the rectangle reaches outside the canvas or the count of bytes is wrong.

**The alpha lock** makes paint, and whatever is dragged, change only a pixel's color. With alphas as
fractions, each color byte moves toward this, with the dab's usual strength:

    laid byte × pixel's alpha + pixel's byte × (1 − laid alpha)

So transparent pixels stay transparent, dragging transparency changes nothing, and an eraser takes
nothing away.

A new canvas has no selection, and its lock is off. Both last until you change them. During a stroke
that fails with `StrokeError.already_painting`, and a call that fails changes nothing.

## Writing and undoing
`write` takes a rectangle and its pixels, as `read` gives them. They replace what was there, alphas
included, with no blending, and aren't checked for being premultiplied. It returns the rectangle
that it was given. A write is all or nothing, and these are all the reasons for refusing one, in the
order that they're tested:

| Reason | When |
|-|-|
| `StrokeError.already_painting` | A stroke is in progress. |
| `WriteError.outside_canvas` | The rectangle reaches outside the canvas, even if it's empty. |
| `WriteError.wrong_byte_count` | There aren't exactly four bytes for each of its pixels. |
| `WriteError.protected` | It would change a byte of an unselected pixel, or an alpha while that's locked. |

A patch may cover what's protected, so long as it leaves those bytes as they are. A partly selected
pixel is replaced whole.

The canvas keeps no history. To undo a stroke, write back what was there before it. You only learn
where a stroke has been as it's painted, so keep a second canvas one stroke behind, and read that:

```stet
// Once, when the picture is opened.
var behind = copy canvas

// Add up the stroke's rectangles, and include finish's, since it can stamp a last dab.
var area = Rect.empty()
canvas.begin(brush)
for samples in frames { area = area.union(canvas.add(samples)) }
area = area.union(canvas.finish())

// Keep these two in your history, with the area.
(before, after) = (behind.read(area), canvas.read(area))
_ = behind.write(area, after)

// Undo. To redo, do the same with `after`.
changed = canvas.write(area, before)
canvas.refresh(changed, edit screen)
_ = behind.write(area, before)
```

Make the copy before you select or lock anything, and give it each patch that you write. Undoing a
stroke is never refused under the selection and the lock that it was painted with. If they've
changed since, it may be, so clear them for the write and then set them again.

## Tilt
Tilts mean what a browser's `tiltX` and `tiltY` do, so you can pass those on. Seen from above, the
pen points along (tan `tilt_x`, tan `tilt_y`), and its lean from upright is the arctangent of that
vector's length. A dab is stretched along the pen, evenly with the lean.

If just one tilt is 90 or -90, the pen lies flat along that axis. If both are, it lies flat along
the diagonal that their signs give. Each tilt changes steadily between samples.

A dab that's less than a pixel wide is drawn a pixel wide, but keeps its true length, or one pixel
if that's more. It's fainter by its true area over its drawn area, so a nib tapers to a point.

## Dotted lines
A wide `spacing` draws separate dots, and a line that's a whole number of gaps long ends with one.
If the path ends within a millionth of a pixel of where a dab is due, the finished stroke has that
dab, just once. If it ends a thousandth of a pixel short, it doesn't. That dab may only appear at
`finish`, so redraw the rectangle that it returns.

## Taps
A nib lands lightly and slides, so dabs that are spaced by distance can miss a tap's pressure.
`finish` stamps one more dab, at the first of the stroke's firmest samples, when all of these hold:
- The whole path is shorter than the brush's diameter at that sample, or than one pixel if that's
  more.
- That sample is firmer than the first, and the brush doesn't ignore pressure: its `pressure_size`,
  `pressure_flow` or `grain` is above 0.
- No dab after the stroke's first had at least nine tenths of that sample's pressure.

That dab lays paint like any other, but drags nothing.

No rule can always tell a tap from a line, and this one goes by the length of the path. A tap that
skids its dot's width or more, even by shaking in one place, counts as a line and can still leave a
speck. A flick that's shorter than that counts as a tap, and can get a dot.

## Limits
- Each stroke is rounded to bytes, so repeated faint ones stop short. An eraser at 5% leaves white
  at (9, 9, 9, 9), however often it's used.
- Dabs build up at a line's edge, so a fine line's weight varies by up to a pixel with where it
  falls between pixels. A lower flow evens it.
- Pressing without moving stamps nothing, except in a tap.
- A little grain hardly shows under a firm pen, since overlapping dabs fill the paper's hollows.

## Speed
bench/sitting.stet paints 2,240 mixed strokes on a 4K picture, which is 13 minutes with the pen down,
and redraws what changed 60 times for each second of that. These are the seconds that it takes on a
Xeon server with AVX-512. With AVX2 they're about a fifth more.

| Strokes | Width in pixels | Four cores | One core |
|-|-|-|-|
| 2,000 lines | 2 to 24 | 0.7 | 0.7 |
| 200 broad strokes | 60 to 300 | 0.6 | 1.1 |
| 20 washes | 1,000 to 2,000 | 0.6 | 2.3 |
| 20 smudges | 100 to 2,000 | 1.2 | 3.4 |
| All | | 3.2 | 7.6 |

bench/main.stet times single frames. With a 2,000-pixel brush on four cores, one averages 0.7 ms, or
1.3 if it smudges, of the 16.7 that there are at 60 Hz. Finishing such a smudge takes about 13 ms.
Dabs are spaced by their width, so a long, thin nib costs more. One of 2 by 2,000 pixels takes about
10 ms a frame, and falls behind if it smudges.

It also times the 2,000-pixel brush with each mix of the three, on a canvas that has alphas and is
all selected. These are the milliseconds for an average frame. Erasing costs no more than painting,
and the worst frame of any mix takes about 5 ms on four cores, or 12 on one. When the server is
busy, all of these are up to two thirds more.

| | Four cores | Smudging | One core | Smudging |
|-|-|-|-|-|
| Nothing protected | 0.4 | 1.1 | 1.7 | 3.2 |
| A selection | 0.5 | 1.4 | 2.1 | 3.9 |
| The alpha lock | 0.5 | 1.5 | 1.8 | 5.2 |
| Both | 0.6 | 1.6 | 2.1 | 5.2 |

A call with enough to do shares it among the cores, and `STET_CORES` or your program's
`cores.at_most` limits those. The benchmarks don't wait between frames. A real program's threads
would fall asleep there, so expect frames of under 0.1 ms to take their time for one core.

A canvas takes 4 bytes a pixel, or 3 if it starts out opaque. A stroke takes 2 more, but only in the
pieces of 64 by 16 pixels that it has reached. A smudge takes twice what the canvas does, in runs
of 64 pixels. Each also has an index that spans the gaps between the places that it has been, at
about 2% of what paint there would take.

An opaque canvas grows to 4 bytes a pixel when an eraser's stroke is first finished on it, unless
its alpha is locked. That `finish` pauses for 10 to 40 ms at 4K, and holds both copies while it
does. An eraser that smudges takes 8 bytes a pixel where it has been, even before then.

A write's time follows its patch, and it takes no memory. One of 16 by 16 pixels takes under a
microsecond, and a whole 4K picture about 5 ms, or 9 with a selection or the lock, on one core. The
first patch that isn't all opaque makes an opaque canvas grow, with the same pause as an eraser.

A selection takes a byte for each pixel of its rectangle. `select` copies it once, and strokes share
that copy. It doesn't make a stroke cheaper, since dabs are stamped outside it too. The lock takes
no memory.

## What's proved and what's tested
These are proved for any brush, picture and samples, with any mix of an eraser, a selection and the
alpha lock. The rules that span several calls are stated in proved.stet.
- **Grouping.** A stroke has the same pixels however its samples are grouped into calls, both while
  it's being painted and once it's finished.
- **The ceiling.** However long a stroke is, a byte only moves toward the brush's color, and at most
  the opacity's share of the way there, rounded to the nearest byte. The selection scales that
  opacity. An eraser's color is transparency, and under the lock, a color is scaled by the pixel's
  alpha. For a brush that smudges, it's only proved that a byte moves at most that share of the way
  to 0 or to 255.
- **Protection.** No stroke or write changes a byte of an unselected pixel, or an alpha while it's
  locked.
- **An eraser that doesn't smudge** never raises a byte, and changes none while the alpha is locked.
- **Canceling** leaves exactly the canvas that there was.
- **Writing.** Either a write is refused and changes nothing, or its rectangle reads as it was given
  and no other pixel changes.
- **Undoing.** What was read just before a stroke can always be written back just after it. If that
  covers all the rectangles that the stroke returned, the whole picture is then as it was.
- **Rectangles.** A screen that redraws only the returned rectangles is never stale. A write returns
  the one that it was given, and a stroke's stay inside the selection's. That a stroke's are no
  larger than the box around its dabs is only tested.
- **Taps.** If the brush doesn't ignore pressure, and the path is shorter than its diameter at the
  firmest sample or than one pixel, the engine plans a dab with at least nine tenths of that
  sample's pressure. The rest is only tested: that `finish` paints the extra dab, where it goes,
  that it drags nothing, and that other strokes get none.
- **Spacing.** Dabs lie on the pen's path, have the pen's pressure there, and none is left out. Each
  is the spacing times its own diameter along the path from the last, or a quarter of a pixel if
  that's more. The first dab and those that `finish` stamps are the exceptions. Rounding may change
  a gap by 0.00001 pixels, plus 1e-11 of the gap at full pressure.
- **A line's last dot.** If the pen lifts a millionth of a pixel or less before its next dab is due,
  the engine plans a last one, and that's never due a thousandth or more from there. This is for
  brushes whose gap is at most a million pixels. The rest is only tested: that `finish` paints the
  dab, where it goes, and that rounding doesn't add up to lose it along a whole line.
- **Shortcuts.** If the brush doesn't smudge, the work that's skipped for speed changes no pixel.
  Each is as if every dab had been worked out for it alone.
- **A smudging dab** changes nothing outside its box. What it does inside is only tested.
- **Reading.** `read` and `refresh` give an area's pixels, and `refresh` leaves the rest of the
  screen alone. A loaded picture reads back as it was given.
- **Selecting and locking** set what they're given and change no pixel. No stroke or write changes
  what they set.
- **Refusals.** `begin`, `add`, `finish` and `cancel` fail just when they're called out of order.
  `write`, `select`, `clear_selection` and `set_alpha_lock` fail just when this page says, and then
  change nothing. Between strokes, `write`, `select`, `read` and `refresh` all refuse a rectangle
  that's past any side as outside the canvas. Their other reasons are only tested.
- **No panics or endless loops.** Painting, reading, writing, selecting and locking always end. They
  can't panic, and nor can making a canvas, apart from the check on leaning dabs below. Memory can
  still run out, and a brush setting, a `Rect` or a canvas size that's out of range panics before
  the call starts. `stet add` counts some run-time checks as unproved, since it doesn't use these
  proofs.

The proofs stop at three places:
- They don't say that a dab looks right. They take its place, shape, tilt, color, flow and grain
  from the engine's own formulas, so they'd hold for a dab that painted the wrong thing, or nothing.
  The same goes for the distance between two samples, and for the box of a dab whose rim lies on a
  line of pixel centers, as a mouse's often do.
- They can't follow `tan`, `hypot` or `atan`. So each leaning dab's direction and stretch are
  checked as it's made, and `add` or `finish` would panic if they were out of range.
- They assume that threads and vector instructions give a plain loop's results.

Only tested, on random brushes, on opaque and transparent pictures, and on leaps, slow strokes and
taps. The first five are also tested with each mix of the three:
- The pixels match those of a plain floating-point painter, apart from rounding.
- They're exactly those of a plain engine that skips nothing (tests/plain.stet), and so are the
  rectangles.
- A pixel that's selected at 255 is as it would be with no selection.
- If no color byte is above its alpha, no stroke makes one so.
- A stroke treats written pixels exactly like loaded ones.
- A smudge's shortcuts change no pixel, and nor does sharing it among the cores. Unless the alpha is
  locked, it only moves a byte toward the brush's color or something in the picture.
- A stroke looks the same if it ends a millionth of a pixel short of a dab, or as far past it.
  test/longest.sh checks the last dot of lines that are two million pixels long.
- A slow pen and a fast one put dabs in the same places.
- A tap gets its extra dab at its firmest sample, unless it has its dot already. That dab drags
  no paint.
- A nib lies the way that the pen leans, and one lean stretches it equally in every direction.
- A dab that's less than a pixel wide keeps its length, down to one pixel, and is fainter to match.
- On real threads, test/threads.sh compares wide strokes in random groups, and writes, with the
  plain engine, and test/sitting.sh checks a whole sitting.

It's only tested that a stroke takes memory just where it has been, on single dabs of any shape, and
that writing opaque pixels doesn't grow an opaque canvas. test/pace.sh checks that neither a long
stroke nor a large selection slows the brush down, and that 10,000 small writes on a 4K canvas take
under a second. Speed is otherwise only measured.
