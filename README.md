# brush

A Stet package that turns stylus samples into painted strokes. It stamps soft dabs along the pen's
path, spaced by distance and placed between pixels, with pressure, tilt, paper grain, smudging and a
ceiling on each stroke's opacity.

Add it to your program with `stet add PATH_TO_THIS_FOLDER paint/brush`, and then:

```stet
import paint/brush { Brush, Canvas, Color, Sample }

fn main() {
  var canvas = Canvas.new(640, 480, Color { red: 255, green: 255, blue: 255 })
  var screen = canvas.read(canvas.bounds())

  // The pen comes down.
  canvas.begin(Brush { size: 24.0, color: Color { red: 200, green: 40, blue: 40 }, opacity: 180 })

  // For each frame, add the samples that have arrived, and redraw what changed.
  changed = canvas.add([Sample(100.0, 100.0, pressure: 0.2), Sample(180.5, 120.25, pressure: 0.9)])
  canvas.refresh(changed, edit screen)
  Console.print("redrew {changed.width()} by {changed.height()} pixels")

  // The pen lifts. To throw the stroke away instead, call cancel.
  last = canvas.finish()
  canvas.refresh(last, edit screen)
}
```

demo/main.stet paints a sheet of ink, airbrush, chalk, marker and smudge strokes, and is a good
place to start. `stet build demo/main.stet -o tmp/demo && tmp/demo` writes it to strokes.bmp.

## Calls
Pixels go in and out as rows of RGBA bytes, from the top down, with premultiplied alpha.

| Call | What it does |
|-|-|
| `Canvas.new(width, height, background)` | Makes a canvas, which is transparent if you give no background. |
| `Canvas.from_premultiplied(width, height, bytes)` | Makes one from your own picture. |
| `Sample(x, y, pressure, tilt_x, tilt_y)` | Makes a sample, or fails if a reading is out of range. Pressure is 0 to 1, and tilts are -90 to 90 degrees. |
| `begin(brush)` | Starts a stroke. A canvas has one at a time. |
| `add(samples)` | Continues it, and returns the rectangle that changed. |
| `finish()`, `cancel()` | Keep it or throw it away, and return the rectangle that changed. |
| `read(area)` | Returns an area's pixels, with the current stroke showing. |
| `refresh(area, edit screen)` | Writes them into your own buffer of the canvas's size. |

| Brush setting | Default | Meaning |
|-|-|-|
| `size` | | A dab's diameter in pixels, at full pressure |
| `color` | black | The paint |
| `opacity` | 255 | The ceiling for the whole stroke, from 0 to 255 |
| `spacing` | 0.1 | The distance between dabs, in diameters at the current pressure |
| `hardness` | 0.5 | How much of a dab's radius is solid, from 0 to 1 like the next five |
| `flow` | 1 | How much paint one dab lays down |
| `grain` | 0 | How much the paper shows. Pressing harder fills its hollows |
| `smudge` | 0 | How strongly a dab drags paint along. For a dry finger, set `flow` to 0 |
| `pressure_size` | 1 | How much of the size is lost as the pressure falls to 0 |
| `pressure_flow` | 0 | The same for flow and smudge |
| `tilt_stretch` | 0 | How many diameters longer a dab gets as the pen leans from upright to flat |

A setting that's out of range panics, so check a user's input first, with `Fraction.of(x)`,
`Diameter.of(x)`, `Spacing.of(x)` or `Stretch.of(x)`. Positions and sizes go up to a million pixels.

## Speed
bench/main.stet scribbles at about 4,000 pixels a second on a 4K canvas, with grain and a spacing of
0.05. These are the average milliseconds that it takes to stamp and redraw a frame, of the 16.7 that
there are at 60 Hz, on one core of a Xeon server with AVX-512. With AVX2 they're up to a third more.

| Brush size | 64 | 256 | 1000 | 2000 |
|-|-|-|-|-|
| Paint | 0.1 | 0.3 | 1.5 | 2.9 |
| Smudge | 0.2 | 0.7 | 3.5 | 6.0 |

A canvas takes 4 bytes a pixel. A stroke takes 2 more, or 8 if it smudges, but only in the tiles of
64 by 64 pixels that are near its dabs.

## What's proved and what's tested
Proved, for calls that return:
- Beginning a stroke, adding any batches of samples and canceling leaves exactly the canvas that
  there was (proved.stet).
- `begin`, `add`, `finish` and `cancel` fail exactly when they're called out of order.
- However much paint has built up on a pixel, its weight is at most the stroke's opacity, and
  blending moves a byte by at most its weight. That each pixel is blended just once, with the right
  weight, is only tested.

Only tested, on random brushes, paths and pictures:
- A stroke has the same pixels however its samples are grouped into calls.
- Scrubbing never goes past the opacity, with or without smudging.
- Each gap between dabs fits the brush's size there.
- Redrawing just the returned rectangles keeps a screen up to date.
- The pixels match those of a plain floating-point painter, apart from rounding.

Some indexes into tiles and rows are checked at run time, and not proved. Speed is only measured.
