// Paints a sheet of sample strokes with a pretend stylus, and saves it as strokes.bmp.

import io
import math { pi }
import ../brush { Brush, Canvas, Color, Rect, Sample }
import ./bmp

const width = 960
const height = 880

const cream = Color { red: 250, green: 246, blue: 236 }
const navy = Color { red: 24, green: 36, blue: 72 }
const red = Color { red: 208, green: 52, blue: 44 }
const gold = Color { red: 244, green: 180, blue: 40 }
const teal = Color { red: 16, green: 132, blue: 140 }

// What a painting program keeps: the canvas, and the pixels that it has on screen.
type Window { canvas: Canvas, screen: List<u8> }

// Feeds the canvas a few samples for each frame, as a tablet would, and redraws what changed.
fn Window.paint(edit self, brush: Brush, samples: [Sample]) {
  @canvas.begin(brush)
  for batch in samples.chunks(4) {
    changed = @canvas.add(batch)
    @canvas.refresh(changed, edit @screen)
  }

  changed = @canvas.finish()
  @canvas.refresh(changed, edit @screen)
}

// Samples a gesture as its time runs from 0 to 1.
fn gesture(pen_at: fn(F64) -> Sample fails brush.SampleError) -> List<Sample> {
  List.filled_by(241, i => pen_at(F64(i) / 240.0))
}

// A wave that starts and ends lightly, with the pen leaning down and to the left.
fn wave(left: F64, y: F64) -> List<Sample> {
  gesture(time => {
    pressure = 4.0 * time * (1.0 - time)
    Sample(left + 400.0 * time, y - 32.0 * (time * 3.0 * pi).sin(), pressure, -50.0, 50.0)
  })
}

// Loops that cross themselves again and again.
fn scribble(left: F64, y: F64) -> List<Sample> {
  gesture(time => {
    angle = time * 14.0 * pi
    Sample(left + 40.0 + 320.0 * time - 36.0 * angle.cos(), y + 40.0 * angle.sin())
  })
}

fn Window.stripes(edit self, left: F64, y: F64) {
  for i, color in [red, gold, teal, navy] {
    x = left + 30.0 + 100.0 * F64(i)
    @paint(Brush { size: 56.0, color, hardness: 0.9 }, [Sample(x, y - 45.0), Sample(x, y + 45.0)])
  }
}

// Selects a disc, with an edge that's a pixel soft.
fn Window.select_disc(edit self, x: Int, y: Int, radius: Int) {
  area = Rect { left: x - radius, top: y - radius, right: x + radius, bottom: y + radius }
  bytes = List.filled_by(area.width() * area.height(), i => {
    (across, down) = (i % area.width() - radius, i / area.width() - radius)
    distance = (F64(across) + 0.5).hypot(F64(down) + 0.5)
    u8((255.0 * (F64(radius) - distance)).to_int_clamped(0, 255))
  })

  @canvas.select(area, bytes)
}

// Returns the screen over gray squares, which show where it's transparent.
fn Window.over_checks(self) -> List<u8> {
  List.filled_by(@screen.size, i => {
    (x, y, alpha) = (i / 4 % width, i / 4 / width, @screen[i / 4 * 4 + 3])
    check = if i % 4 == 3 or (x / 10 + y / 10) % 2 == 0 { 255 } else { 204 }
    @screen[i] + u8(check * (255 - alpha) / 255)
  })
}

fn main() {
  canvas = Canvas.new(width, height, cream)
  var window = Window { screen: canvas.read(canvas.bounds()), canvas }

  // An ink pen, and the same with its dabs far enough apart to see their spacing.
  ink = Brush { size: 18.0, color: navy, hardness: 1.0 }
  window.paint(ink, wave(40.0, 70.0))
  window.paint(Brush { ..ink, spacing: 1.2 }, wave(520.0, 70.0))

  // A nib that follows the pen's tilt, and an airbrush.
  window.paint(Brush { ..ink, size: 6.0, tilt_stretch: 8.0 }, wave(40.0, 190.0))
  airbrush = Brush {
    size: 80.0,
    color: red,
    hardness: 0.0,
    flow: 0.2,
    pressure_size: 0.3,
    pressure_flow: 1.0,
  }

  window.paint(airbrush, wave(520.0, 190.0))

  // Chalk, and a marker that only gets darker where a second stroke crosses the first.
  window.paint(
    Brush { size: 50.0, color: navy, flow: 0.3, grain: 1.0, pressure_size: 0.3 },
    wave(40.0, 340.0),
  )
  marker = Brush { size: 20.0, color: teal, opacity: 100, hardness: 0.9 }
  window.paint(marker, scribble(520.0, 340.0))
  window.paint(marker, [Sample(510.0, 350.0), Sample(930.0, 330.0)])

  // A finger through wet stripes, and a loaded brush that mixes with them.
  finger = Brush { size: 56.0, spacing: 0.04, flow: 0.0, smudge: 0.85, pressure_size: 0.4 }
  window.stripes(40.0, 560.0)
  window.paint(finger, wave(40.0, 560.0))
  window.stripes(520.0, 560.0)
  window.paint(Brush { ..finger, color: gold, flow: 0.02, grain: 0.5 }, wave(520.0, 560.0))

  // An airbrush that stops at the edge of a selection, and an eraser that's free of it again.
  for i, color in [red, gold, teal] {
    window.select_disc(100 + 140 * i, 760, 64)
    window.paint(Brush { ..airbrush, color }, scribble(40.0, 760.0))
  }

  window.canvas.clear_selection()
  window.paint(Brush { size: 30.0, is_eraser: true }, wave(40.0, 760.0))

  // A soft shape in an erased clearing, which is shaded with its alpha locked, so nothing spills.
  clearing = [Sample(590.0, 760.0), Sample(860.0, 760.0)]
  window.paint(Brush { size: 170.0, hardness: 1.0, spacing: 0.02, is_eraser: true }, clearing)
  window.paint(Brush { size: 60.0, color: gold, hardness: 0.7 }, wave(520.0, 760.0))
  window.canvas.set_alpha_lock(true)
  window.paint(airbrush, [Sample(590.0, 795.0), Sample(860.0, 795.0)])
  window.canvas.set_alpha_lock(false)

  // A slip of the hand, which is canceled and leaves no trace.
  window.canvas.begin(Brush { size: 300.0 })
  _ = window.canvas.add(scribble(250.0, 360.0))
  restored = window.canvas.cancel()
  window.canvas.refresh(restored, edit window.screen)

  io.save("strokes.bmp", bmp.encode(width, height, window.over_checks()))
  Console.print("wrote strokes.bmp")
}
