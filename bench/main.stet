// Times two seconds of fast scribbling on a 4K canvas, with brushes of several sizes, and then the
// widest with each mix of an eraser, a selection and the alpha lock. The pen reports 240 times a
// second, and the screen is redrawn 60 times, so a frame has 16.7 ms.

import ../brush { Brush, Canvas, Color, Sample }

const width = 3840
const height = 2160
const samples_per_frame = 4

// The pen moves at about 4,000 pixels a second.
fn scribble() -> List<Sample> {
  List.filled_by(480, i => {
    time = F64(i) / 240.0
    Sample(1920.0 + 1400.0 * (time * 3.0).sin(), 1080.0 + 600.0 * (time * 7.0).sin())
  })
}

fn milliseconds(time: Duration) -> Text {
  (time.float_seconds() * 1000.0).to_fixed(2).pad_start(10)
}

fn time_stroke(name: Str, brush: Brush, edit canvas: Canvas, edit screen: [u8]) {
  samples = scribble()
  var total = 0s, worst = 0s
  canvas.begin(brush)
  for batch in samples.chunks(samples_per_frame) {
    start = Clock.monotonic()
    changed = canvas.add(batch)
    canvas.refresh(changed, edit screen)
    frame = Clock.monotonic() - start
    total += frame
    worst = max(worst, frame)
  }

  lifted = Clock.monotonic()
  _ = canvas.finish()
  times = [total / (samples.size / samples_per_frame), worst, Clock.monotonic() - lifted]
  Console.print("{name.pad_end(28)}{times.map(time => milliseconds(time)).join("")}")
}

fn time_protection(brush: Brush, edit canvas: Canvas, edit screen: [u8]) {
  for is_selected in [false, true] {
    canvas.clear_selection()
    if is_selected {
      canvas.select(canvas.bounds(), List.filled_by(width * height, i => u8.wrap(i)))
    }

    for is_locked in [false, true] {
      canvas.set_alpha_lock(is_locked)
      var name: Text = if brush.is_eraser { "erase" } else { "paint" }
      if brush.smudge > 0.0 { name += " smudge" }
      if is_selected { name += " select" }
      if is_locked { name += " lock" }
      time_stroke(name, brush, edit canvas, edit screen)
    }
  }
}

fn main() {
  var canvas = Canvas.new(width, height, Color { red: 255, green: 255, blue: 255 })
  var screen = canvas.read(canvas.bounds())
  Console.print("{"ms".pad_end(28)} per frame     worst    finish")
  for size in [4.0, 64.0, 256.0, 1000.0, 2000.0] {
    paint = Brush { size, spacing: 0.05, flow: 0.3, grain: 0.5 }
    time_stroke("paint {size}", paint, edit canvas, edit screen)
    time_stroke("smudge {size}", Brush { ..paint, smudge: 0.8 }, edit canvas, edit screen)
  }

  // Finishing this one gives the opaque canvas its alphas, which is the worst case for the rest.
  wide = Brush { size: 2000.0, spacing: 0.05, flow: 0.3, grain: 0.5 }
  time_stroke("first eraser", Brush { ..wide, is_eraser: true }, edit canvas, edit screen)
  for smudge in [0.0, 0.8] {
    for is_eraser in [false, true] {
      time_protection(Brush { ..wide, smudge, is_eraser }, edit canvas, edit screen)
    }
  }
}
