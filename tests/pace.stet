// Checks that a frame takes no longer for coming at the end of a long stroke, and a stroke none
// for having a large selection, and that small writes are quick on a large canvas. test/pace.sh
// runs it, since only the built program can be timed.
//
// It prints each kind of stroke or write that slows down.

import math { tau }
import ../brush { Brush, Canvas, Color, Rect, Sample }

const length = 100_000
const breadth = 160

// The times should be the same. This leaves room for a busy machine.
const most_slowdown = 5

table Heading | across: Int | down: Int {
  east        | 1           | 0
  west        | -1          | 0
  south       | 0           | 1
  north       | 0           | -1
}

// Returns the least time that it takes to add and read a small loop, after a straight run-up.
fn time_loop(edit canvas: Canvas, brush: Brush, heading: Heading, run_up: Int) -> Duration {
  ahead = length / 2 - breadth
  x = canvas.bounds().width() / 2 + ahead * heading.across
  y = canvas.bounds().height() / 2 + ahead * heading.down
  start = Sample(F64(x - run_up * heading.across), F64(y - run_up * heading.down))
  circle = List.filled_by(16, i => {
    turn = tau * F64(i) / 16.0
    Sample(F64(x) + 20.0 * turn.cos(), F64(y) + 20.0 * turn.sin())
  })

  canvas.begin(brush)
  _ = canvas.add([start, circle[0]])
  var least = 1h
  for _ in 0..30 {
    began = Clock.monotonic()
    changed = canvas.add(circle)
    _ = canvas.read(changed)
    least = min(least, Clock.monotonic() - began)
  }

  _ = canvas.cancel()
  least
}

// Returns the least time that a whole stroke of one dab takes, with a square selected.
fn time_dot(edit canvas: Canvas, brush: Brush, side: Int) -> Duration {
  canvas.select(Rect { left: 0, top: 0, right: side, bottom: side }, List.filled(side * side, 200))
  var least = 1h
  for _ in 0..30 {
    began = Clock.monotonic()
    canvas.begin(brush)
    changed = canvas.add([Sample(32.0, 32.0)])
    _ = canvas.read(changed)
    _ = canvas.finish()
    least = min(least, Clock.monotonic() - began)
  }

  least
}

// Writes 16 by 16 black pixels in the corner of a white 4K canvas, 10,000 times. Returns whether
// that took under a second, and left the right pixels.
fn writes_keep_up(alpha: u8, is_protected: Bool) -> Bool {
  var canvas = Canvas.new(3840, 2160, Color { red: 255, green: 255, blue: 255 })
  corner = Rect { left: 3824, top: 2144, right: 3840, bottom: 2160 }
  patch = [0, 0, 0, alpha].repeat(16 * 16)
  if is_protected {
    canvas.select(canvas.bounds(), List.filled(3840 * 2160, 200))
    canvas.set_alpha_lock(alpha == 255)
  }

  began = Clock.monotonic()
  for _ in 0..10_000 { _ = canvas.write(corner, patch) }
  Clock.monotonic() - began < 1s
    and canvas.read(corner) == patch
    and canvas.read(Rect { ..corner, left: 3823, right: 3824 }).all(byte => byte == 255)
}

fn main() -> u8 {
  var code: u8 = 0
  for alpha in [u8(255), 128] {
    for is_protected in [false, true] {
      if not writes_keep_up(alpha, is_protected) {
        Console.print("writes at alpha {alpha}, protected {is_protected}: slow or wrong")
        code = 1
      }
    }
  }

  for smudge in [0.0, 0.5] {
    var canvas = Canvas.new(4000, 4000)
    brush = Brush { size: 60.0, smudge }
    (small, large) = (time_dot(edit canvas, brush, 64), time_dot(edit canvas, brush, 4000))
    if large > small * most_slowdown {
      Console.print("smudge {smudge}, a large selection: {small} became {large}")
      code = 1
    }
  }

  for heading in Heading.all {
    (width, height) = if heading.down == 0 { (length, breadth) } else { (breadth, length) }
    var canvas = Canvas.new(width, height, Color { red: 255, green: 255, blue: 255 })

    // Only the widest smudge is cut into jobs.
    for size in [8.0, 60.0, 150.0] {
      for smudge in [0.0, 0.5] {
        brush = Brush { size, smudge, spacing: 4.0 / size, flow: 0.001 }
        fresh = time_loop(edit canvas, brush, heading, 0)
        late = time_loop(edit canvas, brush, heading, length - 2 * breadth)
        if late > fresh * most_slowdown {
          Console.print("size {size}, smudge {smudge}, heading {heading}: {fresh} became {late}")
          code = 1
        }
      }
    }
  }

  code
}
