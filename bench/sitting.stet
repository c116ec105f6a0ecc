// Times a painter's sitting on a 4K canvas that already holds a picture. The pen reports 240 times
// a second, its samples are added four at a time, and every rectangle that's returned is redrawn.
//
// Its arguments are the number of sittings, and perhaps the one kind of stroke to paint. The times
// go to standard error, and a checksum of the rectangles and the screen to standard output, so that
// two builds can be compared.

import io
import math { tau }
import random { Rng }
import ../brush { Brush, Canvas, Color, Rect, Sample }

const width = 3840
const height = 2160
const samples_per_second = 240.0
const samples_per_frame = 4

table Kind | count: Int | samples: Int | narrowest: F64 | widest: F64 {
  line     | 2000       | 60           | 2.0            | 24.0
  broad    | 200        | 240          | 60.0           | 300.0
  wash     | 20         | 480          | 1000.0         | 2000.0
  smudge   | 20         | 480          | 100.0          | 2000.0
}

data Gesture { kind: Kind, brush: Brush, path_seed: u64, is_canceled: Bool }

fn between(edit rng: Rng, low: F64, high: F64) -> F64 { low + (high - low) * rng.float() }

fn any_byte(edit rng: Rng) -> u8 { u8(rng.below(256)) }

fn any_brush(edit rng: Rng, kind: Kind, number: Int) -> Brush {
  is_dry = kind is :smudge and number % 2 == 0
  Brush {
    size: between(edit rng, kind.narrowest, kind.widest),
    color: Color { red: any_byte(edit rng), green: any_byte(edit rng), blue: any_byte(edit rng) },
    opacity: u8(min(40 + rng.below(280), 255)),
    spacing: between(edit rng, 0.02, 0.1),
    hardness: between(edit rng, 0.0, if kind is :wash { 0.3 } else { 1.0 }),
    flow: if is_dry { 0.0 } else { min(between(edit rng, 0.05, 1.2), 1.0) },
    grain: if number / 2 % 2 == 0 { between(edit rng, 0.2, 1.0) } else { 0.0 },
    smudge: if kind is :smudge { between(edit rng, 0.3, 1.0) } else { 0.0 },
    pressure_size: between(edit rng, 0.0, 1.0),
    pressure_flow: between(edit rng, 0.0, 1.0),
    tilt_stretch: if rng.below(4) == 0 { between(edit rng, 0.5, 2.0) } else { 0.0 },
  }
}

fn any_sitting(edit rng: Rng) -> List<Gesture> {
  var gestures = List<Gesture>()
  for kind in Kind.all {
    for number in 0..kind.count {
      brush = any_brush(edit rng, kind, number)
      path_seed = u64(rng.below(1 << 40))
      gestures.push(Gesture { kind, brush, path_seed, is_canceled: number % 10 == 9 })
    }
  }

  rng.shuffle(edit gestures)
  gestures
}

// The pen follows a curve, and bounces off the canvas's edges. A wash also turns back on itself.
fn Gesture.path(self) -> List<Sample> {
  var rng = random.new(@path_seed)
  var x = between(edit rng, 0.0, F64(width)), y = between(edit rng, 0.0, F64(height))
  var heading = between(edit rng, 0.0, tau)
  step = between(edit rng, 500.0, 4000.0) / samples_per_second
  (bend, phase) = (between(edit rng, -0.03, 0.03), between(edit rng, 0.0, tau))

  var samples = List<Sample>()
  for i in 0..@kind.samples {
    time = F64(i) / samples_per_second
    pressure = 0.65 + 0.35 * (phase + 7.0 * time).sin()
    (tilt_x, tilt_y) = (45.0 * (phase + 2.0 * time).cos(), 35.0 * (2.0 * phase + 3.0 * time).sin())
    samples.push(Sample(x, y, pressure, tilt_x, tilt_y))

    heading += bend * (phase + 4.0 * time).cos()
    if @kind is :wash and i % 80 == 79 { heading += tau / 2.0 }
    if not (0.0 <= x + step * heading.cos() <= F64(width)) { heading = tau / 2.0 - heading }
    if not (0.0 <= y + step * heading.sin() <= F64(height)) { heading = -heading }
    x += step * heading.cos()
    y += step * heading.sin()
  }

  samples
}

fn picture() -> Canvas {
  var bytes = List.filled(width * height * 4, u8(255))
  for y in 0..height {
    for x in 0..width {
      at = (y * width + x) * 4
      (bytes[at], bytes[at + 1], bytes[at + 2]) = (u8(x / 16), u8(y / 9), u8.wrap(x ^ y))
    }
  }

  Canvas.from_premultiplied(width, height, bytes)
}

type Checksum { value: u64 = 0 }

fn Checksum.add(edit self, word: u64) {
  @value = (@value.rotate_left(23) ^ word) *% 0x9e37_79b9_7f4a_7c15
}

fn show(canvas: Canvas, changed: Rect, edit screen: [u8], edit checksum: Checksum) {
  canvas.refresh(changed, edit screen)
  for edge in [changed.left, changed.top, changed.right, changed.bottom] { checksum.add(u64(edge)) }
}

data Times { total: Duration = 0s, frames: Int = 0, worst: Duration = 0s }

fn Times.count_frame(edit self, start: MonotonicTime) {
  time = Clock.monotonic() - start
  @total += time
  @frames += 1
  @worst = max(@worst, time)
}

fn milliseconds(time: Duration) -> Text {
  (time.float_seconds() * 1000.0).to_fixed(3).pad_start(12)
}

fn main() {
  args = Env.args()
  sittings = args.first()?.to_int() else 2
  var canvas = picture(), rng = random.new(1), checksum = Checksum {}
  var screen = canvas.read(canvas.bounds())
  var times = Kind.all.map(_ => Times {})
  for _ in 0..sittings {
    for gesture in any_sitting(edit rng) {
      if args.get(1) is some(only) and only != gesture.kind.name { continue }
      samples = gesture.path()
      canvas.begin(gesture.brush)
      for batch in samples.chunks(samples_per_frame) {
        start = Clock.monotonic()
        changed = canvas.add(batch)
        show(canvas, changed, edit screen, edit checksum)
        times[Int(gesture.kind)].count_frame(start)
      }

      lifted = Clock.monotonic()
      changed = if gesture.is_canceled { canvas.cancel() } else { canvas.finish() }
      show(canvas, changed, edit screen, edit checksum)
      times[Int(gesture.kind)].count_frame(lifted)
    }

    for at in 0..screen.size by 8 { checksum.add(screen.load_le64(at)) }
  }

  io.print_error("ms         a sitting     a frame worst frame")
  for kind in Kind.all {
    Times { total, frames, worst } = times[Int(kind)]
    if frames == 0 { continue }
    columns = [total / sittings, total / frames, worst].map(time => milliseconds(time))
    io.print_error("{kind.name.pad_end(8)}{columns.join("")}")
  }

  io.print_error("all     {milliseconds(times.sum(time => time.total) / sittings)}")
  Console.print("checksum {checksum.value}")
}
