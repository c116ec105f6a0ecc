import ../brush { Brush, Canvas, Color, Rect, Sample }
import ./scenes { Scene }

pub const white = Color { red: 255, green: 255, blue: 255 }
pub const red = Color { red: 255, green: 0, blue: 0 }

pub const half_red = Brush { size: 20.0, color: red, opacity: 128 }

pub const black_pixel: List<u8> = [0, 0, 0, 255]
pub const white_pixel: List<u8> = [255, 255, 255, 255]
pub const clear_pixel: List<u8> = [0, 0, 0, 0]

// The next few are for a canvas of 200 by 200.

pub const hard = Brush { size: 40.0, hardness: 1.0 }
pub const eraser = Brush { ..hard, is_eraser: true }

pub fn line() -> List<Sample> { [Sample(50.5, 100.5), Sample(150.5, 100.5)] }

pub fn columns(left: Int, right: Int) -> Rect { Rect { left, top: 0, right, bottom: 200 } }

pub fn in_columns(pixel_at: fn(Int) -> List<u8>) -> Canvas {
  Canvas.from_premultiplied(
    200,
    200,
    List.filled_by(200, pixel_at).flat_map(bytes => bytes).repeat(200),
  )
}

// Runs a test on a scene that only paints, and again on a mixed one.
pub fn each_scene(seed: u64) -> Scene {
  if each(false, true) { Scene.mixed(seed) } else { Scene(seed) }
}

pub fn pixels(canvas: Canvas) -> List<u8> { canvas.read(canvas.bounds()) }

pub fn pixel(canvas: Canvas, x: Int, y: Int) -> List<u8> {
  canvas.read(canvas.bounds().clip(x, y, x + 1, y + 1))
}

pub fn alphas(bytes: [u8]) -> List<u8> { bytes.chunks(4).map(rgba => rgba[3]) }

// Whether a pixel's red byte is within 1 of a gray.
pub fn is_gray(canvas: Canvas, x: Int, y: Int, gray: Int) -> Bool {
  (pixel(canvas, x, y)[0] - gray).abs() <= 1
}

pub fn paint(edit canvas: Canvas, brush: Brush, samples: [Sample]) {
  canvas.begin(brush)
  _ = canvas.add(samples)
  _ = canvas.finish()
}

// Returns a scene's canvas, with its samples added and the pen still down.
pub fn unfinished(scene: Scene) -> Canvas {
  var canvas = scene.start()
  _ = canvas.add(scene.samples)
  canvas
}

pub fn finished(scene: Scene) -> Canvas {
  var canvas = unfinished(scene)
  _ = canvas.finish()
  canvas
}

// Returns a scene's pixels just before its stroke is finished, and just after.
pub fn during_and_after(scene: Scene) -> (List<u8>, List<u8>) {
  var canvas = unfinished(scene)
  during = pixels(canvas)
  _ = canvas.finish()
  (during, pixels(canvas))
}
