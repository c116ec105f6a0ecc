import ../brush { Brush, Canvas, Color, Sample }

pub const white = Color { red: 255, green: 255, blue: 255 }
pub const red = Color { red: 255, green: 0, blue: 0 }

pub const black_pixel: List<u8> = [0, 0, 0, 255]
pub const white_pixel: List<u8> = [255, 255, 255, 255]

pub fn pixels(canvas: Canvas) -> List<u8> { canvas.read(canvas.bounds()) }

pub fn pixel(canvas: Canvas, x: Int, y: Int) -> List<u8> {
  canvas.read(canvas.bounds().clip(x, y, x + 1, y + 1))
}

pub fn paint(edit canvas: Canvas, brush: Brush, samples: [Sample]) {
  canvas.begin(brush)
  _ = canvas.add(samples)
  _ = canvas.finish()
}
