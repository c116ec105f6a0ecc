import system { FakeDisk, FakeLog, FakeStdout }

// A BMP has its rows from the bottom up, and blue first.
fn color_at(file: [u8], x: Int, y: Int) -> Color {
  at = 54 + ((height - 1 - y) * width + x) * 4
  Color { red: file[at + 2], green: file[at + 1], blue: file[at] }
}

test "the demo saves its sheet" with Fs, Disk, FileInfo, FileControl = FakeDisk.new() {
  code = with Console = FakeStdout.new(), Log = FakeLog.new() { main() }
  expect code == 0
  file = io.read("strokes.bmp")
  expect file.starts_with("BM")
    and file.size == 54 + width * height * 4
    and file.le32(2) == u32(file.size)

  // The ink pen is at its widest here.
  expect color_at(file, 240, 102) == navy

  // The airbrush reached its disc and not the gap beside it, and the eraser bared the checks.
  expect color_at(file, 240, 730) != cream and color_at(file, 170, 720) == cream
  expect color_at(file, 240, 792) == Color { red: 204, green: 204, blue: 204 }

  // The shading reddened the locked shape, and not the checks beside it.
  expect color_at(file, 720, 792).green < 100
  expect color_at(file, 600, 800) == Color { red: 255, green: 255, blue: 255 }
}
