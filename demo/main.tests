import system { FakeDisk, FakeLog, FakeStdout }

test "the demo saves its sheet" with Fs, Disk, FileInfo, FileControl = FakeDisk.new() {
  code = with Console = FakeStdout.new(), Log = FakeLog.new() { main() }
  expect code == 0
  file = io.read("strokes.bmp")
  expect file.starts_with("BM")
    and file.size == 54 + width * height * 4
    and file.le32(2) == u32(file.size)

  // The ink pen is at its widest here. A BMP has its rows from the bottom up, and blue first.
  at = 54 + ((height - 1 - 102) * width + 240) * 4
  expect file[at..at + 3] == [navy.blue, navy.green, navy.red]
}
