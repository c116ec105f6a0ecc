test "a stroke only grows an opaque canvas to four bytes a pixel if it's an eraser's, and finished" {
  var canvas = Canvas.new(20, 10, Color { red: 1, green: 2, blue: 3 })
  (is_eraser, is_kept) = (each(false, true), each(false, true))
  is_locked = each(false, true)
  canvas.set_alpha_lock(is_locked)
  canvas.begin(Brush { size: 9.0, is_eraser, smudge: each(0.0, 0.5) })
  _ = canvas.add([Sample(2.0, 5.0), Sample(18.0, 5.0)])
  _ = if is_kept { canvas.finish() } else { canvas.cancel() }
  expect canvas.picture.bytes.size
    == 200 * if is_eraser and is_kept and not is_locked { 4 } else { 3 }
}

test "a write only grows an opaque canvas if it's carried out, and isn't all opaque" {
  var canvas = Canvas.new(20, 10, Color { red: 1, green: 2, blue: 3 })
  (width, last_alpha) = (each(0..=21), each(u8(254), 255))
  bytes = List.filled_by(width * 4, i => if i == width * 4 - 1 { last_alpha } else { 255 })
  is_locked = each(false, true)
  canvas.set_alpha_lock(is_locked)
  _ = canvas.write(Rect { left: 0, top: 9, right: width, bottom: 10 }, bytes) catch _ {}
  expect canvas.picture.bytes.size
    == 200 * if 0 < width <= 20 and last_alpha < 255 and not is_locked { 4 } else { 3 }
}
