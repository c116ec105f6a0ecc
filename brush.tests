test "an opaque canvas only grows to four bytes a pixel when an eraser's stroke is finished" {
  var canvas = Canvas.new(20, 10, Color { red: 1, green: 2, blue: 3 })
  (is_eraser, is_kept) = (each(false, true), each(false, true))
  is_locked = each(false, true)
  canvas.set_alpha_lock(is_locked)
  canvas.begin(Brush { size: 9.0, is_eraser, smudge: each(0.0, 0.5) })
  _ = canvas.add([Sample(2.0, 5.0), Sample(18.0, 5.0)])
  _ = if is_kept { canvas.finish() } else { canvas.cancel() }
  expect canvas.picture.bytes.size
    == 200 * if is_eraser and is_kept and not is_locked { 4 } else { 3 }
}
