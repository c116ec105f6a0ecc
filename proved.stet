// Laws about several calls. This file is only here for its proofs, and users can't import it.

import ./brush { Brush, Canvas, Sample }

// Canceling gives back exactly the canvas that there was, whatever was painted meanwhile.
pub fn paint_then_cancel(edit canvas: Canvas, brush: Brush, batches: [List<Sample>]) {
  require not canvas.is_painting()

  claim succeeds and identical(canvas, old canvas)

  canvas.begin(brush)
  for batch in batches {
    // Samples only ever go into the stroke, and the picture under it stays as it was.
    invariant canvas.is_painting() and canvas.has_picture_of(old canvas)

    _ = canvas.add(batch)
  }

  _ = canvas.cancel()
}
