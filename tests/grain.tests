import ../brush { Brush, Canvas, Sample }
import ./helpers { alphas, paint, pixels }

// This is wide enough to cover the whole canvas from anywhere on it.
const chalk = Brush { size: 1000.0, hardness: 1.0, pressure_size: 0.0, grain: 1.0 }

// Returns the alphas that a stroke leaves on a transparent canvas.
fn inked(brush: Brush, samples: [Sample]) -> List<u8> {
  var canvas = Canvas.new(100, 100)
  paint(edit canvas, brush, samples)
  alphas(pixels(canvas))
}

test "a light touch catches the peaks, and a firm one fills most of the hollows" {
  light = inked(chalk, [Sample(50.0, 50.0, 0.1)])
  firm = inked(chalk, [Sample(50.0, 50.0, 1.0)])
  expect 1000 < light.count(alpha => alpha > 0) < 4000
  expect 9000 < firm.count(alpha => alpha > 0) < 10_000
  for i, alpha in light { expect firm[i] >= alpha }
}

test "the grain belongs to the canvas, and doesn't move with the dab" {
  expect inked(chalk, [Sample(10.3, 20.0, 0.5)]) == inked(chalk, [Sample(77.0, 91.6, 0.5)])
}

test "scrubbing doesn't wash the grain out" {
  scrub = List.filled_by(20, i => Sample(F64(i % 2) * 100.0, 50.0, 0.3))
  expect inked(chalk, scrub).count(alpha => alpha == 0) > 4000
}

test "with no grain, the paper doesn't show" {
  expect inked(Brush { ..chalk, grain: 0.0 }, [Sample(50.0, 50.0, 0.1)]).min() == 255
}
