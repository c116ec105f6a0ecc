import ../brush { Brush, Canvas, Sample }
import ./helpers { paint, pixels }

// This is wide enough to cover the whole canvas from anywhere on it.
const chalk = Brush { size: 1000.0, hardness: 1.0, pressure_size: 0.0, grain: 1.0 }

fn alphas(brush: Brush, samples: [Sample]) -> List<u8> {
  var canvas = Canvas.new(100, 100)
  paint(edit canvas, brush, samples)
  pixels(canvas).chunks(4).map(pixel => pixel[3])
}

test "a light touch catches the peaks, and a firm one fills most of the hollows" {
  light = alphas(chalk, [Sample(50.0, 50.0, 0.1)])
  firm = alphas(chalk, [Sample(50.0, 50.0, 1.0)])
  expect 1000 < light.count(alpha => alpha > 0) < 4000
  expect 9000 < firm.count(alpha => alpha > 0) < 10_000
  for i, alpha in light { expect firm[i] >= alpha }
}

test "the grain belongs to the canvas, and doesn't move with the dab" {
  expect alphas(chalk, [Sample(10.3, 20.0, 0.5)]) == alphas(chalk, [Sample(77.0, 91.6, 0.5)])
}

test "scrubbing doesn't wash the grain out" {
  scrub = List.filled_by(20, i => Sample(F64(i % 2) * 100.0, 50.0, 0.3))
  expect alphas(chalk, scrub).count(alpha => alpha == 0) > 4000
}

test "with no grain, the paper doesn't show" {
  expect alphas(Brush { ..chalk, grain: 0.0 }, [Sample(50.0, 50.0, 0.1)]).min() == 255
}
