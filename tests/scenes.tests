test "the scenes have opaque pictures, slow strokes and taps that drift" {
  var opaque = 0, slow = 0, taps = 0
  for seed in 0..40 {
    scene = Scene(u64(seed))
    var canvas = scene.start(), idle = 0
    for sample in scene.samples { idle += Int(canvas.add([sample]).is_empty()) }
    opaque += Int(scene.picture.chunks(4).all(pixel => pixel[3] == 255))
    slow += Int(idle >= 8)
    taps += Int(not canvas.finish().is_empty() and scene.samples[0].x != scene.samples[1].x)
  }

  expect 10 <= opaque <= 30 and slow >= 3 and taps >= 3
}

test "the mixed scenes have every mix of an eraser, a selection, the lock and a smudge" {
  var mixes = Set<(Bool, Bool, Bool, Bool)>()
  for seed in 0..100 {
    Scene { brush, protection, .. } = Scene.mixed(u64(seed))
    mixes.add(
      (brush.is_eraser, protection.area is not none, protection.is_locked, brush.smudge > 0.0)
    )
  }

  expect mixes.size == 16
}
