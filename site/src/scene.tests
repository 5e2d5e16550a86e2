import ./helpers { procession }

fn position(scene: Scene, bib: Bib) -> (F64, F64)? {
  scene.figures
    .first_where(it => it.bib == bib)
    .map(it => (it.body.at.x.round(), it.body.at.y.round()))
}

test "a runner is drawn on the line at their time, then at the desk, and then goes" {
  var scene = Scene(procession(9))
  scene.play(1000.0)
  expect position(scene, 1) == some((230.0, 316.0)) and position(scene, 4) is none
  scene.play(3700.0)
  expect position(scene, 1) == some((958.0, 142.0))
  scene.play(3000.0)
  expect position(scene, 1) is none
}

test "the frame rate makes no difference to the race" (frame: u8) {
  var smooth = Scene(procession(9)), jerky = Scene(procession(9))
  for _ in 0..100 { smooth.play(F64(frame)) }
  jerky.play(100.0 * F64(frame))
  expect smooth.recording == jerky.recording
}
