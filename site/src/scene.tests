import ./helpers { procession }

fn position(scene: Scene, bib: Bib) -> (F64, F64)? {
  scene.figures
    .first_where(it => it.bib == bib)
    .map(it => (it.body.at.x.round(), it.body.at.y.round()))
}

test "a runner is drawn on the line at their time, then at the desk, and then goes" {
  var scene = Scene(procession(9))
  scene.play(1000.0)
  expect position(scene, 1) == some((230.0, 316.0)) and position(scene, 4) is none
  scene.play(3700.0)
  expect position(scene, 1) == some((958.0, 142.0))
  scene.play(3000.0)
  expect position(scene, 1) is none
}

test "the frame rate makes no difference to the race" (frame: u8) {
  var smooth = Scene(procession(9)), jerky = Scene(procession(9))
  for _ in 0..100 { smooth.play(F64(frame)) }
  jerky.play(100.0 * F64(frame))
  expect smooth.recording == jerky.recording
}

// At 5 s the rope is swung to lane 4, and the second volunteer sets off for its desk.
fn swung_at_five_seconds() -> Scene {
  var scene = Scene(procession(9))
  scene.play(5000.0)
  for command in [Command.swing(3), :hand_card, :send(1, 3)] { scene.obey(command) }
  scene
}

test "after a jump, the rope and the runners are in place, and a volunteer is as far as they'd got" {
  var scene = swung_at_five_seconds()
  scene.play(500.0)
  on_the_way = scene.crew[1].at
  scene.play(60_000.0)
  scene.jump_to(20)
  expect scene.rope_y == 490.0 and scene.crew[1].at.y == 258.0
  expect position(scene, 1) == some((958.0, 142.0)) and position(scene, 2) == some((906.0, 142.0))
  expect position(scene, 6)?.0 == some(100.0) and position(scene, 9) is none
  scene.jump_to(22)
  expect scene.crew[1].at == on_the_way and 258.0 < on_the_way.y < 490.0
}

test "a jump gives the same picture, whatever was watched before" (from: u8, ms: u16, to: u8) {
  var direct = swung_at_five_seconds()
  direct.play(60_000.0)
  var roundabout = copy direct
  beats = direct.recording.instants.size
  roundabout.jump_to(from % beats)
  roundabout.play(F64(ms))
  roundabout.jump_to(to % beats)
  direct.jump_to(to % beats)
  expect roundabout == direct and direct.chutes().beat == to % beats
}
