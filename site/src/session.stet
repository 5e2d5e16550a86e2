// The race that's being played.
import ./chutes { Chutes }
import ./field
import ./scene { Scene }

// A hidden tab gets no frames, so a long gap between two counts as a short one.
const longest_frame_ms = 250.0

pub var scene = Scene(Chutes(:county, field.draw(:county, 1)))

task play {
  var last_frame = await Window.next_frame()
  while not @scene.race.is_over() {
    now = await Window.next_frame()
    @scene.play(min(now - last_frame, longest_frame_ms))
    last_frame = now
  }
}
