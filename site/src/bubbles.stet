// A speech bubble over each holdup, which is also the button that deals with it.
import widgets/shortcuts { KeyCaps }
import ./chutes { Chutes }
import ./ground
import ./holdups { Holdup }
import ./picture { Pin }
import ./presses { RaceButton }
import ./scene
import ./session

// On a small ground, a bubble takes up this much of its lane, in the drawing's units.
const small_length = 145.0

pub view Bubbles(race: Chutes) {
  for holdup in race.holdups { <Bubble holdup={holdup} race={race}/> }
}

// It lingers after it's pressed, or the second half of a double click would swing the rope to the
// lane underneath.
view Bubble(holdup: Holdup, race: Chutes) {
  feet = ground.spot_at(holdup.spot, scene.lane_y(race, holdup.lane))
  percent_left = 100 * (holdup.until - race.beat) / holdups.beats_unattended(holdup.cause)
  is_chat = holdup.cause is :chat(_)

  <Pin at={feet}>
    <RaceButton
      class="plain bubble"
      class.chat={is_chat}
      class.attended={holdup.is_attended}
      style.--left="{percent_left}%"
      style.--nudge={nudge(holdup, race)}
      style.--to-desk={ground.lane_end_x - feet.x}
      on.press={session.give(:attend(holdup.bib))}
    >
      if holdup.is_attended {
        <span class="words">
          if is_chat { "Sorry, marshal!" } else { "Help is coming" }
        </span>
      } else {
        <span class="words">
          if is_chat { "No swapping!" } else { "Help {holdup.bib}" }
        </span>
        <span class="key" aria-hidden="true">
          <KeyCaps keys={if is_chat { "f" } else { "t" }}/>
        </span>
      }
    </RaceButton>
  </Pin>
}

// How far along a small ground a bubble has to move, to clear one that's behind it in its lane.
fn nudge(holdup: Holdup, race: Chutes) -> F64 {
  behind = race.holdups.filter(it => it.lane == holdup.lane and it.spot > holdup.spot)
  nearest = behind.min_by(it => it.spot) else return 0.0
  gap = ground.spot_at(holdup.spot, 0.0).x - ground.spot_at(nearest.spot, 0.0).x
  max(nudge(nearest, race) + small_length - gap, 0.0)
}
