// A speech bubble over each holdup, which is also the button that deals with it.
import widgets/shortcuts { KeyCaps }
import ./chutes { Chutes }
import ./ground { Point }
import ./holdups { Holdup }
import ./picture { Pin }
import ./scene
import ./session

pub view Bubbles(race: Chutes) {
  for holdup in race.holdups { <Bubble holdup={holdup} race={race}/> }
}

// It lingers after it's pressed, or the second half of a double click would swing the rope to the
// lane underneath.
view Bubble(holdup: Holdup, race: Chutes) {
  feet = ground.spot_at(holdup.spot, scene.lane_y(race, holdup.lane))
  percent_left = 100 * (holdup.until - race.beat) / holdups.beats_unattended(holdup.cause)
  is_chat = holdup.cause is :chat(_)

  <Pin at={Point { x: if is_chat { feet.x - 26.0 } else { feet.x }, y: feet.y - 76.0 }}>
    <button
      class="plain bubble"
      class.chat={is_chat}
      class.attended={holdup.is_attended}
      style.--left="{percent_left}%"
      on.click={session.give(:attend(holdup.bib))}
    >
      if holdup.is_attended {
        <span class="words">if is_chat { "Sorry, marshal!" } else { "Help is coming" }</span>
      } else {
        <span class="words">if is_chat { "No swapping!" } else { "Help {holdup.bib}" }</span>
        <span aria-hidden="true">
          <KeyCaps keys={if is_chat { "f" } else { "t" }}/>
        </span>
      }
    </button>
  </Pin>
}
