// A speech bubble over each holdup, which is also the button that deals with it.
import widgets/shortcuts { KeyCaps }
import ./chutes { Chutes }
import ./ground
import ./holdups { Holdup }
import ./keys
import ./picture { Pin }
import ./presses { RaceButton }
import ./scene
import ./session

pub view Bubbles(chutes: Chutes) {
  for holdup in chutes.holdups { <Bubble holdup={holdup} chutes={chutes}/> }
}

// It lingers after it's pressed, or the second half of a double click would swing the rope to the
// lane underneath.
view Bubble(holdup: Holdup, chutes: Chutes) {
  y = scene.lane_y(chutes, holdup.lane)
  (feet, anchor) = (ground.spot_at(holdup.spot, y), ground.spot_at(2 * berth(holdup), y))
  percent_left = 100 * (holdup.until - chutes.beat) / holdups.beats_unattended(holdup.cause)
  is_chat = holdup.cause is :chat(_)

  <Pin at={anchor} style.z-index={berth(holdup)}>
    <RaceButton
      class="plain bubble"
      class.chat={is_chat}
      class.attended={holdup.is_attended}
      style.--left="{percent_left}%"
      style.--berth={berth(holdup)}
      style.--to-runner={feet.x - anchor.x}
      on.press={session.give(:attend(holdup.bib))}
    >
      if holdup.is_attended {
        <span class="words">
          if is_chat { "Sorry, marshal!" } else { "Help is coming" }
        </span>
      } else {
        <span class="words">
          if is_chat { "No swapping!" } else { "Help {holdup.bib}" }
        </span>
        <span class="key" aria-hidden="true">
          <KeyCaps keys={if is_chat { keys.friends_key } else { keys.tired_key }}/>
        </span>
      }
    </RaceButton>
  </Pin>
}

// A lane has three berths for bubbles, counting from its desk, and each serves two spots. No two
// holdups need the same one: runners stall only on spot 3, and a chat takes up the spot behind too.
fn berth(holdup: Holdup) -> Int { holdup.spot / 2 }
