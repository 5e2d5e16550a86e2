// The buttons that lie over the picture, each beside the thing that it works.
import widgets/shortcuts { KeyCaps }
import ./chutes { Chutes }
import ./ground { Point }
import ./keys
import ./picture { Pin }
import ./presses { RaceButton }
import ./scene
import ./session

pub view Controls(chutes: Chutes) {
  for lane in 0..chutes.lanes.size { <LaneButton chutes={chutes} lane={lane}/> }
  <CardButton chutes={chutes}/>
  for lane in 0..chutes.lanes.size { <DeskButton chutes={chutes} lane={lane}/> }
}

// The whole lane is the button.
view LaneButton(chutes: Chutes, lane: Int) {
  room = chutes.lanes[lane].room()

  <Pin at={Point { x: (ground.mouth_x + ground.lane_end_x) / 2.0, y: scene.lane_y(chutes, lane) }}>
    <RaceButton
      class="plain lane"
      aria-label="Lane {lane + 1}"
      aria-pressed={lane == chutes.open_lane}
      on.press={session.choose_lane(lane)}
    >
      <span class="sign" class.tight={room <= 2}>
        <b>"{lane + 1}"</b>
        <span class="room">
          if room == 0 { "full" } else { "{room} free" }
        </span>
      </span>
    </RaceButton>
  </Pin>
}

view CardButton(chutes: Chutes) {
  can_hand = chutes.can_hand_card()

  <Pin at={Point { x: 380.0, y: 128.0 }}>
    <RaceButton
      class="plain tile cards"
      class.urgent={can_hand}
      aria-label="Hand out a card"
      aria-disabled={not can_hand}
      on.press={session.give(:hand_card)}
    >
      <b>
        if chutes.has_card_in_hand {
          "Card {chutes.next_card()} ready"
        } else if chutes.is_out_of_cards() {
          "No cards"
        } else if can_hand {
          "Hand out card {chutes.next_card()}"
        } else {
          "Cards"
        }
      </b>
      <small>"{chutes.cards_left()} left" <KeyCaps keys={keys.card_key}/></small>
    </RaceButton>
  </Pin>
}

view DeskButton(chutes: Chutes, lane: Int) {
  volunteer = chutes.volunteer_at(lane)
  is_picked = volunteer is not none and volunteer == session.picked

  <Pin at={Point { x: 1124.0, y: scene.lane_y(chutes, lane) - 6.0 }}>
    <RaceButton
      class="plain tile desk"
      class.staffed={volunteer is not none}
      class.urgent={volunteer is none and not chutes.lanes[lane].queue.is_empty()}
      aria-label="Desk {lane + 1}"
      aria-pressed={is_picked}
      on.press={session.choose_desk(lane)}
    >
      <b>
        if volunteer is some(index) {
          {chutes.crew[index].name}
        } else {
          "Send {chutes.crew[session.next_to_move].name}"
        }
      </b>
      <small>
        if is_picked { "Where to?" } else { "Desk {lane + 1}" }
        <KeyCaps keys={keys.desk_keys[lane]}/>
      </small>
    </RaceButton>
  </Pin>
}
