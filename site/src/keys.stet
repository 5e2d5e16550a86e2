// The keyboard.
import widgets/shortcuts { Command, Keys }
import ./races { Race }
import ./session

pub type Control = lane(Int) | desk(Int) | card | pause

pub const lane_keys: List<Keys> = ["1", "2", "3", "4"]
pub const desk_keys: List<Keys> = ["q", "w", "e", "r"]

pub fn commands(race: Race) -> List<Command<Control>> {
  var all: List<Command<Control>> = [
    Command { id: :card, label: "Hand out a card", keys: "c" },
    Command { id: :pause, label: "Pause", keys: "p" },
  ]
  for i in 0..race.lanes {
    all.push(Command { id: :lane(i), label: "Lane {i + 1}", keys: lane_keys[i] })
    all.push(Command { id: :desk(i), label: "Desk {i + 1}", keys: desk_keys[i] })
  }

  all
}

pub fn work(control: Control) {
  match control {
    :lane(lane) => session.choose_lane(lane)
    :desk(lane) => session.choose_desk(lane)
    :card => session.give(:hand_card)
    :pause => session.pause()
  }
}
