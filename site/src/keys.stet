// The keyboard.
import widgets/shortcuts { Command, Keys }
import ./races { Race }
import ./session

pub type Control =
  | lane(Int)
  | desk(Int)
  | card
  | help_tired
  | part_friends
  | call_upper
  | call_lower
  | pause
  | play_or_stop
  | step(beats: Int)

// Whatever shows a key takes it from here.
pub const lane_keys: List<Keys> = ["1", "2", "3", "4"]
pub const desk_keys: List<Keys> = ["q", "w", "e", "r"]
pub const card_key: Keys = "c"
pub const tired_key: Keys = "t"
pub const friends_key: Keys = "f"
pub const upper_key: Keys = "a"
pub const lower_key: Keys = "z"
pub const pause_key: Keys = "p"

pub const replay_commands: List<Command<Control>> = [
  Command { id: :play_or_stop, label: "Play or stop", keys: pause_key },
  Command { id: :step(-1), label: "Step back", keys: "left" },
  Command { id: :step(1), label: "Step forward", keys: "right" },
]

pub fn commands(race: Race) -> List<Command<Control>> {
  var all: List<Command<Control>> = [
    Command { id: :card, label: "Hand out a card", keys: card_key },
    Command { id: :help_tired, label: "Help a tired runner", keys: tired_key },
    Command { id: :part_friends, label: "Stop friends swapping", keys: friends_key },
    Command { id: :call_upper, label: "The upper runner was first", keys: upper_key },
    Command { id: :call_lower, label: "The lower runner was first", keys: lower_key },
    Command { id: :pause, label: "Pause", keys: pause_key },
  ]
  for i in 0..race.lanes {
    all.push(Command { id: :lane(i), label: "Lane {i + 1}", keys: lane_keys[i] })
    all.push(Command { id: :desk(i), label: "Desk {i + 1}", keys: desk_keys[i] })
  }

  all
}

pub fn work(control: Control) {
  match control {
    :lane(lane) => session.choose_lane(lane)
    :desk(lane) => session.choose_desk(lane)
    :card => session.give(:hand_card)
    :help_tired => attend_oldest(is_chat: false)
    :part_friends => attend_oldest(is_chat: true)
    :call_upper => call_photo(is_upper: true)
    :call_lower => call_photo(is_upper: false)
    :pause => session.pause()
    :play_or_stop => session.play_or_stop()
    :step(beats) => session.step(beats)
  }
}

fn attend_oldest(is_chat: Bool) {
  waiting = session.scene.chutes().holdups.filter(holdup => not holdup.is_attended)
  oldest = waiting.first_where(holdup => (holdup.cause is :chat(_)) == is_chat) else return
  session.give(:attend(oldest.bib))
}

fn call_photo(is_upper: Bool) {
  finish = session.scene.chutes().photo_to_call() else return
  photo = session.scene.chutes().photograph(finish)
  session.give(:call_first(if is_upper { photo.upper.runner.bib } else { photo.lower.runner.bib }))
}
