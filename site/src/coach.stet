// The head marshal, who says what most needs doing. They know only what the player can see.
import ./chutes { Chutes, Command }
import ./close_finish { CloseFinish }
import ./records { Bib }

// A swing costs a card and a pause, so it isn't worth making for less room than this.
const worthwhile_room = 4

pub type Advice =
  | hand_card
  | swing(lane: Int)
  | part_friends(Bib)
  | study_photo(CloseFinish)
  | help(Bib)
  | send(lane: Int)

pub fn advise(race: Chutes) -> Advice? {
  if is_card_wanted(race) { return :hand_card }
  if better_lane(race) is some(lane) { return :swing(lane) }

  waiting = race.holdups.filter(holdup => not holdup.is_attended)
  if waiting.first_where(it => it.cause is :chat(_)) is some(chat) {
    return :part_friends(chat.bib)
  }

  if waiting.first() is some(stall) { return :help(stall.bib) }
  if race.photo_to_call() is some(finish) { return :study_photo(finish) }
  neglected_lane(race).map(lane => :send(lane))
}

// A card is only of use if there's a runner to take it, at the rope or further up the lane.
fn is_card_wanted(race: Chutes) -> Bool {
  race.can_hand_card()
    and (not race.is_everyone_in_a_lane() or race.row_for_late_card() is not none)
}

fn better_lane(race: Chutes) -> Int? {
  if race.is_everyone_in_a_lane() or race.is_out_of_cards() { return none }
  if race.lanes[race.open_lane].room() > 0 { return none }
  best =
    try all_lanes(race).max_by(it => (race.lanes[it].room(), race.volunteer_at(it) is not none))
  if race.lanes[best].room() >= worthwhile_room { best } else { none }
}

// The longest queue with nobody writing, if there's a volunteer with nothing to write.
fn neglected_lane(race: Chutes) -> Int? {
  spare = race.crew[race.spare_volunteer()]
  if not race.lanes[spare.lane].queue.is_empty() { return none }
  unstaffed = all_lanes(race).filter(lane => race.volunteer_at(lane) is none)
  longest = try unstaffed.max_by(lane => race.lanes[lane].queue.size)
  if race.lanes[longest].queue.is_empty() { none } else { longest }
}

fn all_lanes(race: Chutes) -> List<Int> { List.filled_by(race.lanes.size, lane => lane) }

pub fn Advice.words(self, race: Chutes) -> Text {
  match self {
    :hand_card => "Record the switch: hand out card {race.next_card()}."
    :swing(lane) => "Lane {race.open_lane + 1} is full. Swing the rope to lane {lane + 1}."
    :part_friends(_) => "Two friends are about to swap places. Stop them!"
    :study_photo(_) => "Too close to call. Whose chest is on the line in the photograph?"
    :help(bib) => "Number {bib} has stalled, and is blocking the lane."
    :send(lane) => "Nobody is writing in lane {lane + 1}. Send a volunteer to its desk."
  }
}

const all_in_hand = "All in hand. Watch the open lane fill."
const line_is_blocked = "The line is blocked. Let the funnel clear."

// What they say when there's nothing to be done.
pub fn small_talk(race: Chutes) -> Str {
  // They never reassure a player who's losing time on the line, or has nowhere to put a runner.
  claim if result == all_in_hand {
    not race.is_line_blocked() and race.lanes[race.open_lane].room() != 0
  }

  claim if result == line_is_blocked { race.is_line_blocked() }

  if race.crossed == 0 {
    return "Here they come. The first runner takes card 1 from you."
  }

  if race.is_everyone_in_a_lane() { return "That's everyone in. Now to empty the lanes." }
  if race.is_out_of_cards() {
    return "You're out of cards. Another swing would go unrecorded."
  }

  if race.lanes[race.open_lane].room() == 0 { return "There's little room anywhere. Hold on." }
  if race.is_line_blocked() { line_is_blocked } else { all_in_hand }
}

// What someone who takes the advice does.
pub fn Advice.command(self, race: Chutes) -> Command {
  match self {
    :hand_card => :hand_card
    :swing(lane) => :swing(lane)
    :part_friends(bib) | :help(bib) => :attend(bib)
    :send(lane) => :send(race.spare_volunteer(), lane)
    :study_photo(finish) => {
      photo = race.photograph(finish)
      on_line = if photo.upper.short_of_line == 0 { photo.upper } else { photo.lower }
      :call_first(on_line.runner.bib)
    }
  }
}
