// The head marshal, who says what most needs doing. They know only what the player can see.
import ./chutes { Chutes, Command }
import ./close_finish { CloseFinish }
import ./records { Bib }

// A swing costs a card and a pause, so it isn't worth making for less room than this.
const worthwhile_room = 4

pub type Advice =
  | hand_card
  | swing(lane: Int)
  | part_friends(Bib)
  | study_photo(CloseFinish)
  | help(Bib)
  | send(lane: Int)

pub fn advise(chutes: Chutes) -> Advice? {
  if is_card_wanted(chutes) { return :hand_card }
  if better_lane(chutes) is some(lane) { return :swing(lane) }

  waiting = chutes.holdups.filter(holdup => not holdup.is_attended)
  if waiting.first_where(it => it.cause is :chat(_)) is some(chat) {
    return :part_friends(chat.bib)
  }

  if waiting.first() is some(stall) { return :help(stall.bib) }
  if chutes.photo_to_call() is some(finish) { return :study_photo(finish) }
  neglected_lane(chutes).map(lane => :send(lane))
}

// A card is only of use if there's a runner to take it, at the rope or further up the lane.
fn is_card_wanted(chutes: Chutes) -> Bool {
  chutes.can_hand_card()
    and (not chutes.is_everyone_in_a_lane() or chutes.row_for_late_card() is not none)
}

fn better_lane(chutes: Chutes) -> Int? {
  if chutes.is_everyone_in_a_lane() or chutes.is_out_of_cards() { return none }
  if chutes.lanes[chutes.open_lane].room() > 0 { return none }
  best = try all_lanes(chutes)
    .max_by(it => (chutes.lanes[it].room(), chutes.volunteer_at(it) is not none))
  if chutes.lanes[best].room() >= worthwhile_room { best } else { none }
}

// The longest queue with nobody writing, if there's a volunteer with nothing to write.
fn neglected_lane(chutes: Chutes) -> Int? {
  spare = chutes.crew[chutes.spare_volunteer()]
  if not chutes.lanes[spare.lane].queue.is_empty() { return none }
  unstaffed = all_lanes(chutes).filter(lane => chutes.volunteer_at(lane) is none)
  longest = try unstaffed.max_by(lane => chutes.lanes[lane].queue.size)
  if chutes.lanes[longest].queue.is_empty() { none } else { longest }
}

fn all_lanes(chutes: Chutes) -> List<Int> { List.filled_by(chutes.lanes.size, lane => lane) }

pub fn Advice.words(self, chutes: Chutes) -> Text {
  match self {
    :hand_card => "Record the switch: hand out card {chutes.next_card()}."
    :swing(lane) => "Lane {chutes.open_lane + 1} is full. Swing the rope to lane {lane + 1}."
    :part_friends(_) => "Two friends are about to swap places. Stop them!"
    :study_photo(_) => "Too close to call. Whose chest is on the line in the photograph?"
    :help(bib) => "Number {bib} has stalled, and is blocking the lane."
    :send(lane) => "Nobody is writing in lane {lane + 1}. Send a volunteer to its desk."
  }
}

const all_in_hand = "All in hand. Watch the open lane fill."
const line_is_blocked = "The line is blocked. Let the funnel clear."

// What they say when there's nothing to be done.
pub fn small_talk(chutes: Chutes) -> Str {
  // They never reassure a player who's losing time on the line, or has nowhere to put a runner.
  claim if result == all_in_hand {
    not chutes.is_line_blocked() and chutes.lanes[chutes.open_lane].room() != 0
  }

  claim if result == line_is_blocked { chutes.is_line_blocked() }

  if chutes.crossed == 0 {
    return "Here they come. The first runner takes card 1 from you."
  }

  if chutes.is_everyone_in_a_lane() { return "That's everyone in. Now to empty the lanes." }
  if chutes.is_out_of_cards() {
    return "You're out of cards. Another swing would go unrecorded."
  }

  if chutes.lanes[chutes.open_lane].room() == 0 { return "There's little room anywhere. Hold on." }
  if chutes.is_line_blocked() { line_is_blocked } else { all_in_hand }
}

// What someone who takes the advice does.
pub fn Advice.command(self, chutes: Chutes) -> Command {
  match self {
    :hand_card => :hand_card
    :swing(lane) => :swing(lane)
    :part_friends(bib) | :help(bib) => :attend(bib)
    :send(lane) => :send(chutes.spare_volunteer(), lane)
    :study_photo(finish) => {
      photo = chutes.photograph(finish)
      on_line = if photo.upper.short_of_line == 0 { photo.upper } else { photo.lower }
      :call_first(on_line.runner.bib)
    }
  }
}
