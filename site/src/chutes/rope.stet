// The rope that sends runners into a lane, and the cards that record each swing.
part of chutes

const beats_to_swing = 5

pub fn Chutes.is_rope_swinging(self) -> Bool {
  @last_swung_at is some(swung_at) and @beat < swung_at + beats_to_swing
}

fn Chutes.swing(edit self, lane: Int) {
  if lane == @open_lane or not (0 <= lane < @lanes.size) { return }
  @open_lane = lane
  @last_swung_at = @beat
  @first_row_since_swing = @lanes[lane].next_row()

  // Back in the lane that took the latest card, another would change nothing, so it's saved.
  if @last_carded_lane == some(lane) { @has_card_in_hand = false }
}

// The number of the card in the marshal's hand, or else of the next that they'd hand out.
pub fn Chutes.next_card(self) -> Int { @cards_given + 1 }

pub fn Chutes.card_in_hand(self) -> Int? {
  if @has_card_in_hand { @next_card() } else { none }
}

// One that's in the marshal's hand has been handed out already, so it isn't counted.
pub fn Chutes.cards_left(self) -> Int { @race.cards - @cards_given - Int(@has_card_in_hand) }

// Runners have taken them all.
pub fn Chutes.is_out_of_cards(self) -> Bool { @cards_left() == 0 and not @has_card_in_hand }

// Whether the next runner would go into a lane with nothing to record the switch.
pub fn Chutes.needs_card(self) -> Bool {
  @last_carded_lane != some(@open_lane) and not @has_card_in_hand
}

pub fn Chutes.can_hand_card(self) -> Bool { @needs_card() and @cards_left() > 0 }

// The row of the open lane that a card would be passed up to. A sheet is never rewritten, so it
// can't reach those who have been written down.
pub fn Chutes.row_for_late_card(self) -> Int? {
  row = max(@first_row_since_swing, @lanes[@open_lane].sheet.size)
  if @needs_card() and row < @lanes[@open_lane].next_row() { row } else { none }
}

fn Chutes.hand_card(edit self) {
  if not @can_hand_card() { return }
  match @row_for_late_card() {
    some(row) => @pass_card_up(row)
    none => @has_card_in_hand = true
  }
}

fn Chutes.pass_card_up(edit self, row: Int) {
  proved require @row_for_late_card() == some(row) and @can_hand_card()

  (open, card) = (@open_lane, @next_card())
  @cards_given += 1
  @last_carded_lane = open
  @lanes[open].pass_up(card, row)
  @mishaps.retain(it => not (it is :uncarded(into, missed) and into == open and missed >= row))
  proof ranks.survives_late_card(old @snapshot(), @snapshot(), row, card)
}

fn Chutes.pass_rope(edit self) {
  claim card_proofs.are_unchanged(old self, self) or card_proofs.has_one_passed_rope(old self, self)

  next = @funnel.first() else return
  if next.ready_at > @beat or @is_rope_swinging() or not @lanes[@open_lane].can_admit() { return }

  card = @card_in_hand()
  if @needs_card() {
    @mishaps.push(:uncarded(@open_lane, @lanes[@open_lane].next_row()))
  }

  @lanes[@open_lane].admit(Line { bib: @funnel.remove(0).bib, card })
  if @has_card_in_hand {
    @has_card_in_hand = false
    @last_carded_lane = @open_lane
    @cards_given += 1
  }

  proof ranks.survives_passing(old @snapshot(), @snapshot(), @open_lane, card, @cards_given)
}
