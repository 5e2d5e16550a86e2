// A race at the finish: the line, the funnel, the rope, the cards and the lanes. Time passes in
// whole beats, so the same commands on the same beats always give the same records.
import ./camera { Photograph }
import ./card_proofs
import ./close_finish { CloseFinish }
import ./crew { Volunteer }
import ./field { Field }
import ./holdups { Holdup }
import ./lane { Lane }
import ./races { Race }
import ./ranks
import ./records { Bib, Line, Posting, Sheet }
import ./roll
import ./snapshot { Snapshot, are_exchanged }
import ./trade_proofs

part chutes/command_specs

pub const beat_ms = 250
const beats_through_funnel = 3
const beats_to_swing = 5
const beats_to_say_sorry = 3

// A longer queue than the funnel holds stands on the line. Past `crush`, finishers won't wait.
pub const funnel_capacity = 8
const crush = 11

// This long after the last finisher, anyone who still hasn't been written down goes home.
const beats_to_close = 160

// Lanes and volunteers count from 0.
pub type Command =
  | swing(lane: Int)
  | hand_card
  | send(volunteer: Int, lane: Int)
  | attend(Bib)
  | call_first(Bib)

// What went wrong, for the debrief. The results are posted without it. A missed card belongs to a
// row of a lane and not to a runner, since it stays put when two runners change places. It's struck
// off if a late card covers that row.
pub type Mishap = walked_off(Bib) | uncarded(lane: Int, row: Int) | swapped(Bib, Bib)

// A finisher in the funnel, who can reach the rope on the beat `ready_at`.
pub data Waiting { bib: Bib, ready_at: Int }

// `first_row_since_swing` is the open lane's row for the first runner after the last swing.
pub type Chutes {
  pub readonly race: Race,
  pub readonly field: Field,
  pub readonly lanes: List<Lane>,
  pub readonly crew: List<Volunteer>,
  pub readonly beat: Int = 0,
  pub readonly crossed: Int = 0,
  pub readonly funnel: List<Waiting> = [],
  pub readonly open_lane: Int = 0,
  pub readonly cards_given: Int = 0,
  pub readonly has_card_in_hand: Bool = true,
  pub readonly beats_blocked: Int = 0,
  pub readonly mishaps: List<Mishap> = [],
  pub readonly holdups: List<Holdup> = [],
  pub readonly close_finishes: List<CloseFinish> = [],
  pub readonly have_held_up: Set<Bib> = Set(),
  pub readonly last_carded_lane: Int? = none,
  pub readonly last_swung_at: Int? = none,
  pub readonly first_row_since_swing: Int = 0,
}
  claim @cards_given + (if @has_card_in_hand { 1 } else { 0 }) <= @race.cards

  // Each card is used once, in the order of the switches, and none is spent without a switch.
  claim card_proofs.are_each_used_once(card_proofs.by_lane(@lanes), @cards_given)
  claim card_proofs.are_in_order(card_proofs.by_lane(@lanes), @cards_given)
  claim card_proofs.is_latest_in(card_proofs.by_lane(@lanes), @cards_given, @last_carded_lane)
  claim not (@has_card_in_hand and @last_carded_lane == some(@open_lane))

  // A swing gets one card at most, so a late card never replaces another or goes ahead of one.
  claim 0 <= @open_lane < @lanes.size and 0 <= @first_row_since_swing
  claim @last_carded_lane == some(@open_lane)
    or every row, card in card_proofs.by_lane(@lanes)[@open_lane] {
      row < @first_row_since_swing or card is none
    }

  // Nobody is lost or doubled between the line and the sheets.
  claim roll.is_answered(@snapshot())

  // Each close finish is of two runners who have really crossed together, and is on file once.
  claim every finish in @close_finishes { finish.is_in(@field) and finish.place + 1 < @crossed }
  claim @close_finishes.all_distinct(finish => finish.place)

  // No close finish goes unphotographed, unless its runners walked off.
  claim every place, runner in @field.runners {
    if place < @crossed and runner.quirk is :close_to_next(_) {
      @mishaps.has(:walked_off(runner.bib))
        or any finish in @close_finishes { finish.place == place }
    }
  }

  // No call has counted within a second of another photograph's going, so a press that was meant
  // for one can't have landed on the next.
  claim every call in @close_finishes {
    if call.is_called {
      call.until <= @beat and every other in @close_finishes {
        other.place == call.place or not (0 <= (call.until - other.until) * beat_ms < 1000)
      }
    }
  }

  // Two runners who may yet change places are both still there to do it.
  claim every finish in @close_finishes {
    if finish.awaits_call(@beat) {
      roll.can_move(@snapshot(), finish.ahead) and roll.can_move(@snapshot(), finish.behind)
    }
  }
  claim every holdup in @holdups {
    holdup.is_in(@field, @lanes) and @have_held_up.has(holdup.bib)
  }
  claim @holdups.all_distinct(holdup => holdup.bib)

  // Runners stand in their true order, apart from the pairs that are known to be turned round.
  claim ranks.is_orderly(@snapshot())

  // Friends swap only once, and not before they've both crossed the line.
  claim every mishap in @mishaps {
    if mishap is :swapped(first, second) {
      @have_held_up.has(first)
        and roll.has_crossed(@snapshot(), second)
        and every holdup in @holdups { holdup.bib != first }
    }
  }

  // A card is only given out at the rope or passed up a lane, and only the marshal moves the rope.
  claim every method except [advance, pass_rope, obey, hand_card, pass_card_up] {
    card_proofs.are_unchanged(old self, self)
  }
  claim every method except [obey, swing] {
    @open_lane == old @open_lane and @first_row_since_swing == old @first_row_since_swing
  }
  claim every method except [advance, pass_rope, obey, swing, hand_card] {
    @has_card_in_hand == old @has_card_in_hand
  }

  // Only a call changes a photograph, so one that has gone never comes back.
  claim every method except [obey, call_first] {
    old @close_finishes.size <= @close_finishes.size
      and every i, finish in old @close_finishes { @close_finishes[i] == finish }
  }

  // Whatever happens, the true order stands, and a sheet only gains lines at its foot.
  claim every method {
    @field == old @field and @race == old @race and are_sheets_kept(old @lanes, @lanes)
  }

spec fn Chutes.snapshot(self) -> Snapshot {
  Snapshot {
    field: @field,
    crossed: @crossed,
    funnel: @funnel,
    lanes: @lanes,
    open_lane: @open_lane,
    first_row_since_swing: @first_row_since_swing,
    mishaps: @mishaps,
    finishes: @close_finishes,
  }
}

spec fn are_sheets_kept(before: [Lane], after: [Lane]) -> Bool {
  after.size == before.size
    and every i in 0..before.size { lane.is_kept(before[i].sheet, after[i].sheet) }
}

pub fn Chutes.new(race: Race, field: Field) -> Chutes {
  Chutes { race, field, lanes: List.filled(race.lanes, Lane()), crew: crew.first_crew(race.crew) }
}

pub fn Chutes.sheets(self) -> List<Sheet> { @lanes.map(lane => lane.sheet) }

pub fn Chutes.post(self) -> Posting {
  // However the race was run, nobody is left off the board or is on it twice.
  claim every runner in @field.runners {
    result.placed.count(p => p.bib == runner.bib)
        + result.unresolved.count(u => u.bib == runner.bib)
      == 1
  }

  // A line on the board is one real runner's, so it can't stand for two of them or for nobody.
  claim result.placed.all_distinct(p => p.bib)
  claim result.placed.size + result.unresolved.size == @field.runners.size
  claim every p in result.placed { @field.runners.count(runner => runner.bib == p.bib) == 1 }
  claim every u in result.unresolved { @field.runners.count(runner => runner.bib == u.bib) == 1 }

  // With a card at every switch, on time or passed up to its first runner, everyone who's written
  // down is placed, and they're in their true order apart from the pairs that were left turned
  // round.
  spec is_carded = card_proofs.times_missed(@mishaps) == 0
  claim if is_carded {
    every u in result.unresolved { u.doubt == :never_written }
  }

  claim if is_carded {
    every later in 0..result.placed.size {
      every earlier in 0..later {
        ranks.rank(@snapshot(), result.placed[earlier].bib)
          < ranks.rank(@snapshot(), result.placed[later].bib)
      }
    }
  }

  // So a marshal who makes no mistake never posts anyone ahead of a runner who beat them.
  spec are_friends_parted = every mishap in @mishaps { mishap is not :swapped(_, _) }
  spec are_photos_right = every finish in @close_finishes {
    finish.ahead == @field.runners[finish.place].bib
  }

  claim if is_carded and are_friends_parted and are_photos_right {
    every a in @field.runners {
      every b in @field.runners {
        if result.is_ahead(a.bib, b.bib) { a.time < b.time }
      }
    }
  }

  // Whoever stands ahead in a close finish, by a call or without one, isn't posted behind.
  claim if is_carded {
    every finish in @close_finishes { not result.is_ahead(finish.behind, finish.ahead) }
  }

  // Nothing else about the race has any say in the results.
  claim result == records.post(@field.runners.size, @lanes.map(lane => lane.sheet))

  sheets = @sheets()
  posting = records.post(@field.runners.size, sheets)
  proof if is_carded {
    ranks.is_recovered(@snapshot(), @cards_given, sheets, posting)
  }

  proof if are_friends_parted and are_photos_right { ranks.ranks_are_true(@snapshot()) }
  proof field.every_number_is_worn_once(@field)
  proof ranks.calls_set_ranks(@snapshot())
  posting
}

pub fn Chutes.is_line_blocked(self) -> Bool { @funnel.size > funnel_capacity }

pub fn Chutes.is_rope_swinging(self) -> Bool {
  @last_swung_at is some(swung_at) and @beat < swung_at + beats_to_swing
}

// The number of the card in the marshal's hand, or else of the next that they'd hand out.
pub fn Chutes.next_card(self) -> Int { @cards_given + 1 }

pub fn Chutes.card_in_hand(self) -> Int? {
  if @has_card_in_hand { @next_card() } else { none }
}

// One that's in the marshal's hand has been handed out already, so it isn't counted.
pub fn Chutes.cards_left(self) -> Int { @race.cards - @cards_given - Int(@has_card_in_hand) }

// Runners have taken them all.
pub fn Chutes.is_out_of_cards(self) -> Bool { @cards_left() == 0 and not @has_card_in_hand }

// Whether the next runner would go into a lane with nothing to record the switch.
pub fn Chutes.needs_card(self) -> Bool {
  @last_carded_lane != some(@open_lane) and not @has_card_in_hand
}

pub fn Chutes.can_hand_card(self) -> Bool { @needs_card() and @cards_left() > 0 }

// The row of the open lane that a card would be passed up to. A sheet is never rewritten, so it
// can't reach those who have been written down.
pub fn Chutes.row_for_late_card(self) -> Int? {
  row = max(@first_row_since_swing, @lanes[@open_lane].sheet.size)
  if @needs_card() and row < @lanes[@open_lane].next_row() { row } else { none }
}

pub fn Chutes.volunteer_at(self, lane: Int) -> Int? {
  @crew.find_where(volunteer => volunteer.lane == lane)
}

// The volunteer who would be missed least. The open lane is about to fill, however it looks now.
pub fn Chutes.spare_volunteer(self) -> Int {
  is_filling = not @is_everyone_in_a_lane()
  least_busy =
    @crew.min_by(it => (is_filling and it.lane == @open_lane, @lanes[it.lane].queue.size))
  @crew.find(least_busy else panic("a race has volunteers")) else panic("they're in the crew")
}

// The close finish that has waited longest for its call.
pub fn Chutes.photo_to_call(self) -> CloseFinish? {
  claim if result is some(finish) { @close_finishes.has(finish) and finish.awaits_call(@beat) }
  claim (result is none) == every finish in @close_finishes { not finish.awaits_call(@beat) }

  @close_finishes.first_where(finish => finish.awaits_call(@beat))
}

// No call counts for a second after a photograph goes, whether it was called or ran out.
pub fn Chutes.is_ready_for_call(self) -> Bool {
  claim result
    == every finish in @close_finishes { not (0 <= (@beat - finish.until) * beat_ms < 1000) }

  not @close_finishes.any(finish => finish.has_just_gone(@beat))
}

pub fn Chutes.photograph(self, finish: CloseFinish) -> Photograph {
  // It shows the two runners whom a call on it reorders, and the earlier of them is on the line.
  claim if @close_finishes.has(finish) {
    (upper, lower) = (result.upper, result.lower)
    finish.is_between(upper.runner.bib, lower.runner.bib)
      and @field.runners.has(upper.runner)
      and @field.runners.has(lower.runner)
      and camera.is_shown_first(upper, lower) == (upper.runner.time < lower.runner.time)
      and camera.is_shown_first(lower, upper) == (lower.runner.time < upper.runner.time)
  }

  camera.photograph(@field, finish.place)
}

pub fn Chutes.is_disputed(self, bib: Bib) -> Bool {
  @close_finishes.any(finish => finish.involves(bib) and finish.awaits_call(@beat))
}

pub fn Chutes.is_everyone_in_a_lane(self) -> Bool {
  @crossed == @field.runners.size and @funnel.is_empty()
}

pub fn Chutes.beats_until_closing(self) -> Int {
  @field.last_time() / beat_ms + beats_to_close - @beat
}

pub fn Chutes.is_over(self) -> Bool {
  @beats_until_closing() <= 0
    or (@is_everyone_in_a_lane() and @lanes.all(lane => lane.queue.is_empty()))
}

// A command that makes no sense just now does nothing. The claims are spelled out in command_specs.
pub fn Chutes.obey(edit self, command: Command) {
  claim leaves_sheets_alone(old self, self)
  claim withholds_no_card(self, command)
  claim gives_card_where_due(old self, self, command)
  claim marks_off_taken_spots(old self, self)
  claim keeps_cards_from_earlier_spots(old self, self)
  claim drops_hasty_call(old self, self, command)
  claim puts_called_runner_first(old self, self, command)
  claim moves_nobody_unasked(old self, self, command)
  claim changes_photo_only_by_call(old self, self, command)

  match command {
    :swing(lane) => @swing(lane)
    :hand_card => @hand_card()
    :send(volunteer, lane) => @send(volunteer, lane)
    :attend(bib) => @attend(bib)
    :call_first(bib) => @call_first(bib)
  }
}

fn Chutes.swing(edit self, lane: Int) {
  if lane == @open_lane or not (0 <= lane < @lanes.size) { return }
  @open_lane = lane
  @last_swung_at = @beat
  @first_row_since_swing = @lanes[lane].next_row()

  // Back in the lane that took the latest card, another would change nothing, so it's saved.
  if @last_carded_lane == some(lane) { @has_card_in_hand = false }
}

fn Chutes.hand_card(edit self) {
  if not @can_hand_card() { return }
  match @row_for_late_card() {
    some(row) => @pass_card_up(row)
    none => @has_card_in_hand = true
  }
}

fn Chutes.pass_card_up(edit self, row: Int) {
  proved require @row_for_late_card() == some(row) and @can_hand_card()

  (open, card) = (@open_lane, @next_card())
  @cards_given += 1
  @last_carded_lane = open
  @lanes[open].pass_up(card, row)
  @mishaps.retain(it => not (it is :uncarded(into, missed) and into == open and missed >= row))
  proof ranks.survives_late_card(old @snapshot(), @snapshot(), row, card)
}

fn Chutes.send(edit self, volunteer: Int, lane: Int) {
  if 0 <= volunteer < @crew.size and 0 <= lane < @lanes.size and @volunteer_at(lane) is none {
    @crew[volunteer].walk_to(lane, @beat)
  }
}

// A word is enough to part two friends, but a tired runner needs a volunteer's arm.
fn Chutes.attend(edit self, bib: Bib) {
  index = @holdups.find_where(it => it.bib == bib and not it.is_attended) else return
  holdup = @holdups[index]
  ends = if holdup.cause == :tiredness {
    helper = @helper_for(holdup.lane) else return
    @crew[helper].go_and_help(holdup.lane, holdup.spot, @beat)
  } else {
    @beat + beats_to_say_sorry
  }

  @holdups[index] = Holdup { ..holdup, until: min(holdup.until, ends), is_attended: true }
}

// The nearest volunteer who isn't already helping someone.
fn Chutes.helper_for(self, lane: Int) -> Int? {
  free = @crew.filter(it => it.errand_on(@beat) is none)
  @crew.find(try free.min_by(it => (it.lane - lane).abs()))
}

fn Chutes.call_first(edit self, bib: Bib) {
  if not @is_ready_for_call() { return }
  index = @close_finishes.find_where(it => it.involves(bib) and it.awaits_call(@beat)) else return
  finish = @close_finishes[index]
  prove every i, it in @close_finishes {
    if it.involves(bib) { i == index }
  }

  other = lane.traded(bib, finish.ahead, finish.behind)
  @close_finishes[index] = CloseFinish {
    ..finish,
    ahead: bib,
    behind: other,
    until: @beat,
    is_called: true,
  }

  if bib != finish.ahead {
    trade(edit @funnel, edit @lanes, finish.ahead, finish.behind)
    proof trade_proofs.race_survives(
      old @snapshot(),
      @snapshot(),
      @holdups,
      finish.ahead,
      finish.behind,
    )
  }
}

fn trade(edit funnel: List<Waiting>, edit lanes: List<Lane>, one: Bib, other: Bib) {
  claim funnel == (old funnel).map(it => Waiting { ..it, bib: lane.traded(it.bib, one, other) })
  claim lanes.size == old lanes.size and every i in 0..lanes.size {
    lanes[i].sheet == (old lanes)[i].sheet
      and lanes[i].queue == (old lanes)[i].queue_after_trade(one, other)
  }

  claim card_proofs.by_lane(lanes) == card_proofs.by_lane(old lanes)

  for edit waiting in funnel { waiting.bib = lane.traded(waiting.bib, one, other) }
  for edit each_lane in lanes { each_lane.trade(one, other) }
}

// Plays one beat. It works from the desks back to the line, so that each part makes room for the
// next.
pub fn Chutes.advance(edit self) {
  claim @beat == old @beat + 1
  claim card_proofs.are_unchanged(old self, self) or card_proofs.has_one_passed_rope(old self, self)

  @beat += 1
  @end_holdups()
  for volunteer in @crew.filter(it => it.is_at_desk(@beat)) { @work_desk(volunteer.lane) }
  for index in 0..@lanes.size { @lanes[index].shuffle() }
  @begin_holdups()
  @pass_rope()
  @cross_line()
  if @is_line_blocked() { @beats_blocked += 1 }
}

// Nobody is written down while their photograph awaits a call.
fn Chutes.work_desk(edit self, lane: Int) {
  front = @lanes[lane].queue.first() else return
  if not @is_disputed(front.line.bib) { @lanes[lane].write() }
}

fn Chutes.begin_holdups(edit self) {
  for index in 0..@lanes.size {
    for holdup in holdups.brewing(@lanes[index], index, @field, @beat) {
      if not @have_held_up.has(holdup.bib) { @begin_holdup(holdup) }
    }
  }
}

fn Chutes.begin_holdup(edit self, holdup: Holdup) {
  proved require 0 <= holdup.lane < @lanes.size and not @have_held_up.has(holdup.bib)
  proved require if holdup.cause is :chat(friend) {
    holdups.are_friends(@field, holdup.bib, friend)
      and @lanes[holdup.lane].are_together(holdup.bib, friend)
  }

  claim @lanes[holdup.lane].queue.map(it => it.line)
    == (old @lanes)[holdup.lane].queue.map(it => it.line)

  @have_held_up.add(holdup.bib)
  @lanes[holdup.lane].set_stopped(holdup.bib, true)
  @holdups.push(holdup)
}

fn Chutes.end_holdups(edit self) {
  while @holdups.find_where(it => it.until <= @beat) is some(index) {
    holdup = @holdups[index]
    if holdup.cause is :chat(friend) and not holdup.is_attended {
      @let_friends_swap(index, friend)
    } else {
      @release(index)
    }
  }
}

fn Chutes.release(edit self, index: Int) {
  holdup = @holdups.remove(index)
  @lanes[holdup.lane].set_stopped(holdup.bib, false)
}

fn Chutes.let_friends_swap(edit self, index: Int, friend: Bib) {
  proved require 0 <= index < @holdups.size and @holdups[index].cause == :chat(friend)

  bib = @holdups[index].bib
  proof trade_proofs.friends_are_free(@snapshot(), @holdups, index, friend)
  @release(index)
  spec released = @snapshot()
  trade(edit @funnel, edit @lanes, bib, friend)
  @mishaps.push(:swapped(bib, friend))
  proof trade_proofs.race_survives(released, @snapshot(), @holdups, bib, friend)
}

fn Chutes.pass_rope(edit self) {
  claim card_proofs.are_unchanged(old self, self) or card_proofs.has_one_passed_rope(old self, self)

  next = @funnel.first() else return
  if next.ready_at > @beat or @is_rope_swinging() or not @lanes[@open_lane].can_admit() { return }

  card = @card_in_hand()
  if @needs_card() {
    @mishaps.push(:uncarded(@open_lane, @lanes[@open_lane].next_row()))
  }

  @lanes[@open_lane].admit(Line { bib: @funnel.remove(0).bib, card })
  if @has_card_in_hand {
    @has_card_in_hand = false
    @last_carded_lane = @open_lane
    @cards_given += 1
  }

  proof ranks.survives_passing(old @snapshot(), @snapshot(), @open_lane, card, @cards_given)
}

fn Chutes.cross_line(edit self) {
  while @crossed < @field.runners.size {
    group = @field.arriving_together(@crossed)
    if group.any(runner => runner.time > @beat * beat_ms) { return }
    @receive_next()
  }
}

// The two runners in a close finish get into the funnel together, or not at all.
fn Chutes.receive_next(edit self) {
  proof roll.those_still_running_can_move(@snapshot())
  place = @crossed
  bibs = @field.arriving_together(place).map(runner => runner.bib)
  @crossed += bibs.size
  if @funnel.size >= crush {
    @mishaps += bibs.map(bib => Mishap.walked_off(bib))
    prove card_proofs.missed(@mishaps) == card_proofs.missed(old @mishaps)
  } else {
    ready_at = @beat + beats_through_funnel
    @funnel += bibs.map(bib => Waiting { bib, ready_at })
    if bibs is [ahead, behind] {
      until = @beat + close_finish.beats_to_call
      @close_finishes.push(CloseFinish { place, ahead, behind, until })
    }
  }

  prove every earlier in 0..place {
    ranks.is_turned(@snapshot(), earlier) == ranks.is_turned(old @snapshot(), earlier)
  }

  prove every at in place..@crossed {
    ranks.is_turned(@snapshot(), at)
      == (@funnel.size > old @funnel.size and @field.runners[at].quirk == :close_to_next(true))
  }

  proof ranks.survives_crossing(old @snapshot(), @snapshot())
}
