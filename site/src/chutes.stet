// A race at the finish: the line, the funnel, the rope, the cards and the lanes. Time passes in
// whole beats, so the same commands on the same beats always give the same records.
import ./camera { Photograph }
import ./card_proofs
import ./close_finish { CloseFinish }
import ./crew { Volunteer }
import ./field { Field }
import ./holdups { Holdup }
import ./lane { Lane }
import ./races { Race }
import ./ranks
import ./records { Bib, Line, Posting, Sheet }
import ./roll
import ./snapshot { Snapshot, are_exchanged }
import ./trade_proofs

part chutes/funnel, chutes/rope, chutes/stops, chutes/calls, chutes/desks, chutes/posting
part chutes/command_specs

pub const beat_ms = 250

// This long after the last finisher, anyone who still hasn't been written down goes home.
const beats_to_close = 160

// Lanes and volunteers count from 0.
pub type Command =
  | swing(lane: Int)
  | hand_card
  | send(volunteer: Int, lane: Int)
  | attend(Bib)
  | call_first(Bib)

// What went wrong, for the debrief. The results are posted without it. A missed card belongs to a
// row of a lane and not to a runner, since it stays put when two runners change places. It's struck
// off if a late card covers that row.
pub type Mishap = walked_off(Bib) | uncarded(lane: Int, row: Int) | swapped(Bib, Bib)

// A finisher in the funnel, who can reach the rope on the beat `ready_at`.
pub data Waiting { bib: Bib, ready_at: Int }

// `first_row_since_swing` is the open lane's row for the first runner after the last swing.
pub type Chutes {
  pub readonly race: Race,
  pub readonly field: Field,
  pub readonly lanes: List<Lane>,
  pub readonly crew: List<Volunteer>,
  pub readonly beat: Int = 0,
  pub readonly crossed: Int = 0,
  pub readonly funnel: List<Waiting> = [],
  pub readonly open_lane: Int = 0,
  pub readonly cards_given: Int = 0,
  pub readonly has_card_in_hand: Bool = true,
  pub readonly beats_blocked: Int = 0,
  pub readonly mishaps: List<Mishap> = [],
  pub readonly holdups: List<Holdup> = [],
  pub readonly close_finishes: List<CloseFinish> = [],
  pub readonly have_held_up: Set<Bib> = Set(),
  pub readonly last_carded_lane: Int? = none,
  pub readonly last_swung_at: Int? = none,
  pub readonly first_row_since_swing: Int = 0,
}
  claim @cards_given + (if @has_card_in_hand { 1 } else { 0 }) <= @race.cards

  // Each card is used once, in the order of the switches, and none is spent without a switch.
  claim card_proofs.are_each_used_once(card_proofs.by_lane(@lanes), @cards_given)
  claim card_proofs.are_in_order(card_proofs.by_lane(@lanes), @cards_given)
  claim card_proofs.is_latest_in(card_proofs.by_lane(@lanes), @cards_given, @last_carded_lane)
  claim not (@has_card_in_hand and @last_carded_lane == some(@open_lane))

  // A swing gets one card at most, so a late card never replaces another or goes ahead of one.
  claim 0 <= @open_lane < @lanes.size and 0 <= @first_row_since_swing
  claim @last_carded_lane == some(@open_lane)
    or every row, card in card_proofs.by_lane(@lanes)[@open_lane] {
      row < @first_row_since_swing or card is none
    }

  // Nobody is lost or doubled between the line and the sheets.
  claim roll.is_answered(@snapshot())

  // Each close finish is of two runners who have really crossed together, and is on file once.
  claim every finish in @close_finishes { finish.is_in(@field) and finish.place + 1 < @crossed }
  claim @close_finishes.all_distinct(finish => finish.place)

  // No close finish goes unphotographed, unless its runners walked off.
  claim every place, runner in @field.runners {
    if place < @crossed and runner.quirk is :close_to_next(_) {
      @mishaps.has(:walked_off(runner.bib))
        or any finish in @close_finishes { finish.place == place }
    }
  }

  // No call has counted within a second of another photograph's going, so a press that was meant
  // for one can't have landed on the next.
  claim every call in @close_finishes {
    if call.is_called {
      call.until <= @beat and every other in @close_finishes {
        other.place == call.place or not (0 <= (call.until - other.until) * beat_ms < 1000)
      }
    }
  }

  // Two runners who may yet change places are both still there to do it.
  claim every finish in @close_finishes {
    if finish.awaits_call(@beat) {
      roll.can_move(@snapshot(), finish.ahead) and roll.can_move(@snapshot(), finish.behind)
    }
  }
  claim every holdup in @holdups {
    holdup.is_in(@field, @lanes) and @have_held_up.has(holdup.bib)
  }
  claim @holdups.all_distinct(holdup => holdup.bib)

  // Runners stand in their true order, apart from the pairs that are known to be turned round.
  claim ranks.is_orderly(@snapshot())

  // Friends swap only once, and not before they've both crossed the line.
  claim every mishap in @mishaps {
    if mishap is :swapped(first, second) {
      @have_held_up.has(first)
        and roll.has_crossed(@snapshot(), second)
        and every holdup in @holdups { holdup.bib != first }
    }
  }

  // A card is only given out at the rope or passed up a lane, and only the marshal moves the rope.
  claim every method except [advance, pass_rope, obey, hand_card, pass_card_up] {
    card_proofs.are_unchanged(old self, self)
  }
  claim every method except [obey, swing] {
    @open_lane == old @open_lane and @first_row_since_swing == old @first_row_since_swing
  }
  claim every method except [advance, pass_rope, obey, swing, hand_card] {
    @has_card_in_hand == old @has_card_in_hand
  }

  // Only a call changes a photograph, so one that has gone never comes back.
  claim every method except [obey, call_first] {
    old @close_finishes.size <= @close_finishes.size
      and every i, finish in old @close_finishes { @close_finishes[i] == finish }
  }

  // Whatever happens, the true order stands, and a sheet only gains lines at its foot.
  claim every method {
    @field == old @field and @race == old @race and are_sheets_kept(old @lanes, @lanes)
  }

spec fn Chutes.snapshot(self) -> Snapshot {
  Snapshot {
    field: @field,
    crossed: @crossed,
    funnel: @funnel,
    lanes: @lanes,
    open_lane: @open_lane,
    first_row_since_swing: @first_row_since_swing,
    mishaps: @mishaps,
    finishes: @close_finishes,
  }
}

spec fn are_sheets_kept(before: [Lane], after: [Lane]) -> Bool {
  after.size == before.size
    and every i in 0..before.size { lane.is_kept(before[i].sheet, after[i].sheet) }
}

pub fn Chutes.new(race: Race, field: Field) -> Chutes {
  Chutes { race, field, lanes: List.filled(race.lanes, Lane()), crew: crew.first_crew(race.crew) }
}

pub fn Chutes.is_everyone_in_a_lane(self) -> Bool {
  @crossed == @field.runners.size and @funnel.is_empty()
}

pub fn Chutes.beats_until_closing(self) -> Int {
  @field.last_time() / beat_ms + beats_to_close - @beat
}

pub fn Chutes.is_over(self) -> Bool {
  @beats_until_closing() <= 0
    or (@is_everyone_in_a_lane() and @lanes.all(lane => lane.queue.is_empty()))
}

// A command that makes no sense just now does nothing. The claims are spelled out in command_specs.
pub fn Chutes.obey(edit self, command: Command) {
  claim leaves_sheets_alone(old self, self)
  claim withholds_no_card(self, command)
  claim gives_card_where_due(old self, self, command)
  claim marks_off_taken_spots(old self, self)
  claim keeps_cards_from_earlier_spots(old self, self)
  claim drops_hasty_call(old self, self, command)
  claim puts_called_runner_first(old self, self, command)
  claim moves_nobody_unasked(old self, self, command)
  claim changes_photo_only_by_call(old self, self, command)

  match command {
    :swing(lane) => @swing(lane)
    :hand_card => @hand_card()
    :send(volunteer, lane) => @send(volunteer, lane)
    :attend(bib) => @attend(bib)
    :call_first(bib) => @call_first(bib)
  }
}

// Plays one beat. It works from the desks back to the line, so that each part makes room for the
// next.
pub fn Chutes.advance(edit self) {
  claim @beat == old @beat + 1
  claim card_proofs.are_unchanged(old self, self) or card_proofs.has_one_passed_rope(old self, self)

  @beat += 1
  @end_holdups()
  for volunteer in @crew.filter(it => it.is_at_desk(@beat)) { @work_desk(volunteer.lane) }
  for index in 0..@lanes.size { @lanes[index].shuffle() }
  @begin_holdups()
  @pass_rope()
  @cross_line()
  if @is_line_blocked() { @beats_blocked += 1 }
}

// The two runners change spots, wherever each of them is standing.
fn trade(edit funnel: List<Waiting>, edit lanes: List<Lane>, one: Bib, other: Bib) {
  claim funnel == (old funnel).map(it => Waiting { ..it, bib: lane.traded(it.bib, one, other) })
  claim lanes.size == old lanes.size and every i in 0..lanes.size {
    lanes[i].sheet == (old lanes)[i].sheet
      and lanes[i].queue == (old lanes)[i].queue_after_trade(one, other)
  }

  claim card_proofs.by_lane(lanes) == card_proofs.by_lane(old lanes)

  for edit waiting in funnel { waiting.bib = lane.traded(waiting.bib, one, other) }
  for edit each_lane in lanes { each_lane.trade(one, other) }
}
