// In a procession, runner n crosses the line on beat 4n, and can pass the rope on beat 4n + 3.
import random
import ./careless { CarelessMarshal }
import ./helpers { play_out, play_to_beat, posted_order, procession }

test "the first runner is given card 1 without being asked" {
  var race = procession(2)
  play_out(edit race)
  expect race.lanes[0].sheet == [Line { bib: 1, card: 1 }, Line { bib: 2 }]
  expect posted_order(race) == [1, 2] and race.mishaps.is_empty()
}

test "a swing holds the funnel, and its card goes to the first runner through" {
  var race = procession(4)
  play_to_beat(edit race, 11)
  race.obey(:swing(1))
  play_to_beat(edit race, 15)
  expect race.lanes[1].queue.is_empty() and race.needs_card()
  race.obey(:hand_card)
  race.obey(:hand_card)
  play_out(edit race)
  expect race.lanes[1].sheet == [Line { bib: 3, card: 2 }, Line { bib: 4 }]
  expect posted_order(race) == [1, 2, 3, 4] and race.cards_left() == 10
}

test "a late card is passed up to the first who went in, and nobody is lost" {
  var race = procession(4)
  play_to_beat(edit race, 11)
  race.obey(:swing(1))
  play_to_beat(edit race, 16)
  race.obey(:hand_card)
  play_out(edit race)
  expect race.lanes[1].sheet == [Line { bib: 3, card: 2 }, Line { bib: 4 }]
  expect posted_order(race) == [1, 2, 3, 4] and race.mishaps.is_empty()
}

// Runner 2 goes into lane 2 on beat 12 with no card, and 3 and 4 follow on beats 15 and 19. They're
// written down on beats 28, 34 and 40.
fn card_on_beat(beat: Int) -> Chutes {
  var race = procession(4)
  play_to_beat(edit race, 7)
  race.obey(:swing(1))
  play_to_beat(edit race, beat)
  race.obey(:hand_card)
  play_out(edit race)
  race
}

test "a late card stops at the first runner who hasn't been written down" {
  (beat, holder) = each((27, 2), (28, 3), (33, 3), (34, 4))
  race = card_on_beat(beat)
  expect race.lanes[1].sheet.filter(line => line.card is not none)
    == [Line { bib: holder, card: 2 }]
  expect posted_order(race) == [1] + [2, 3, 4].filter(bib => bib >= holder)
  expect race.mishaps == List.filled_by(holder - 2, row => Mishap.uncarded(lane: 1, row))
}

test "a late card waits for the next runner if all since the swing have been written down" {
  var runners = copy procession(3).field.runners
  runners[2].time = 20_000
  var race = Chutes(:district, Field(runners))
  play_to_beat(edit race, 7)
  race.obey(:swing(1))
  play_to_beat(edit race, 28)
  race.obey(:hand_card)
  expect race.has_card_in_hand
  play_out(edit race)
  expect race.lanes[1].sheet == [Line { bib: 2 }, Line { bib: 3, card: 2 }]
}

test "a late card costs the last card, and with none left nothing happens" {
  var race = procession(16)
  for turn in 1..=12 {
    play_to_beat(edit race, 2 + 5 * turn)
    race.obey(:swing(turn % 2))
    play_to_beat(edit race, 7 + 5 * turn)
    before = copy race
    race.obey(:hand_card)
    expect race.cards_left() == max(11 - turn, 0) and not race.has_card_in_hand
    expect (race == before) == (turn == 12) and race.mishaps.is_empty() == (turn < 12)
  }
}

test "no card is spent unless the rope has really moved" {
  var race = procession(3)
  play_to_beat(edit race, 7)
  for command in [Command.hand_card, :swing(1), :hand_card, :swing(0)] { race.obey(command) }
  play_out(edit race)
  expect race.cards_given == 1 and posted_order(race) == [1, 2, 3]
}

test "a return to the latest card's lane takes no card, even after a missed one, and loses nobody" {
  var race = procession(4)
  play_to_beat(edit race, 7)
  race.obey(:swing(1))
  play_to_beat(edit race, 12)
  race.obey(:swing(0))
  race.obey(:hand_card)
  play_out(edit race)
  expect race.lanes[1].sheet == [Line { bib: 2 }] and race.cards_given == 1
  expect posted_order(race) == [1, 3, 4]
}

test "the cards run out" {
  var race = procession(14)
  for runner in 1..14 {
    play_to_beat(edit race, 2 + 5 * runner)
    race.obey(:swing(runner % 2))
    race.obey(:hand_card)
  }

  play_out(edit race)
  expect race.cards_given == 12 and race.cards_left() == 0 and not race.mishaps.is_empty()
}

test "a lane with no volunteer fills, then the funnel, and then finishers walk off" {
  var race = procession(21)
  race.obey(:swing(3))
  play_to_beat(edit race, 4 * 16)
  expect race.lanes[3].queue.size == 8 and not race.is_line_blocked()
  play_to_beat(edit race, 4 * 17)
  expect race.is_line_blocked() and race.beats_blocked == 1
  play_out(edit race)
  expect race.mishaps == [:walked_off(20), :walked_off(21)]
  expect race.beat == 4 * 21 + 160 and race.post().unresolved.size == 21
}

test "a volunteer writes nothing while walking, and can't share a desk" {
  var race = procession(1)
  race.obey(:swing(3))
  play_to_beat(edit race, 20)
  race.obey(:send(0, 1))
  expect race.volunteer_at(0) == some(0)

  // Three lanes take six beats to cross, and the sixth beat at the desk finishes the number.
  race.obey(:send(0, 3))
  play_out(edit race)
  expect race.beat == 31 and posted_order(race) == [1]
}

test "the spare volunteer is the one with the shortest queue, outside the open lane" {
  var race = procession(4)
  expect race.spare_volunteer() == 1
  play_to_beat(edit race, 11)
  race.obey(:swing(1))
  expect race.spare_volunteer() == 0
  race.obey(:swing(2))
  expect race.spare_volunteer() == 1
}

type Index = Int where -1 <= it <= 4
type Pause = Int where 0 <= it <= 24

type Move =
  | swing(Index)
  | hand_card
  | send(Index, Index)
  | attend
  | call(is_reversed: Bool)
  | wait(Pause)

fn make(edit race: Chutes, move: Move) {
  match move {
    :swing(lane) => race.obey(:swing(lane))
    :hand_card => race.obey(:hand_card)
    :send(volunteer, lane) => race.obey(:send(volunteer, lane))
    :attend => if race.holdups.first()?.bib is some(bib) { race.obey(:attend(bib)) }
    :call(is_reversed) => if race.photo_to_call() is some(finish) {
      race.obey(:call_first(if is_reversed { finish.behind } else { finish.ahead }))
    }
    :wait(beats) => play_to_beat(edit race, race.beat + beats)
  }
}

// Everyone who has crossed the line, wherever they've got to.
fn roll_call(race: Chutes) -> List<Bib> {
  var bibs = race.funnel.map(waiting => waiting.bib)
  for lane in race.lanes {
    bibs += lane.queue.map(walker => walker.line.bib) + lane.sheet.map(line => line.bib)
  }

  for mishap in race.mishaps {
    if mishap is :walked_off(bib) { bibs.push(bib) }
  }

  bibs.sorted()
}

test "whatever the marshal does, nobody is lost or doubled" (event: Race, seed: u8, moves: [Move]) {
  var race = Chutes(event, field.draw(event, seed))
  for move in moves {
    make(edit race, move)
    play_to_beat(edit race, race.beat + 3)
    expect roll_call(race) == race.field.runners[..race.crossed].map(it => it.bib).sorted()
    expect race.cards_left() >= 0
    expect Set.of(race.crew.map(volunteer => volunteer.lane)).size == event.crew
  }

  play_out(edit race)
  expect roll_call(race) == List.filled_by(event.runners, i => i + 1)
}

test "with a card at every swing, those who are placed are in order" (moves: [Move]) {
  var race = procession(30)
  for move in moves {
    if race.cards_left() > 0 { make(edit race, move) }
    race.obey(:hand_card)
    play_to_beat(edit race, race.beat + 3)
  }

  play_out(edit race)
  expect posted_order(race) == posted_order(race).sorted()
  expect posted_order(race).size == race.sheets().sum(sheet => sheet.size)
}

// The true order, with each pair turned round that the rules say should be. `calls` has the runners
// whom the marshal called first.
fn order_owed(race: Chutes, calls: [Bib]) -> List<Bib> {
  var order = race.field.runners.map(runner => runner.bib)
  for place in 1..order.size {
    (first, second) = (race.field.runners[place - 1], race.field.runners[place])
    is_turned = match first.quirk {
      :close_to_next(is_muddled) =>
        calls.has(second.bib) or (is_muddled and not calls.has(first.bib))
      :friend_of_next => race.mishaps.has(:swapped(first.bib, second.bib))
      else => false
    }

    if is_turned { order.swap(place - 1, place) }
  }

  order.filter(bib => race.sheets().any(sheet => sheet.any(line => line.bib == bib)))
}

// Goes round the moves until the race is over, so that they meet its late troubles too. The rope is
// only swung with a card to follow. Returns the runners who were called first.
fn play_carded(edit race: Chutes, moves: [Move], is_careful: Bool) -> List<Bib> {
  var calls = List<Bib>()
  while not race.is_over() {
    move = if moves.is_empty() { Move.hand_card } else { moves[race.beat / 3 % moves.size] }
    if move is :call(is_reversed)
        and race.is_ready_for_call()
        and race.photo_to_call() is some(finish) {
      calls.push(if is_reversed { finish.behind } else { finish.ahead })
    }

    if move is not :wait(_) and (move is not :swing(_) or race.cards_left() > 0) {
      make(edit race, move)
    }

    race.obey(:hand_card)
    for _ in 0..3 {
      race.advance()
      if is_careful { see_to_pairs(edit race) }
    }
  }

  calls
}

// Parts all friends, and calls each photograph for whoever it shows on the line.
fn see_to_pairs(edit race: Chutes) {
  for holdup in race.holdups.filter(it => it.cause is :chat(_)) { race.obey(:attend(holdup.bib)) }
  if race.photo_to_call() is some(finish) {
    photo = race.photograph(finish)
    on_line = if photo.upper.short_of_line == 0 { photo.upper } else { photo.lower }
    race.obey(:call_first(on_line.runner.bib))
  }
}

test "with a card at every swing, only an unmended pair is out of order, in any field" (
  event: Race,
  seed: u32,
  moves: [Move],
) {
  var race = Chutes(event, field.draw(event, seed))
  calls = play_carded(edit race, moves, is_careful: false)
  expect posted_order(race) == order_owed(race, calls)
  expect roll_call(race) == List.filled_by(event.runners, i => i + 1)
}

test "with every pair seen to as well, all who are written down are in their true order" (
  event: Race,
  seed: u32,
  moves: [Move],
) {
  var race = Chutes(event, field.draw(event, seed))
  _ = play_carded(edit race, moves, is_careful: true)
  places = posted_order(race).map(bib => race.field.place_of(bib))
  expect places == places.sorted() and places.size == race.sheets().sum(sheet => sheet.size)
}

// Generated moves may leave most of a field to walk off, so these are known to meet its troubles.
test "a marshal who goes round the lanes meets stalls, swaps and wrong calls, and loses no order" {
  var race = Chutes(:county, field.draw(:county, each(1..=10))), moves = List<Move>()
  for lane in 0..3 {
    moves += [:swing(lane), :call(true), :wait(0), :wait(0), :wait(0), :wait(0)]
  }

  calls = play_carded(edit race, moves, is_careful: false)
  expect posted_order(race) == order_owed(race, calls)
  expect not calls.is_empty() and race.mishaps.any(mishap => mishap is :swapped(_, _))
  expect posted_order(race).any(bib => race.field.wearer(bib).quirk == :tired)
}

// One spot in a lane, with how many swings there had been when it was taken.
data Spot { swings: Int, card: Int? = none, is_covered: Bool }

// The plain model of the cards. It's told who goes in and who's written down, and no more.
data CardModel {
  lanes: List<List<Spot>>,
  cards: Int,
  open: Int = 0,
  swings: Int = 0,
  given: Int = 0,
  is_ready: Bool = true,
}

fn CardModel.has_latest(self) -> Bool { @lanes[@open].any(spot => spot.card == some(@given)) }

fn CardModel.swing(edit self, lane: Int) {
  if lane == @open { return }
  @open = lane
  @swings += 1
  if @has_latest() { @is_ready = false }
}

fn CardModel.hand_card(edit self, written: Int) {
  if @is_ready or @has_latest() or @given == @cards { return }
  for row in written..@lanes[@open].size {
    if @lanes[@open][row].swings != @swings { continue }
    if not @has_latest() {
      @given += 1
      @lanes[@open][row].card = @given
    }

    @lanes[@open][row].is_covered = true
  }

  @is_ready = not @has_latest()
}

fn CardModel.admit(edit self) {
  var spot = Spot { swings: @swings, is_covered: @is_ready or @has_latest() }
  if @is_ready {
    @given += 1
    spot.card = @given
    @is_ready = false
  }

  @lanes[@open].push(spot)
}

test "cards go where a plain model puts them, however late" (event: Race, seed: u32) {
  var race = Chutes(event, field.draw(event, seed)), rng = random.new(seed)
  var model = CardModel { lanes: List.filled(event.lanes, List<Spot>()), cards: event.cards }
  marshal = CarelessMarshal { swings: 0.06, swings_again: 0.06, cards: 0.07 }
  while not race.is_over() {
    for command in marshal.commands(edit rng, race) {
      if command is :swing(lane) { model.swing(lane) }
      if command == :hand_card { model.hand_card(race.lanes[model.open].sheet.size) }
      race.obey(command)
    }

    race.advance()
    if race.lanes[model.open].next_row() > model.lanes[model.open].size { model.admit() }

    expect (race.cards_given, race.has_card_in_hand) == (model.given, model.is_ready)
    for index, lane in race.lanes {
      lines = lane.sheet + lane.queue.map(walker => walker.line)
      expect lines.map(line => line.card) == model.lanes[index].map(spot => spot.card)
      for row, spot in model.lanes[index] {
        expect race.mishaps.has(:uncarded(index, row)) == not spot.is_covered
      }
    }
  }
}

// A checksum of the results of many careless races, in which a card comes on time or not at all.
fn results_with_no_late_card(event: Race) -> Int {
  marshal = CarelessMarshal { swings: 0.06, cards: 0.25, attends: 0.1 }
  var sum = 0
  for seed in 1..=40 {
    var race = Chutes(event, field.draw(event, seed)), rng = random.new(seed), row_at_swing = 0
    while not race.is_over() {
      for command in marshal.commands(edit rng, race) {
        if command is :swing(lane) and lane != race.open_lane {
          row_at_swing = race.lanes[lane].next_row()
        }

        is_late = command == :hand_card and race.lanes[race.open_lane].next_row() != row_at_swing
        if not is_late { race.obey(command) }
      }

      race.advance()
    }

    for number in posted_order(race) + [race.beat, race.beats_blocked, race.mishaps.size] {
      sum = (sum * 1009 + number) % 1_000_000_007
    }
  }

  sum
}

test "with no late card, the results are what they were before a card could be passed up" {
  set_time_limit(2m)
  expect Race.all.map(results_with_no_late_card)
    == [420_281_415, 403_780, 312_075_357, 876_196_248, 347_762_213]
}
