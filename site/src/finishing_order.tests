// Under any moves at all, nobody is lost, and a card at every swing recovers the order.
import ./chutes { Chutes }
import ./field
import ./helpers { play_out, play_to_beat, posted_order, procession }
import ./races { Race }
import ./records { Bib }

type Index = Int where -1 <= it <= 4
type Pause = Int where 0 <= it <= 24

type Move =
  | swing(Index)
  | hand_card
  | send(Index, Index)
  | attend
  | call(is_reversed: Bool)
  | wait(Pause)

fn make(edit race: Chutes, move: Move) {
  match move {
    :swing(lane) => race.obey(:swing(lane))
    :hand_card => race.obey(:hand_card)
    :send(volunteer, lane) => race.obey(:send(volunteer, lane))
    :attend => if race.holdups.first()?.bib is some(bib) { race.obey(:attend(bib)) }
    :call(is_reversed) => if race.photo_to_call() is some(finish) {
      race.obey(:call_first(if is_reversed { finish.behind } else { finish.ahead }))
    }
    :wait(beats) => play_to_beat(edit race, race.beat + beats)
  }
}

// Everyone who has crossed the line, wherever they've got to.
fn roll_call(race: Chutes) -> List<Bib> {
  var bibs = race.funnel.map(waiting => waiting.bib)
  for lane in race.lanes {
    bibs += lane.queue.map(walker => walker.line.bib) + lane.sheet.map(line => line.bib)
  }

  for mishap in race.mishaps {
    if mishap is :walked_off(bib) { bibs.push(bib) }
  }

  bibs.sorted()
}

test "whatever the marshal does, nobody is lost or doubled" (event: Race, seed: u8, moves: [Move]) {
  var race = Chutes(event, field.draw(event, seed))
  for move in moves {
    make(edit race, move)
    play_to_beat(edit race, race.beat + 3)
    expect roll_call(race) == race.field.runners[..race.crossed].map(it => it.bib).sorted()
    expect race.cards_left() >= 0
    expect Set.of(race.crew.map(volunteer => volunteer.lane)).size == event.crew
  }

  play_out(edit race)
  expect roll_call(race) == List.filled_by(event.runners, i => i + 1)
}

test "with a card at every swing, those who are placed are in order" (moves: [Move]) {
  var race = procession(30)
  for move in moves {
    if not race.is_out_of_cards() { make(edit race, move) }
    race.obey(:hand_card)
    play_to_beat(edit race, race.beat + 3)
  }

  play_out(edit race)
  expect posted_order(race) == posted_order(race).sorted()
  expect posted_order(race).size == race.sheets().sum(sheet => sheet.size)
}

// The true order, with each pair turned round that the rules say should be. `calls` has the runners
// whom the marshal called first.
fn order_owed(race: Chutes, calls: [Bib]) -> List<Bib> {
  var order = race.field.runners.map(runner => runner.bib)
  for place in 1..order.size {
    (first, second) = (race.field.runners[place - 1], race.field.runners[place])
    is_turned = match first.quirk {
      :close_to_next(is_muddled) =>
        calls.has(second.bib) or (is_muddled and not calls.has(first.bib))
      :friend_of_next => race.mishaps.has(:swapped(first.bib, second.bib))
      else => false
    }

    if is_turned { order.swap(place - 1, place) }
  }

  order.filter(bib => race.sheets().any(sheet => sheet.any(line => line.bib == bib)))
}

// Goes round the moves until the race is over, so that they meet its late troubles too. The rope is
// only swung with a card to follow. Returns the runners who were called first.
fn play_carded(edit race: Chutes, moves: [Move], is_careful: Bool) -> List<Bib> {
  var calls = List<Bib>()
  while not race.is_over() {
    move = if moves.is_empty() { Move.hand_card } else { moves[race.beat / 3 % moves.size] }
    if move is :call(is_reversed)
        and race.is_ready_for_call()
        and race.photo_to_call() is some(finish) {
      calls.push(if is_reversed { finish.behind } else { finish.ahead })
    }

    if move is not :wait(_) and (move is not :swing(_) or not race.is_out_of_cards()) {
      make(edit race, move)
    }

    race.obey(:hand_card)
    for _ in 0..3 {
      race.advance()
      if is_careful { see_to_pairs(edit race) }
    }
  }

  calls
}

// Parts all friends, and calls each photograph for whoever it shows on the line.
fn see_to_pairs(edit race: Chutes) {
  for holdup in race.holdups.filter(it => it.cause is :chat(_)) { race.obey(:attend(holdup.bib)) }
  if race.photo_to_call() is some(finish) {
    photo = race.photograph(finish)
    on_line = if photo.upper.short_of_line == 0 { photo.upper } else { photo.lower }
    race.obey(:call_first(on_line.runner.bib))
  }
}

test "with a card at every swing, only an unmended pair is out of order, in any field" (
  event: Race,
  seed: u32,
  moves: [Move],
) {
  var race = Chutes(event, field.draw(event, seed))
  calls = play_carded(edit race, moves, is_careful: false)
  expect posted_order(race) == order_owed(race, calls)
  expect roll_call(race) == List.filled_by(event.runners, i => i + 1)
}

test "with every pair seen to as well, all who are written down are in their true order" (
  event: Race,
  seed: u32,
  moves: [Move],
) {
  var race = Chutes(event, field.draw(event, seed))
  _ = play_carded(edit race, moves, is_careful: true)
  places = posted_order(race).map(bib => race.field.place_of(bib))
  expect places == places.sorted() and places.size == race.sheets().sum(sheet => sheet.size)
}

// Generated moves may leave most of a field to walk off, so these are known to meet its troubles.
test "a marshal who goes round the lanes meets stalls, swaps and wrong calls, and loses no order" {
  var race = Chutes(:county, field.draw(:county, each(1..=10))), moves = List<Move>()
  for lane in 0..3 {
    moves += [:swing(lane), :call(true), :wait(0), :wait(0), :wait(0), :wait(0)]
  }

  calls = play_carded(edit race, moves, is_careful: false)
  expect posted_order(race) == order_owed(race, calls)
  expect not calls.is_empty() and race.mishaps.any(mishap => mishap is :swapped(_, _))
  expect posted_order(race).any(bib => race.field.wearer(bib).quirk == :tired)
}
