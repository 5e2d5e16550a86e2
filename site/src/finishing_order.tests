// Under any moves at all, nobody is lost, and a card at every swing recovers the order.
import ./chutes { Chutes }
import ./field
import ./helpers { play_out, play_to_beat, posted_order, procession }
import ./races { Race }
import ./records { Bib }

type Index = Int where -1 <= it <= 4
type Pause = Int where 0 <= it <= 24

type Move =
  | swing(Index)
  | hand_card
  | send(Index, Index)
  | attend
  | call(is_reversed: Bool)
  | wait(Pause)

fn make(edit chutes: Chutes, move: Move) {
  match move {
    :swing(lane) => chutes.obey(:swing(lane))
    :hand_card => chutes.obey(:hand_card)
    :send(volunteer, lane) => chutes.obey(:send(volunteer, lane))
    :attend => if chutes.holdups.first()?.bib is some(bib) { chutes.obey(:attend(bib)) }
    :call(is_reversed) => if chutes.photo_to_call() is some(finish) {
      chutes.obey(:call_first(if is_reversed { finish.behind } else { finish.ahead }))
    }
    :wait(beats) => play_to_beat(edit chutes, chutes.beat + beats)
  }
}

// Everyone who has crossed the line, wherever they've got to.
fn roll_call(chutes: Chutes) -> List<Bib> {
  var bibs = chutes.funnel.map(waiting => waiting.bib)
  for lane in chutes.lanes {
    bibs += lane.queue.map(walker => walker.line.bib) + lane.sheet.map(line => line.bib)
  }

  for mishap in chutes.mishaps {
    if mishap is :walked_off(bib) { bibs.push(bib) }
  }

  bibs.sorted()
}

test "whatever the marshal does, nobody is lost or doubled" (race: Race, seed: u8, moves: [Move]) {
  var chutes = Chutes(race, field.draw(race, seed))
  for move in moves {
    make(edit chutes, move)
    play_to_beat(edit chutes, chutes.beat + 3)
    expect roll_call(chutes) == chutes.field.runners[..chutes.crossed].map(it => it.bib).sorted()
    expect chutes.cards_left() >= 0
    expect Set.of(chutes.crew.map(volunteer => volunteer.lane)).size == race.crew
  }

  play_out(edit chutes)
  expect roll_call(chutes) == List.filled_by(race.runners, i => i + 1)
}

test "with a card at every swing, those who are placed are in order" (moves: [Move]) {
  var chutes = procession(30)
  for move in moves {
    if not chutes.is_out_of_cards() { make(edit chutes, move) }
    chutes.obey(:hand_card)
    play_to_beat(edit chutes, chutes.beat + 3)
  }

  play_out(edit chutes)
  expect posted_order(chutes) == posted_order(chutes).sorted()
  expect posted_order(chutes).size == chutes.sheets().sum(sheet => sheet.size)
}

// The true order, with each pair turned round that the rules say should be. `calls` has the runners
// whom the marshal called first.
fn order_owed(chutes: Chutes, calls: [Bib]) -> List<Bib> {
  var order = chutes.field.runners.map(runner => runner.bib)
  for place in 1..order.size {
    (first, second) = (chutes.field.runners[place - 1], chutes.field.runners[place])
    is_turned = match first.quirk {
      :close_to_next(is_muddled) =>
        calls.has(second.bib) or (is_muddled and not calls.has(first.bib))
      :friend_of_next => chutes.mishaps.has(:swapped(first.bib, second.bib))
      else => false
    }

    if is_turned { order.swap(place - 1, place) }
  }

  order.filter(bib => chutes.sheets().any(sheet => sheet.any(line => line.bib == bib)))
}

// Goes round the moves until the race is over, so that they meet its late troubles too. The rope is
// only swung with a card to follow. Returns the runners who were called first.
fn play_carded(edit chutes: Chutes, moves: [Move], is_careful: Bool) -> List<Bib> {
  var calls = List<Bib>()
  while not chutes.is_over() {
    move = if moves.is_empty() { Move.hand_card } else { moves[chutes.beat / 3 % moves.size] }
    if move is :call(is_reversed)
        and chutes.is_ready_for_call()
        and chutes.photo_to_call() is some(finish) {
      calls.push(if is_reversed { finish.behind } else { finish.ahead })
    }

    if move is not :wait(_) and (move is not :swing(_) or not chutes.is_out_of_cards()) {
      make(edit chutes, move)
    }

    chutes.obey(:hand_card)
    for _ in 0..3 {
      chutes.advance()
      if is_careful { see_to_pairs(edit chutes) }
    }
  }

  calls
}

// Parts all friends, and calls each photograph for whoever it shows on the line.
fn see_to_pairs(edit chutes: Chutes) {
  for holdup in chutes.holdups.filter(it => it.cause is :chat(_)) {
    chutes.obey(:attend(holdup.bib))
  }

  if chutes.photo_to_call() is some(finish) {
    photo = chutes.photograph(finish)
    on_line = if photo.upper.short_of_line == 0 { photo.upper } else { photo.lower }
    chutes.obey(:call_first(on_line.runner.bib))
  }
}

test "with a card at every swing, only an unmended pair is out of order, in any field" (
  race: Race,
  seed: u32,
  moves: [Move],
) {
  var chutes = Chutes(race, field.draw(race, seed))
  calls = play_carded(edit chutes, moves, is_careful: false)
  expect posted_order(chutes) == order_owed(chutes, calls)
  expect roll_call(chutes) == List.filled_by(race.runners, i => i + 1)
}

test "with every pair seen to as well, all who are written down are in their true order" (
  race: Race,
  seed: u32,
  moves: [Move],
) {
  var chutes = Chutes(race, field.draw(race, seed))
  _ = play_carded(edit chutes, moves, is_careful: true)
  places = posted_order(chutes).map(bib => chutes.field.place_of(bib))
  expect places == places.sorted() and places.size == chutes.sheets().sum(sheet => sheet.size)
}

// Generated moves may leave most of a field to walk off, so these are known to meet its troubles.
test "a marshal who goes round the lanes meets stalls, swaps and wrong calls, and loses no order" {
  var chutes = Chutes(:county, field.draw(:county, each(1..=10))), moves = List<Move>()
  for lane in 0..3 {
    moves += [:swing(lane), :call(true), :wait(0), :wait(0), :wait(0), :wait(0)]
  }

  calls = play_carded(edit chutes, moves, is_careful: false)
  expect posted_order(chutes) == order_owed(chutes, calls)
  expect not calls.is_empty() and chutes.mishaps.any(mishap => mishap is :swapped(_, _))
  expect posted_order(chutes).any(bib => chutes.field.wearer(bib).quirk == :tired)
}
