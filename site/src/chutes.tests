// In a procession, runner n crosses the line on beat 4n, and can pass the rope on beat 4n + 3.
import ./helpers { play_out, play_to_beat, posted_order, procession }

test "the first runner is given card 1 without being asked" {
  var race = procession(2)
  play_out(edit race)
  expect race.lanes[0].sheet == [Line { bib: 1, card: 1 }, Line { bib: 2 }]
  expect posted_order(race) == [1, 2] and race.mishaps.is_empty()
}

test "a swing holds the funnel, and its card goes to the first runner through" {
  var race = procession(4)
  play_to_beat(edit race, 11)
  race.obey(:swing(1))
  play_to_beat(edit race, 15)
  expect race.lanes[1].queue.is_empty() and race.needs_card()
  race.obey(:hand_card)
  race.obey(:hand_card)
  play_out(edit race)
  expect race.lanes[1].sheet == [Line { bib: 3, card: 2 }, Line { bib: 4 }]
  expect posted_order(race) == [1, 2, 3, 4] and race.cards_left() == 10
}

test "a late card loses those who went in before it" {
  var race = procession(4)
  play_to_beat(edit race, 11)
  race.obey(:swing(1))
  play_to_beat(edit race, 16)
  race.obey(:hand_card)
  play_out(edit race)
  expect posted_order(race) == [1, 2, 4] and race.mishaps == [:uncarded(3, 1)]
}

test "no card is spent unless the rope has really moved" {
  var race = procession(3)
  play_to_beat(edit race, 7)
  for command in [Command.hand_card, :swing(1), :hand_card, :swing(0)] { race.obey(command) }
  play_out(edit race)
  expect race.cards_given == 1 and posted_order(race) == [1, 2, 3]
}

test "the cards run out" {
  var race = procession(14)
  for runner in 1..14 {
    play_to_beat(edit race, 2 + 5 * runner)
    race.obey(:swing(runner % 2))
    race.obey(:hand_card)
  }

  play_out(edit race)
  expect race.cards_given == 12 and race.cards_left() == 0 and not race.mishaps.is_empty()
}

test "a lane with no volunteer fills, then the funnel, and then finishers walk off" {
  var race = procession(21)
  race.obey(:swing(3))
  play_to_beat(edit race, 4 * 16)
  expect race.lanes[3].queue.size == 8 and not race.is_line_blocked()
  play_to_beat(edit race, 4 * 17)
  expect race.is_line_blocked() and race.beats_blocked == 1
  play_out(edit race)
  expect race.mishaps == [:walked_off(20), :walked_off(21)]
  expect race.beat == 4 * 21 + 160 and race.post().unresolved.size == 21
}

test "a volunteer writes nothing while walking, and can't share a desk" {
  var race = procession(1)
  race.obey(:swing(3))
  play_to_beat(edit race, 20)
  race.obey(:send(0, 1))
  expect race.volunteer_at(0) == some(0)

  // Three lanes take six beats to cross, and the sixth beat at the desk finishes the number.
  race.obey(:send(0, 3))
  play_out(edit race)
  expect race.beat == 31 and posted_order(race) == [1]
}

test "the spare volunteer is the one with the shortest queue, outside the open lane" {
  var race = procession(4)
  expect race.spare_volunteer() == 1
  play_to_beat(edit race, 11)
  race.obey(:swing(1))
  expect race.spare_volunteer() == 0
  race.obey(:swing(2))
  expect race.spare_volunteer() == 1
}

type Index = Int where -1 <= it <= 4
type Pause = Int where 0 <= it <= 24

type Move =
  | swing(Index)
  | hand_card
  | send(Index, Index)
  | attend
  | call(is_reversed: Bool)
  | wait(Pause)

fn make(edit race: Chutes, move: Move) {
  match move {
    :swing(lane) => race.obey(:swing(lane))
    :hand_card => race.obey(:hand_card)
    :send(volunteer, lane) => race.obey(:send(volunteer, lane))
    :attend => if race.holdups.first()?.bib is some(bib) { race.obey(:attend(bib)) }
    :call(is_reversed) => if race.photo_to_call() is some(finish) {
      race.obey(:call_first(if is_reversed { finish.behind } else { finish.ahead }))
    }
    :wait(beats) => play_to_beat(edit race, race.beat + beats)
  }
}

// Everyone who has crossed the line, wherever they've got to.
fn roll_call(race: Chutes) -> List<Bib> {
  var bibs = race.funnel.map(waiting => waiting.bib)
  for lane in race.lanes {
    bibs += lane.queue.map(walker => walker.line.bib) + lane.sheet.map(line => line.bib)
  }

  for mishap in race.mishaps {
    if mishap is :walked_off(bib) { bibs.push(bib) }
  }

  bibs.sorted()
}

test "whatever the marshal does, nobody is lost or doubled" (event: Race, seed: u8, moves: [Move]) {
  var race = Chutes(event, field.draw(event, seed))
  for move in moves {
    make(edit race, move)
    play_to_beat(edit race, race.beat + 3)
    expect roll_call(race) == race.field.runners[..race.crossed].map(it => it.bib).sorted()
    expect race.cards_left() >= 0
    expect Set.of(race.crew.map(volunteer => volunteer.lane)).size == event.crew
  }

  play_out(edit race)
  expect roll_call(race) == List.filled_by(event.runners, i => i + 1)
}

test "with a card at every swing, those who are placed are in order" (moves: [Move]) {
  var race = procession(30)
  for move in moves {
    if race.cards_left() > 0 { make(edit race, move) }
    race.obey(:hand_card)
    play_to_beat(edit race, race.beat + 3)
  }

  play_out(edit race)
  expect posted_order(race) == posted_order(race).sorted()
  expect posted_order(race).size == race.sheets().sum(sheet => sheet.size)
}
