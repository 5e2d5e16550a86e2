// The rope, the cards that come on time, the funnel and the volunteers.
//
// In a procession, runner n crosses the line on beat 4n, and can pass the rope on beat 4n + 3.
import ./helpers { play_out, play_to_beat, posted_order, procession }

test "the first runner is given card 1 without being asked" {
  var race = procession(2)
  play_out(edit race)
  expect race.lanes[0].sheet == [Line { bib: 1, card: 1 }, Line { bib: 2 }]
  expect posted_order(race) == [1, 2] and race.mishaps.is_empty()
}

test "a swing holds the funnel, and its card goes to the first runner through" {
  var race = procession(4)
  play_to_beat(edit race, 11)
  race.obey(:swing(1))
  play_to_beat(edit race, 15)
  expect race.lanes[1].queue.is_empty() and race.needs_card()
  race.obey(:hand_card)
  race.obey(:hand_card)
  play_out(edit race)
  expect race.lanes[1].sheet == [Line { bib: 3, card: 2 }, Line { bib: 4 }]
  expect posted_order(race) == [1, 2, 3, 4] and race.cards_left() == 10
}

test "no card is spent unless the rope has really moved" {
  var race = procession(3)
  play_to_beat(edit race, 7)
  for command in [Command.hand_card, :swing(1), :hand_card, :swing(0)] { race.obey(command) }
  play_out(edit race)
  expect race.cards_given == 1 and posted_order(race) == [1, 2, 3]
}

test "a return to the latest card's lane takes no card, even after a missed one, and loses nobody" {
  var race = procession(4)
  play_to_beat(edit race, 7)
  race.obey(:swing(1))
  play_to_beat(edit race, 12)
  race.obey(:swing(0))
  race.obey(:hand_card)
  play_out(edit race)
  expect race.lanes[1].sheet == [Line { bib: 2 }] and race.cards_given == 1
  expect posted_order(race) == [1, 3, 4]
}

test "the cards run out" {
  var race = procession(14)
  for runner in 1..14 {
    play_to_beat(edit race, 2 + 5 * runner)
    race.obey(:swing(runner % 2))
    race.obey(:hand_card)
  }

  play_out(edit race)
  expect race.cards_given == 12 and race.cards_left() == 0 and not race.mishaps.is_empty()
}

test "a lane with no volunteer fills, then the funnel, and then finishers walk off" {
  var race = procession(21)
  race.obey(:swing(3))
  play_to_beat(edit race, 4 * 16)
  expect race.lanes[3].queue.size == 8 and not race.is_line_blocked()
  play_to_beat(edit race, 4 * 17)
  expect race.is_line_blocked() and race.beats_blocked == 1
  play_out(edit race)
  expect race.mishaps == [:walked_off(20), :walked_off(21)]
  expect race.beat == 4 * 21 + 160 and race.post().unresolved.size == 21
}

test "a volunteer writes nothing while walking, and can't share a desk" {
  var race = procession(1)
  race.obey(:swing(3))
  play_to_beat(edit race, 20)
  race.obey(:send(0, 1))
  expect race.volunteer_at(0) == some(0)

  // Three lanes take six beats to cross, and the sixth beat at the desk finishes the number.
  race.obey(:send(0, 3))
  play_out(edit race)
  expect race.beat == 31 and posted_order(race) == [1]
}

test "the spare volunteer is the one with the shortest queue, outside the open lane" {
  var race = procession(4)
  expect race.spare_volunteer() == 1
  play_to_beat(edit race, 11)
  race.obey(:swing(1))
  expect race.spare_volunteer() == 0
  race.obey(:swing(2))
  expect race.spare_volunteer() == 1
}
