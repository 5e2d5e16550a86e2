// The rope, the cards that come on time, the funnel and the volunteers.
//
// In a procession, runner n crosses the line on beat 4n, and can pass the rope on beat 4n + 3.
import ./helpers { play_out, play_to_beat, posted_order, procession }

test "the first runner is given card 1 without being asked" {
  var chutes = procession(2)
  play_out(edit chutes)
  expect chutes.lanes[0].sheet == [Line { bib: 1, card: 1 }, Line { bib: 2 }]
  expect posted_order(chutes) == [1, 2] and chutes.mishaps.is_empty()
}

test "a swing holds the funnel, and its card goes to the first runner through" {
  var chutes = procession(4)
  play_to_beat(edit chutes, 11)
  chutes.obey(:swing(1))
  play_to_beat(edit chutes, 15)
  expect chutes.lanes[1].queue.is_empty() and chutes.needs_card()
  chutes.obey(:hand_card)
  chutes.obey(:hand_card)
  play_out(edit chutes)
  expect chutes.lanes[1].sheet == [Line { bib: 3, card: 2 }, Line { bib: 4 }]
  expect posted_order(chutes) == [1, 2, 3, 4] and chutes.cards_left() == 10
}

test "no card is spent unless the rope has really moved" {
  var chutes = procession(3)
  play_to_beat(edit chutes, 7)
  for command in [Command.hand_card, :swing(1), :hand_card, :swing(0)] { chutes.obey(command) }
  play_out(edit chutes)
  expect chutes.cards_given == 1 and posted_order(chutes) == [1, 2, 3]
}

test "a return to the latest card's lane takes no card, even after a missed one, and loses nobody" {
  var chutes = procession(4)
  play_to_beat(edit chutes, 7)
  chutes.obey(:swing(1))
  play_to_beat(edit chutes, 12)
  chutes.obey(:swing(0))
  chutes.obey(:hand_card)
  play_out(edit chutes)
  expect chutes.lanes[1].sheet == [Line { bib: 2 }] and chutes.cards_given == 1
  expect posted_order(chutes) == [1, 3, 4]
}

test "the cards run out" {
  var chutes = procession(14)
  for runner in 1..14 {
    play_to_beat(edit chutes, 2 + 5 * runner)
    chutes.obey(:swing(runner % 2))
    chutes.obey(:hand_card)
  }

  play_out(edit chutes)
  expect chutes.cards_given == 12 and chutes.cards_left() == 0 and not chutes.mishaps.is_empty()
}

test "a lane with no volunteer fills, then the funnel, and then finishers walk off" {
  var chutes = procession(21)
  chutes.obey(:swing(3))
  play_to_beat(edit chutes, 4 * 16)
  expect chutes.lanes[3].queue.size == 8 and not chutes.is_line_blocked()
  play_to_beat(edit chutes, 4 * 17)
  expect chutes.is_line_blocked() and chutes.beats_blocked == 1
  play_out(edit chutes)
  expect chutes.mishaps == [:walked_off(20), :walked_off(21)]
  expect chutes.beat == 4 * 21 + 160 and chutes.post().unresolved.size == 21
}

test "a volunteer writes nothing while walking, and can't share a desk" {
  var chutes = procession(1)
  chutes.obey(:swing(3))
  play_to_beat(edit chutes, 20)
  chutes.obey(:send(0, 1))
  expect chutes.volunteer_at(0) == some(0)

  // Three lanes take six beats to cross, and the sixth beat at the desk finishes the number.
  chutes.obey(:send(0, 3))
  play_out(edit chutes)
  expect chutes.beat == 31 and posted_order(chutes) == [1]
}

test "the spare volunteer is the one with the shortest queue, outside the open lane" {
  var chutes = procession(4)
  expect chutes.spare_volunteer() == 1
  play_to_beat(edit chutes, 11)
  chutes.obey(:swing(1))
  expect chutes.spare_volunteer() == 0
  chutes.obey(:swing(2))
  expect chutes.spare_volunteer() == 1
}
