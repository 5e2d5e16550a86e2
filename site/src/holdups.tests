import ./chutes { Chutes }
import ./helpers { play_out, play_to_beat, posted_order, procession }

// Runner 1 passes the rope on beat 7, and reaches spot 3 on beat 14.
fn stalled() -> Chutes {
  var chutes = procession(3, quirks: [(1, :tired)])
  play_to_beat(edit chutes, 14)
  chutes
}

test "a tired runner blocks the lane for eleven seconds, and nobody gets past" {
  var chutes = stalled()
  expect chutes.holdups == [Holdup { bib: 1, cause: :tiredness, lane: 0, spot: 3, until: 58 }]
  play_to_beat(edit chutes, 57)
  expect chutes.lanes[0].queue.map(walker => walker.spot) == [3, 4, 5]
  expect chutes.lanes[0].room() == 2
  play_out(edit chutes)
  expect posted_order(chutes) == [1, 2, 3]
}

test "the lane's own volunteer helps them up, and is away from the desk meanwhile" {
  var chutes = stalled()
  chutes.obey(:attend(1))
  chutes.obey(:attend(1))
  expect chutes.crew.map(volunteer => volunteer.ready_at) == [14 + 8, 0]
  play_to_beat(edit chutes, 14 + 4)
  expect chutes.holdups.is_empty()
}

test "a volunteer who's sent elsewhere finishes helping first" {
  var chutes = stalled()
  chutes.obey(:attend(1))
  chutes.obey(:send(0, 2))
  expect chutes.crew[0].ready_at == 14 + 4 + 5
}

// Runner 1 is still at the desk when runner 2 closes up behind, on beat 20.
fn chatting() -> Chutes {
  var chutes = procession(3, quirks: [(1, :friend_of_next)])
  play_to_beat(edit chutes, 20)
  chutes
}

test "friends who are left alone swap places, once, and the card stays at the front" {
  var chutes = chatting()
  expect chutes.holdups.map(holdup => holdup.cause) == [:chat(2)]
  play_out(edit chutes)
  expect posted_order(chutes) == [2, 1, 3] and chutes.mishaps == [:swapped(1, 2)]
}

test "friends who are told off in time keep their order" {
  var chutes = chatting()
  play_to_beat(edit chutes, 20 + 17)
  chutes.obey(:attend(1))
  play_out(edit chutes)
  expect posted_order(chutes) == [1, 2, 3] and chutes.mishaps.is_empty()
}

test "it's no use telling them off afterward" {
  var chutes = chatting()
  play_to_beat(edit chutes, 20 + 18)
  chutes.obey(:attend(1))
  play_out(edit chutes)
  expect posted_order(chutes) == [2, 1, 3]
}

test "friends whom the rope has parted can't swap" {
  var chutes = procession(3, quirks: [(1, :friend_of_next)])
  play_to_beat(edit chutes, 7)
  chutes.obey(:swing(1))
  chutes.obey(:hand_card)
  play_out(edit chutes)
  expect posted_order(chutes) == [1, 2, 3]
}

test "a volunteer helps one runner at a time, and with none free a runner has to wait" {
  var chutes = procession(3, quirks: [(1, :tired), (2, :tired), (3, :tired)])
  for (beat, lane) in [(7, 1), (12, 2)] {
    play_to_beat(edit chutes, beat)
    chutes.obey(:swing(lane))
  }

  play_to_beat(edit chutes, 24)
  for bib in [2, 3, 1] { chutes.obey(:attend(bib)) }
  expect chutes.crew.map(volunteer => volunteer.errand?.lane) == [some(2), some(1)]
  expect chutes.holdups.map(it => (it.bib, it.is_attended)) == [(1, false), (2, true), (3, true)]
}
