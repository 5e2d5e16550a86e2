import ./chutes { Chutes }
import ./helpers { play_out, play_to_beat, posted_order, procession }

// Runner 1 passes the rope on beat 7, and reaches spot 3 on beat 14.
fn stalled() -> Chutes {
  var race = procession(3, quirks: [(1, :tired)])
  play_to_beat(edit race, 14)
  race
}

test "a tired runner blocks the lane for eleven seconds, and nobody gets past" {
  var race = stalled()
  expect race.holdups == [Holdup { bib: 1, cause: :tiredness, lane: 0, spot: 3, until: 58 }]
  play_to_beat(edit race, 57)
  expect race.lanes[0].queue.map(walker => walker.spot) == [3, 4, 5]
  expect race.lanes[0].room() == 2
  play_out(edit race)
  expect posted_order(race) == [1, 2, 3]
}

test "the lane's own volunteer helps them up, and is away from the desk meanwhile" {
  var race = stalled()
  race.obey(:attend(1))
  race.obey(:attend(1))
  expect race.crew.map(volunteer => volunteer.ready_at) == [14 + 8, 0]
  play_to_beat(edit race, 14 + 4)
  expect race.holdups.is_empty()
}

test "a volunteer who's sent elsewhere finishes helping first" {
  var race = stalled()
  race.obey(:attend(1))
  race.obey(:send(0, 2))
  expect race.crew[0].ready_at == 14 + 4 + 5
}

// Runner 1 is still at the desk when runner 2 closes up behind, on beat 20.
fn chatting() -> Chutes {
  var race = procession(3, quirks: [(1, :friend_of_next)])
  play_to_beat(edit race, 20)
  race
}

test "friends who are left alone swap places, once, and the card stays at the front" {
  var race = chatting()
  expect race.holdups.map(holdup => holdup.cause) == [:chat(2)]
  play_out(edit race)
  expect posted_order(race) == [2, 1, 3] and race.mishaps == [:swapped(1, 2)]
}

test "friends who are told off in time keep their order" {
  var race = chatting()
  play_to_beat(edit race, 20 + 17)
  race.obey(:attend(1))
  play_out(edit race)
  expect posted_order(race) == [1, 2, 3] and race.mishaps.is_empty()
}

test "it's no use telling them off afterward" {
  var race = chatting()
  play_to_beat(edit race, 20 + 18)
  race.obey(:attend(1))
  play_out(edit race)
  expect posted_order(race) == [2, 1, 3]
}

test "friends whom the rope has parted can't swap" {
  var race = procession(3, quirks: [(1, :friend_of_next)])
  play_to_beat(edit race, 7)
  race.obey(:swing(1))
  race.obey(:hand_card)
  play_out(edit race)
  expect posted_order(race) == [1, 2, 3]
}

test "a volunteer helps one runner at a time, and with none free a runner has to wait" {
  var race = procession(3, quirks: [(1, :tired), (2, :tired), (3, :tired)])
  for (beat, lane) in [(7, 1), (12, 2)] {
    play_to_beat(edit race, beat)
    race.obey(:swing(lane))
  }

  play_to_beat(edit race, 24)
  for bib in [2, 3, 1] { race.obey(:attend(bib)) }
  expect race.crew.map(volunteer => volunteer.errand?.lane) == [some(2), some(1)]
  expect race.holdups.map(it => (it.bib, it.is_attended)) == [(1, false), (2, true), (3, true)]
}
