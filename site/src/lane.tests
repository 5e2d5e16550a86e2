fn spots(lane: Lane) -> List<Int> { lane.queue.map(walker => walker.spot) }

fn lane_of(count: Int) -> Lane {
  var lane = Lane()
  for bib in 1..=count {
    lane.admit(Line { bib })
    lane.shuffle()
  }

  lane
}

test "runners close up behind the desk, and eight fill the lane" {
  var lane = lane_of(3)
  expect spots(lane) == [7, 8, 9] and lane.room() == 5
  for _ in 0..20 { lane.shuffle() }
  expect spots(lane) == [0, 1, 2]
  expect lane_of(7).can_admit() and not lane_of(8).can_admit()
}

test "a number takes six beats to write, once its runner is at the desk" {
  var lane = lane_of(2)
  for _ in 0..8 {
    lane.write()
    lane.shuffle()
  }

  for _ in 0..5 { lane.write() }
  expect lane.sheet.is_empty()
  lane.write()
  expect lane.sheet == [Line { bib: 1 }] and spots(lane) == [1]
}
