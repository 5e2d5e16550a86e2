fn line(bib: Bib, card: Int? = none) -> Line { Line { bib, card } }

fn order(posting: Posting) -> List<Bib> { posting.placed.map(placing => placing.bib) }

test "the sheets are merged in the order of their cards" {
  first: Sheet = [line(5, card: 2), line(1), line(7, card: 4)]
  second: Sheet = [line(6, card: 1), line(3), line(2, card: 3), line(4)]
  posting = post(7, [first, second])
  expect order(posting) == [6, 3, 5, 1, 2, 4, 7]
  expect posting.placed[5] == Placing { bib: 4, card: 3, lane: 1, row: 3 }
  expect posting.unresolved.is_empty()
}

test "a runner above a sheet's first card, or on no sheet, is unresolved" {
  sheet: Sheet = [line(3), line(4, card: 1), line(1)]
  posting = post(4, [sheet])
  expect order(posting) == [4, 1]
  expect posting.unresolved
    == [Unresolved { bib: 2, doubt: :never_written }, Unresolved { bib: 3, doubt: :no_card }]
}

test "after a switch with no card, runners are posted with their lane's earlier group" {
  // They finished 1, 2, 3, and the rope went back to the first lane for 3.
  first: Sheet = [line(1, card: 1), line(3)]
  second: Sheet = [line(2, card: 2)]
  expect order(post(3, [first, second])) == [1, 3, 2]
}

test "a number that's written twice is placed once, and a stranger's isn't placed" {
  sheet: Sheet = [line(2, card: 1), line(9), line(1), line(2)]
  expect order(post(2, [sheet])) == [2, 1]
}

test "with no records, everyone is unresolved" {
  expect post(3, []).unresolved.map(runner => runner.bib) == [1, 2, 3]
  expect post(0, []) == Posting { placed: [], unresolved: [] }
}

type Lane = Int where 0 <= it < 4

test "a card at every switch recovers the order, however the rope is swung" (lanes: List<Lane>) {
  var sheets = List.filled(4, List<Line>()), cards = 0
  for place, lane in lanes {
    is_switch = place == 0 or lanes[place - 1] != lane
    if is_switch { cards += 1 }
    sheets[lane].push(Line { bib: lanes.size - place, card: if is_switch { cards } else { none } })
  }

  expect order(post(lanes.size, sheets)) == List.filled_by(lanes.size, place => lanes.size - place)
}
