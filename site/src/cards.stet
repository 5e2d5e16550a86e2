// What's proved of the marker cards. None of this runs. `lanes` has, for each lane, the card of
// everyone who has gone into it, whether it's on the sheet yet or still in their hand.

// The cards that have been given out are numbered from 1, and each is on just one line.
pub spec fn are_each_used_once(lanes: [[Int?]], given: Int) -> Bool {
  given >= 0 and every card: Int {
    lanes.sum(lane => lane.count(it => it == some(card))) == if 1 <= card <= given { 1 } else { 0 }
  }
}

pub spec fn is_latest_in(lanes: [[Int?]], given: Int, latest: Int?) -> Bool {
  match latest {
    some(index) => 0 <= index < lanes.size and lanes[index].has(some(given))
    none => given == 0
  }
}
