// What's proved of the marker cards. None of this runs.
import ./chutes { Chutes, Mishap }
import ./lane { Lane }

// For each lane, the card of everyone who has gone into it, whether it's on the sheet yet or still
// in their hand.
pub spec fn by_lane(lanes: [Lane]) -> [[Int?]] { lanes.map(lane => lane.cards()) }

// The cards that have been given out are numbered from 1, and each is on just one line.
pub spec fn are_each_used_once(lanes: [[Int?]], given: Int) -> Bool {
  given >= 0 and every card: Int {
    lanes.sum(lane => lane.count(it => it == some(card))) == if 1 <= card <= given { 1 } else { 0 }
  }
}

pub spec fn is_latest_in(lanes: [[Int?]], given: Int, latest: Int?) -> Bool {
  match latest {
    some(index) => 0 <= index < lanes.size and lanes[index].has(some(given))
    none => given == 0
  }
}

// The rows that were taken with no card for the switch, and that no late card has covered.
pub spec fn missed(mishaps: [Mishap]) -> [Mishap] { mishaps.filter(it => it is :uncarded(_, _)) }

pub spec fn times_missed(mishaps: [Mishap]) -> Int { missed(mishaps).size }

pub spec fn is_missed(missed: [Mishap], lane: Int, row: Int) -> Bool {
  any miss in missed {
    miss is :uncarded(into, taken) and into == lane and taken == row
  }
}

// The misses on this row of the lane and below it have been struck off, and nothing else has.
pub spec fn are_struck_off(before: [Mishap], after: [Mishap], lane: Int, row: Int) -> Bool {
  after == before.filter(it => match it {
    :uncarded(into, taken) => into != lane or taken < row
    else => true
  })
}

pub spec fn are_unchanged(before: Chutes, after: Chutes) -> Bool {
  by_lane(after.lanes) == by_lane(before.lanes)
    and (after.cards_given, after.last_carded_lane) == (before.cards_given, before.last_carded_lane)
    and missed(after.mishaps) == missed(before.mishaps)
}

// One runner has joined the back of the open lane, with the next card in number if it was in hand.
// If they needed a card and there was none, that's noted.
pub spec fn has_one_passed_rope(before: Chutes, after: Chutes) -> Bool {
  (lanes, open) = (by_lane(before.lanes), before.open_lane)
  card = if before.has_card_in_hand { some(after.cards_given) } else { none }
  is_miss = not before.has_card_in_hand and before.last_carded_lane != some(open)
  0 <= open < lanes.size
    and by_lane(after.lanes) == lanes.with_item_at(open, lanes[open] + [card])
    and after.cards_given == before.cards_given + Int(before.has_card_in_hand)
    and times_missed(after.mishaps) == times_missed(before.mishaps) + Int(is_miss)
}

// The next card in number has gone to this row of the open lane, and nobody has moved.
pub spec fn is_passed_up(before: Chutes, after: Chutes, row: Int) -> Bool {
  open = before.open_lane
  after.cards_given == before.cards_given + 1
    and not after.has_card_in_hand
    and after.last_carded_lane == some(open)
    and are_struck_off(before.mishaps, after.mishaps, open, row)
    and after.funnel == before.funnel
    and after.lanes[open].queue == before.lanes[open].queue_with_card(after.cards_given, row)
    and after.lanes[open].beats_spent_writing == before.lanes[open].beats_spent_writing
    and every i in 0..before.lanes.size { i == open or after.lanes[i] == before.lanes[i] }
}

// Cards rise down each lane, and none is above the latest.
pub spec fn are_in_order(lanes: [[Int?]], given: Int) -> Bool {
  every lane in lanes {
    every row in 0..lane.size {
      if lane[row] is some(card) {
        card <= given and every above in 0..row {
          if lane[above] is some(earlier) { earlier < card }
        }
      }
    }
  }
}

pub proof fn each_is_in_one_lane(lanes: [Lane], given: Int, card: Int, a: Int, b: Int) {
  require are_each_used_once(by_lane(lanes), given) and 0 <= a < lanes.size and 0 <= b < lanes.size
  require lanes[a].cards().has(some(card)) and lanes[b].cards().has(some(card))
  claim a == b

  held = by_lane(lanes)
  prove held[a].count(it => it == some(card)) >= 1 and held[b].count(it => it == some(card)) >= 1
  prove held.sum(lane => lane.count(it => it == some(card))) <= 1
}
