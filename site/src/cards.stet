// What's proved of the marker cards. None of this runs.
import ./chutes { Chutes, Mishap }
import ./lane { Lane }

// For each lane, the card of everyone who has gone into it, whether it's on the sheet yet or still
// in their hand.
pub spec fn by_lane(lanes: [Lane]) -> [[Int?]] { lanes.map(lane => lane.cards()) }

// The cards that have been given out are numbered from 1, and each is on just one line.
pub spec fn are_each_used_once(lanes: [[Int?]], given: Int) -> Bool {
  given >= 0 and every card: Int {
    lanes.sum(lane => lane.count(it => it == some(card))) == if 1 <= card <= given { 1 } else { 0 }
  }
}

pub spec fn is_latest_in(lanes: [[Int?]], given: Int, latest: Int?) -> Bool {
  match latest {
    some(index) => 0 <= index < lanes.size and lanes[index].has(some(given))
    none => given == 0
  }
}

// How many runners went into a lane with no card for the switch.
pub spec fn times_missed(mishaps: [Mishap]) -> Int { mishaps.count(it => it is :uncarded(_, _)) }

pub spec fn are_unchanged(before: Chutes, after: Chutes) -> Bool {
  by_lane(after.lanes) == by_lane(before.lanes)
    and (after.cards_given, after.last_carded_lane) == (before.cards_given, before.last_carded_lane)
    and times_missed(after.mishaps) == times_missed(before.mishaps)
}

// One runner has joined the back of the open lane, with the next card in number if it was in hand.
// If they needed a card and there was none, that's noted.
pub spec fn has_one_passed_rope(before: Chutes, after: Chutes) -> Bool {
  (lanes, open) = (by_lane(before.lanes), before.open_lane)
  card = if before.has_card_in_hand { some(after.cards_given) } else { none }
  is_missed = not before.has_card_in_hand and before.last_carded_lane != some(open)
  0 <= open < lanes.size
    and by_lane(after.lanes) == lanes.with_item_at(open, lanes[open] + [card])
    and after.cards_given == before.cards_given + Int(before.has_card_in_hand)
    and times_missed(after.mishaps) == times_missed(before.mishaps) + Int(is_missed)
}

// Cards rise down each lane, and none is above the latest.
pub spec fn are_in_order(lanes: [[Int?]], given: Int) -> Bool {
  every lane in lanes {
    every row in 0..lane.size {
      if lane[row] is some(card) {
        card <= given and every above in 0..row {
          if lane[above] is some(earlier) { earlier < card }
        }
      }
    }
  }
}

pub proof fn each_is_in_one_lane(lanes: [Lane], given: Int, card: Int, a: Int, b: Int) {
  require are_each_used_once(by_lane(lanes), given) and 0 <= a < lanes.size and 0 <= b < lanes.size
  require lanes[a].cards().has(some(card)) and lanes[b].cards().has(some(card))
  claim a == b

  held = by_lane(lanes)
  prove held[a].count(it => it == some(card)) >= 1 and held[b].count(it => it == some(card)) >= 1
  prove held.sum(lane => lane.count(it => it == some(card))) <= 1
}
