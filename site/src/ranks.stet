// The order in which runners stand, by which it's proved that a card at every switch recovers the
// finishing order. None of this runs.
import ./card_proofs
import ./chutes { Mishap }
import ./field { Field }
import ./lane
import ./records { Bib, Line, Placing, Posting, Sheet }
import ./roll
import ./snapshot { Snapshot, are_exchanged, is_same_swing }

part rank_proofs

pub spec fn true_place(field: Field, bib: Bib) -> Int {
  opaque

  claim every place, runner in field.runners { (runner.bib == bib) == (result == place) }
  claim -1 <= result < field.runners.size

  field.runners.find_where(runner => runner.bib == bib) else -1
}

// Whether the runner in this true place has ended up behind the next, in a close finish or by a
// swap between friends.
pub spec fn is_turned(now: Snapshot, place: Int) -> Bool {
  runners = now.field.runners
  0 <= place < runners.size - 1 and match runners[place].quirk {
    :close_to_next(_) => any finish in now.finishes {
      finish.place == place and finish.ahead == runners[place + 1].bib
    }
    :friend_of_next => now.mishaps.has(:swapped(runners[place].bib, runners[place + 1].bib))
    else => false
  }
}

spec fn turned(now: Snapshot) -> [Bool] {
  range_list(0, now.field.runners.size).map(place => is_turned(now, place))
}

// A runner's true place, or their partner's if the two are turned round.
pub spec fn rank(now: Snapshot, bib: Bib) -> Int { rank_given(now.field, turned(now), bib) }

spec fn rank_given(field: Field, is_turned: [Bool], bib: Bib) -> Int {
  place = true_place(field, bib)
  if 0 <= place < is_turned.size and is_turned[place] { return place + 1 }
  if 0 < place <= is_turned.size and is_turned[place - 1] { place - 1 } else { place }
}

spec fn lane_ranks(now: Snapshot) -> [[Int]] {
  (field, pairs) = (now.field, turned(now))
  now.lanes.map(lane => lane.lines().map(line => rank_given(field, pairs, line.bib)))
}

spec fn funnel_ranks(now: Snapshot) -> [Int] {
  (field, pairs) = (now.field, turned(now))
  now.funnel.map(it => rank_given(field, pairs, it.bib))
}

pub spec fn is_orderly(now: Snapshot) -> Bool {
  is_single_file(lane_ranks(now), funnel_ranks(now), now.crossed)
    and are_last_in(lane_ranks(now), now.open_lane, now.first_row_since_swing)
    and is_carded(lane_ranks(now), card_proofs.by_lane(now.lanes), card_proofs.missed(now.mishaps))
}

// Those in the open lane from this row on are behind everyone in the other lanes.
spec fn are_last_in(lanes: [[Int]], open: Int, first_row: Int) -> Bool {
  opaque

  0 <= open < lanes.size and 0 <= first_row and every row in first_row..lanes[open].size {
    every other in 0..lanes.size {
      other == open or every rank in lanes[other] { rank < lanes[open][row] }
    }
  }
}

// Nobody overtakes. Ranks rise down each lane, and then on through the funnel.
spec fn is_single_file(lanes: [[Int]], funnel: [Int], crossed: Int) -> Bool {
  opaque

  is_rising(funnel) and (every rank in funnel { rank < crossed }) and every lane in lanes {
    is_rising(lane) and every rank in lane {
      rank < crossed and every behind in funnel { rank < behind }
    }
  }
}

spec fn is_rising(numbers: [Int]) -> Bool {
  every later in 0..numbers.size {
    every earlier in 0..later { numbers[earlier] < numbers[later] }
  }
}

// Apart from the rows that were missed, each lane starts with a card, and everyone who passed the
// rope after a card's holder has that card or a later one above them.
spec fn is_carded(ranks: [[Int]], held: [[Int?]], missed: [Mishap]) -> Bool {
  opaque

  ranks.size == held.size
    and (every a in 0..held.size { ranks[a].size == held[a].size })
    and (every a in 0..held.size {
      held[a].size == 0 or held[a][0] is not none or card_proofs.is_missed(missed, a, 0)
    })
    and every a in 0..held.size {
      every row in 0..held[a].size {
        card_proofs.is_missed(missed, a, row) or every b in 0..held.size {
          every top in 0..held[b].size {
            if held[b][top] is some(card) and ranks[a][row] >= ranks[b][top] {
              has_reached(held[a], row, card)
            }
          }
        }
      }
    }
}

spec fn has_reached(held: [Int?], row: Int, card: Int) -> Bool {
  0 <= row < held.size and any above in 0..=row { held[above] is some(number) and number >= card }
}
