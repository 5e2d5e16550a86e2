// Why each change to a race leaves its runners standing in order.
part of ranks

// The pair in `place` has changed spots and been turned round, so each spot keeps its rank.
pub proof fn survives_trade(before: Snapshot, after: Snapshot, one: Bib, other: Bib, place: Int) {
  require is_orderly(before) and are_exchanged(before, after, one, other)
  require roll.can_move(before, one) and roll.can_move(before, other)
  require card_proofs.by_lane(after.lanes) == card_proofs.by_lane(before.lanes)
  require card_proofs.missed(after.mishaps) == card_proofs.missed(before.mishaps)
  require 0 <= place < before.field.runners.size - 1
    and before.field.runners[place].quirk.involves_next()
  require (true_place(before.field, one), true_place(before.field, other)) == (place, place + 1)
    or (true_place(before.field, one), true_place(before.field, other)) == (place + 1, place)
  require every at in 0..before.field.runners.size {
    (is_turned(after, at) != is_turned(before, at)) == (at == place)
  }

  claim is_orderly(after)

  // Pairs never overlap, so turning this one disturbs no other.
  prove not is_turned(before, place - 1) and not is_turned(before, place + 1)
  prove every bib: Bib {
    rank(after, lane.traded(bib, one, other)) == rank(before, bib)
  }

  prove funnel_ranks(after) == funnel_ranks(before)
  prove every i in 0..before.lanes.size { lane_ranks(after)[i] == lane_ranks(before)[i] } by {
    prove after.lanes[i].lines().size == before.lanes[i].lines().size
    prove every row in 0..before.lanes[i].lines().size {
      after.lanes[i].lines()[row].bib == lane.traded(before.lanes[i].lines()[row].bib, one, other)
    }
  }

  prove lane_ranks(after) == lane_ranks(before)
}

// The first in the funnel has gone to the back of lane `open`. Unless a card was missed, they
// either brought the latest card or have joined its lane.
pub proof fn survives_passing(
  before: Snapshot,
  after: Snapshot,
  open: Int,
  card: Int?,
  latest: Int,
) {
  require is_orderly(before) and 0 <= open < before.lanes.size and before.funnel.size > 0
  require after.field == before.field
    and after.crossed == before.crossed
    and after.finishes == before.finishes
  require is_same_swing(before, after) and open == before.open_lane
  require after.funnel == before.funnel[1..] and after.lanes.size == before.lanes.size
  require after.lanes[open].lines()
    == before.lanes[open].lines() + [Line { bib: before.funnel[0].bib, card }]
  require every i in 0..before.lanes.size { i == open or after.lanes[i] == before.lanes[i] }
  require (card is none
      and after.mishaps == before.mishaps + [:uncarded(open, before.lanes[open].next_row())])
    or (after.mishaps == before.mishaps
      and (card == some(latest) or (card is none and before.lanes[open].cards().has(some(latest)))))
  require card_proofs.are_in_order(card_proofs.by_lane(before.lanes), latest)
  claim is_orderly(after)

  (ranks, held, newcomer) =
    (lane_ranks(before), card_proofs.by_lane(before.lanes), funnel_ranks(before)[0])
  prove turned(after) == turned(before)
  prove funnel_ranks(after) == funnel_ranks(before)[1..]
  prove lane_ranks(after)[open] == ranks[open] + [newcomer]
  prove card_proofs.by_lane(after.lanes) == held.with_item_at(open, held[open] + [card])
  passing_keeps_single_file(ranks, funnel_ranks(before), before.crossed, open)
  passing_keeps_them_last(ranks, open, before.first_row_since_swing, newcomer)
  passing_keeps_it_carded(
    ranks,
    held,
    card_proofs.missed(before.mishaps),
    card_proofs.missed(after.mishaps),
    open,
    newcomer,
    card,
    latest,
  )
}

proof fn passing_keeps_them_last(lanes: [[Int]], open: Int, first_row: Int, newcomer: Int) {
  require are_last_in(lanes, open, first_row) and 0 <= open < lanes.size
  require every lane in lanes {
    every earlier in lane { earlier < newcomer }
  }

  claim are_last_in(lanes.with_item_at(open, lanes[open] + [newcomer]), open, first_row)
}

proof fn passing_keeps_single_file(lanes: [[Int]], funnel: [Int], crossed: Int, open: Int) {
  require is_single_file(lanes, funnel, crossed) and 0 <= open < lanes.size and funnel.size > 0
  claim is_single_file(lanes.with_item_at(open, lanes[open] + [funnel[0]]), funnel[1..], crossed)
  claim every lane in lanes {
    every rank in lane { rank < funnel[0] }
  }
}

proof fn passing_keeps_it_carded(
  ranks: [[Int]],
  held: [[Int?]],
  missed: [Mishap],
  missed_after: [Mishap],
  open: Int,
  newcomer: Int,
  card: Int?,
  latest: Int,
) {
  require is_carded(ranks, held, missed) and 0 <= open < ranks.size and ranks.size == held.size
  require every lane in ranks {
    every earlier in lane { earlier < newcomer }
  }

  require card_proofs.are_in_order(held, latest)
  require every miss in missed { missed_after.has(miss) }
  require card == some(latest)
    or (card is none
      and (held[open].has(some(latest))
        or card_proofs.is_missed(missed_after, open, held[open].size)))
  claim is_carded(
    ranks.with_item_at(open, ranks[open] + [newcomer]),
    held.with_item_at(open, held[open] + [card]),
    missed_after,
  )
}

// The latest card has gone to someone who came in since the swing. Everyone who passed the rope
// after them is behind them in that lane, so it's as good as if they'd had it at the rope.
pub proof fn survives_late_card(before: Snapshot, after: Snapshot, row: Int, card: Int) {
  require is_orderly(before) and 0 <= before.open_lane < before.lanes.size
  require after == Snapshot { ..before, lanes: after.lanes, mishaps: after.mishaps }
  require 0 <= before.first_row_since_swing <= row < before.lanes[before.open_lane].lines().size
  require after.lanes.size == before.lanes.size and every i in 0..before.lanes.size {
    lines = before.lanes[i].lines()
    after.lanes[i].lines()
      == if i == before.open_lane {
        lines.with_item_at(row, Line { ..lines[row], card })
      } else {
        lines
      }
  }

  require card_proofs.are_struck_off(before.mishaps, after.mishaps, before.open_lane, row)
  require card_proofs.are_in_order(card_proofs.by_lane(before.lanes), card)
  claim is_orderly(after)

  (ranks, held, open) = (lane_ranks(before), card_proofs.by_lane(before.lanes), before.open_lane)
  prove turned(after) == turned(before)
  prove every i in 0..before.lanes.size { lane_ranks(after)[i] == ranks[i] }
  late_card_keeps_it_carded(
    ranks,
    held,
    card_proofs.missed(before.mishaps),
    card_proofs.missed(after.mishaps),
    open,
    row,
    card,
  )
}

proof fn late_card_keeps_it_carded(
  ranks: [[Int]],
  held: [[Int?]],
  missed: [Mishap],
  missed_after: [Mishap],
  open: Int,
  row: Int,
  card: Int,
) {
  require is_carded(ranks, held, missed) and card_proofs.are_in_order(held, card)
  require 0 <= open < held.size and ranks.size == held.size
  require 0 <= row < held[open].size and ranks[open].size == held[open].size
  require every a in 0..ranks.size {
    every at in 0..ranks[a].size { (a == open and at >= row) or ranks[a][at] < ranks[open][row] }
  }

  require every miss in missed {
    missed_after.has(miss) or (miss is :uncarded(a, at) and a == open and at >= row)
  }

  claim is_carded(
    ranks,
    held.with_item_at(open, held[open].with_item_at(row, some(card))),
    missed_after,
  )
}

// The next runner or pair has crossed the line, and has joined the funnel or walked off.
pub proof fn survives_crossing(before: Snapshot, after: Snapshot) {
  require is_orderly(before) and roll.is_answered(before)
  require after.field == before.field
    and after.lanes == before.lanes
    and is_same_swing(before, after)
    and before.crossed <= after.crossed <= after.field.runners.size
  require card_proofs.missed(after.mishaps) == card_proofs.missed(before.mishaps)
  require every place in 0..before.crossed { is_turned(after, place) == is_turned(before, place) }
  require after.funnel.size >= before.funnel.size
    and after.funnel[..before.funnel.size] == before.funnel
  require every i in before.funnel.size..after.funnel.size {
    rank(after, after.funnel[i].bib) == before.crossed + i - before.funnel.size < after.crossed
  }

  claim is_orderly(after)

  roll.those_found_have_crossed(before)
  prove every bib: Bib {
    if true_place(before.field, bib) < before.crossed { rank(after, bib) == rank(before, bib) }
  }

  prove every i in 0..before.lanes.size { lane_ranks(after)[i] == lane_ranks(before)[i] }
  prove lane_ranks(after) == lane_ranks(before)
  arriving = funnel_ranks(after)[before.funnel.size..]
  prove funnel_ranks(after) == funnel_ranks(before) + arriving
}

// With no card missed, the order of the cards and the rows is the order of the ranks.
pub proof fn is_recovered(now: Snapshot, given: Int, sheets: [Sheet], posting: Posting) {
  require is_orderly(now) and sheets == now.lanes.map(lane => lane.sheet)
  require card_proofs.are_each_used_once(card_proofs.by_lane(now.lanes), given)
    and card_proofs.are_in_order(card_proofs.by_lane(now.lanes), given)
  require every placing in posting.placed { records.is_on_record(placing, sheets) }
  require every runner in posting.unresolved { records.is_in_doubt(runner, sheets) }
  require every later in 0..posting.placed.size {
    every earlier in 0..later {
      records.comes_before(posting.placed[earlier], posting.placed[later])
    }
  }

  require card_proofs.times_missed(now.mishaps) == 0
  claim every runner in posting.unresolved { runner.doubt == :never_written }
  claim every later in 0..posting.placed.size {
    every earlier in 0..later {
      rank(now, posting.placed[earlier].bib) < rank(now, posting.placed[later].bib)
    }
  } by {
    earlier_card_is_earlier_rank(now, given, sheets, posting.placed[earlier], posting.placed[later])
  }
}

proof fn earlier_card_is_earlier_rank(
  now: Snapshot,
  given: Int,
  sheets: [Sheet],
  a: Placing,
  b: Placing,
) {
  require is_orderly(now)
    and sheets == now.lanes.map(lane => lane.sheet)
    and card_proofs.times_missed(now.mishaps) == 0
  require card_proofs.are_each_used_once(card_proofs.by_lane(now.lanes), given)
    and card_proofs.are_in_order(card_proofs.by_lane(now.lanes), given)
  require records.is_on_record(a, sheets)
    and records.is_on_record(b, sheets)
    and records.comes_before(a, b)
  claim rank(now, a.bib) < rank(now, b.bib)

  (ranks, held) = (lane_ranks(now), card_proofs.by_lane(now.lanes))
  prove ranks[a.lane][a.row] == rank(now, a.bib) and ranks[b.lane][b.row] == rank(now, b.bib)
  prove every i in 0..sheets.size {
    every row in 0..sheets[i].size { held[i][row] == sheets[i][row].card }
  }

  if a.card == b.card {
    card_proofs.each_is_in_one_lane(now.lanes, given, a.card, a.lane, b.lane)
  } else {
    // No card as late as b's is above a, so a passed the rope before that card was given.
    prove not has_reached(held[a.lane], a.row, b.card)
    prove every top in 0..=b.row {
      if held[b.lane][top] == some(b.card) { ranks[a.lane][a.row] < ranks[b.lane][top] }
    }
  }
}

pub proof fn ranks_are_true(now: Snapshot) {
  require every mishap in now.mishaps { mishap is not :swapped(_, _) }
  require every finish in now.finishes {
    finish.is_in(now.field) and finish.ahead == now.field.runners[finish.place].bib
  }

  claim every a in now.field.runners {
    every b in now.field.runners { (rank(now, a.bib) < rank(now, b.bib)) == (a.time < b.time) }
  }
}

pub proof fn calls_set_ranks(now: Snapshot) {
  require every finish in now.finishes { finish.is_in(now.field) }
  require now.finishes.all_distinct(finish => finish.place)
  claim every finish in now.finishes { rank(now, finish.ahead) < rank(now, finish.behind) }
}
