// Why a race's claims still hold when two runners trade spots, by a call or as friends. None of
// this runs.
import ./card_proofs
import ./holdups { Holdup }
import ./ranks { is_turned, true_place }
import ./records { Bib }
import ./roll
import ./snapshot { Snapshot, are_exchanged }

// Nobody is lost, the order is still known, and those who are chatting haven't been parted.
pub proof fn race_survives(
  before: Snapshot,
  after: Snapshot,
  stopped: [Holdup],
  one: Bib,
  other: Bib,
) {
  require roll.is_answered(before) and ranks.is_orderly(before)
  require every holdup in stopped {
    holdup.is_in(before.field, before.lanes) and is_clear_of(holdup, one, other)
  }

  require roll.can_move(before, one) and roll.can_move(before, other)
  require roll.times_found(before, one) == roll.times_found(before, other)
  require are_exchanged(before, after, one, other)
    and is_only_pair_turned(before, after, one, other)
  require card_proofs.by_lane(after.lanes) == card_proofs.by_lane(before.lanes)
  require after.mishaps == before.mishaps
    or after.mishaps == before.mishaps + [:swapped(one, other)]

  claim roll.is_answered(after) and ranks.is_orderly(after)
  claim every holdup in stopped { holdup.is_in(after.field, after.lanes) } by {
    if holdup.cause is :chat(friend) {
      lane = before.lanes[holdup.lane]
      lane.keeps_holding(after.lanes[holdup.lane], one, other, holdup.bib, friend)
    }
  }

  roll.survives_trade(before, after, one, other)
  place = min(true_place(before.field, one), true_place(before.field, other))
  ranks.survives_trade(before, after, one, other, place)
}

// The two are a pair in the field, and they alone have been turned round, or turned back.
spec fn is_only_pair_turned(before: Snapshot, after: Snapshot, one: Bib, other: Bib) -> Bool {
  (runners, places) =
    (before.field.runners, (true_place(before.field, one), true_place(before.field, other)))
  place = min(places.0, places.1)
  0 <= place < runners.size - 1
    and runners[place].quirk.involves_next()
    and max(places.0, places.1) == place + 1
    and every at in 0..runners.size {
      (is_turned(after, at) != is_turned(before, at)) == (at == place)
    }
}

// If it's a chat, neither of these two is in it.
spec fn is_clear_of(holdup: Holdup, one: Bib, other: Bib) -> Bool {
  if holdup.cause is :chat(friend) {
    holdup.bib != one and holdup.bib != other and friend != one and friend != other
  }
}

// Two who are chatting are both in a lane's queue, so they can still move, and are in no other
// chat.
pub proof fn friends_are_free(now: Snapshot, stopped: [Holdup], index: Int, friend: Bib) {
  require roll.is_answered(now) and stopped.all_distinct(holdup => holdup.bib)
  require every holdup in stopped { holdup.is_in(now.field, now.lanes) }
  require 0 <= index < stopped.size and stopped[index].cause == :chat(friend)

  spec bib = stopped[index].bib
  claim roll.can_move(now, bib) and roll.times_found(now, bib) == 1
  claim roll.can_move(now, friend) and roll.times_found(now, friend) == 1
  claim roll.has_crossed(now, friend)
  claim every i, holdup in stopped { i == index or is_clear_of(holdup, bib, friend) }

  roll.those_queueing_can_move(now, stopped[index].lane, stopped[index].bib)
  roll.those_queueing_can_move(now, stopped[index].lane, friend)
}
