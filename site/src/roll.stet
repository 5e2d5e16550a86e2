// The roll call, by which it's proved that nobody is lost or doubled between the line and the
// sheets. None of this runs.
import ./lane
import ./records { Bib }
import ./snapshot { Snapshot, are_exchanged }

// Everyone who has crossed the line is in just one place, and nobody else is anywhere.
pub spec fn is_answered(now: Snapshot) -> Bool {
  0 <= now.crossed <= now.field.runners.size and every bib: Bib {
    times_found(now, bib) == now.field.runners[..now.crossed].count(it => it.bib == bib)
  }
}

// A lane's lines are those on its sheet and those still in its queue.
pub spec fn times_found(now: Snapshot, bib: Bib) -> Int {
  now.funnel.count(it => it.bib == bib)
    + now.lanes.sum(lane => lane.lines().count(it => it.bib == bib))
    + now.mishaps.count(it => it == :walked_off(bib))
}

// They've neither been written down nor walked off, so they can still change places.
pub spec fn can_move(now: Snapshot, bib: Bib) -> Bool {
  not now.mishaps.has(:walked_off(bib)) and every lane in now.lanes {
    every line in lane.sheet { line.bib != bib }
  }
}

// Someone who's found in a lane's queue can't be anywhere else too.
pub proof fn those_queueing_can_move(now: Snapshot, index: Int, bib: Bib) {
  require is_answered(now)
  require 0 <= index < now.lanes.size
    and any walker in now.lanes[index].queue { walker.line.bib == bib }
  claim can_move(now, bib) and times_found(now, bib) == 1

  lanes = now.lanes
  prove now.field.runners[..now.crossed].count(it => it.bib == bib) <= 1
  prove lanes[index].queue.map(it => it.line).count(it => it.bib == bib) >= 1
  prove lanes.sum(lane => lane.lines().count(it => it.bib == bib)) >= 1

  prove every i in 0..lanes.size { lanes[i].sheet.count(it => it.bib == bib) == 0 }
}

pub proof fn those_still_running_can_move(now: Snapshot) {
  require is_answered(now)
  claim every place in now.crossed..now.field.runners.size {
    can_move(now, now.field.runners[place].bib)
  } by {
    bib = now.field.runners[place].bib
    prove times_found(now, bib) == 0
  }
}

// After a trade, each runner is found as often as the one whose spot they took.
pub proof fn survives_trade(before: Snapshot, after: Snapshot, one: Bib, other: Bib) {
  require is_answered(before) and are_exchanged(before, after, one, other)
  require can_move(before, one) and can_move(before, other)
  require times_found(before, one) == times_found(before, other)
  require after.mishaps == before.mishaps
    or after.mishaps == before.mishaps + [:swapped(one, other)]
  claim is_answered(after)

  prove every bib: Bib {
    times_found(after, bib) == times_found(before, lane.traded(bib, one, other))
  } by {
    was = lane.traded(bib, one, other)
    prove after.funnel.count(it => it.bib == bib) == before.funnel.count(it => it.bib == was)
    prove every i in 0..before.lanes.size {
      after.lanes[i].lines().count(it => it.bib == bib)
        == before.lanes[i].lines().count(it => it.bib == was)
    }
  }
}

pub proof fn those_found_have_crossed(now: Snapshot) {
  require is_answered(now)
  claim every waiting in now.funnel { has_crossed(now, waiting.bib) } by {
    prove times_found(now, waiting.bib) >= 1
  }

  claim every each_lane in now.lanes {
    every line in each_lane.lines() { has_crossed(now, line.bib) }
  } by {
    prove times_found(now, line.bib) >= 1
  }
}

pub spec fn has_crossed(now: Snapshot, bib: Bib) -> Bool {
  any place, runner in now.field.runners { place < now.crossed and runner.bib == bib }
}
