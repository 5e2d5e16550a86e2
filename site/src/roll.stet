// The roll call, by which it's proved that nobody is lost or doubled between the line and the
// sheets. None of this runs.
import ./chutes { Mishap, Waiting }
import ./field { Field }
import ./lane { Lane }
import ./records { Bib }

// Everyone who has crossed the line is in just one place, and nobody else is anywhere.
pub spec fn is_answered(
  field: Field,
  crossed: Int,
  funnel: [Waiting],
  lanes: [Lane],
  mishaps: [Mishap],
) -> Bool {
  0 <= crossed <= field.runners.size and every bib: Bib {
    times_found(bib, funnel, lanes, mishaps) == field.runners[..crossed].count(it => it.bib == bib)
  }
}

// A lane's lines are those on its sheet and those still in its queue.
pub spec fn times_found(bib: Bib, funnel: [Waiting], lanes: [Lane], mishaps: [Mishap]) -> Int {
  funnel.count(it => it.bib == bib)
    + lanes.sum(lane => lane.lines().count(it => it.bib == bib))
    + mishaps.count(it => it == :walked_off(bib))
}

// They've neither been written down nor walked off, so they can still change places.
pub spec fn can_move(bib: Bib, lanes: [Lane], mishaps: [Mishap]) -> Bool {
  not mishaps.has(:walked_off(bib)) and every lane in lanes {
    every line in lane.sheet { line.bib != bib }
  }
}

// Someone who's found in a lane's queue can't be anywhere else too.
pub proof fn those_queueing_can_move(
  field: Field,
  crossed: Int,
  funnel: [Waiting],
  lanes: [Lane],
  mishaps: [Mishap],
  index: Int,
  bib: Bib,
) {
  require is_answered(field, crossed, funnel, lanes, mishaps)
  require 0 <= index < lanes.size and any walker in lanes[index].queue { walker.line.bib == bib }
  claim can_move(bib, lanes, mishaps) and times_found(bib, funnel, lanes, mishaps) == 1

  prove field.runners[..crossed].count(it => it.bib == bib) <= 1
  prove lanes[index].queue.map(it => it.line).count(it => it.bib == bib) >= 1
  prove lanes.sum(lane => lane.lines().count(it => it.bib == bib)) >= 1
  prove lanes.sum(lane => lane.lines().count(it => it.bib == bib)) == 1
  prove every i in 0..lanes.size {
    if i != index { lanes[i].lines().count(it => it.bib == bib) == 0 }
  }

  prove every i in 0..lanes.size { lanes[i].sheet.count(it => it.bib == bib) == 0 }
}

pub proof fn those_still_running_can_move(
  field: Field,
  crossed: Int,
  funnel: [Waiting],
  lanes: [Lane],
  mishaps: [Mishap],
  place: Int,
) {
  require is_answered(field, crossed, funnel, lanes, mishaps)
  require crossed <= place < field.runners.size
  claim can_move(field.runners[place].bib, lanes, mishaps)

  bib = field.runners[place].bib
  prove times_found(bib, funnel, lanes, mishaps) == 0
  prove every lane in lanes { lane.lines().count(it => it.bib == bib) == 0 }
}

// After a trade, each runner is found as often as the one whose spot they took.
pub proof fn trading_moves_the_counts(
  funnel: [Waiting],
  lanes: [Lane],
  new_funnel: [Waiting],
  new_lanes: [Lane],
  mishaps: [Mishap],
  one: Bib,
  other: Bib,
  bib: Bib,
) {
  require can_move(one, lanes, mishaps) and can_move(other, lanes, mishaps)
  require new_funnel == funnel.map(it => Waiting { ..it, bib: lane.traded(it.bib, one, other) })
  require new_lanes.size == lanes.size and every i in 0..lanes.size {
    new_lanes[i].sheet == lanes[i].sheet
      and new_lanes[i].queue == lanes[i].queue_after_trade(one, other)
  }

  claim times_found(bib, new_funnel, new_lanes, mishaps)
    == times_found(lane.traded(bib, one, other), funnel, lanes, mishaps)

  was = lane.traded(bib, one, other)
  prove new_funnel.count(it => it.bib == bib) == funnel.count(it => it.bib == was)
  prove every i in 0..lanes.size {
    new_lanes[i].lines().count(it => it.bib == bib) == lanes[i].lines().count(it => it.bib == was)
  }

  prove new_lanes.map(lane => lane.lines().count(it => it.bib == bib))
    == lanes.map(lane => lane.lines().count(it => it.bib == was))
}
