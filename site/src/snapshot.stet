// Where everyone is at one moment of a race. Only the proofs use this, and unlike a Chutes, it can
// be taken in the middle of a change.
import ./chutes { Mishap, Waiting }
import ./close_finish { CloseFinish }
import ./field { Field }
import ./lane { Lane }
import ./records { Bib }

pub spec data Snapshot {
  field: Field,
  crossed: Int,
  funnel: List<Waiting>,
  lanes: List<Lane>,
  open_lane: Int,
  first_row_since_swing: Int,
  mishaps: List<Mishap>,
  finishes: List<CloseFinish>,
}

pub spec fn is_same_swing(before: Snapshot, after: Snapshot) -> Bool {
  after.open_lane == before.open_lane
    and after.first_row_since_swing == before.first_row_since_swing
}

// Each of the two stands where the other did, and every card and every other runner has stayed put.
pub spec fn are_exchanged(before: Snapshot, after: Snapshot, one: Bib, other: Bib) -> Bool {
  after.field == before.field
    and after.crossed == before.crossed
    and is_same_swing(before, after)
    and after.funnel
      == before.funnel.map(it => Waiting { ..it, bib: lane.traded(it.bib, one, other) })
    and after.lanes.size == before.lanes.size
    and every i in 0..before.lanes.size {
      after.lanes[i].sheet == before.lanes[i].sheet
        and after.lanes[i].queue == before.lanes[i].queue_after_trade(one, other)
    }
}
