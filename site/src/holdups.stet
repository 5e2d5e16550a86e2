// The two ways in which runners stop in a lane, and keep everyone behind them waiting.
import ./field { Field }
import ./lane { Lane }
import ./records { Bib }

// Runners have run out of legs, or of patience, by the time that they reach these spots.
const stall_spot = 3
const chat_spot = 4

// A tired runner sets off again when the time is up. Friends swap places first.
pub type Cause = tiredness | chat(friend: Bib)

pub data Holdup {
  key bib: Bib,
  cause: Cause,
  lane: Int,
  spot: Int,
  until: Int,
  is_attended: Bool = false,
}

// Two who are chatting are a pair of friends, and the first has stopped with the second behind
// them.
pub spec fn Holdup.is_in(self, field: Field, lanes: [Lane]) -> Bool {
  0 <= @lane < lanes.size
    and if @cause is :chat(friend) {
      are_friends(field, @bib, friend) and lanes[@lane].is_holding(@bib, friend)
    }
}

pub spec fn are_friends(field: Field, first: Bib, second: Bib) -> Bool {
  any place in 0..field.runners.size - 1 {
    field.runners[place].quirk == :friend_of_next
      and field.runners[place].bib == first
      and field.runners[place + 1].bib == second
  }
}

pub table beats_unattended(cause: Cause) -> Int {
  :tiredness => 44
  :chat(_)   => 18
}

// The holdups that those in this lane would begin now, if they haven't had theirs already.
pub fn brewing(lane: Lane, index: Int, field: Field, beat: Int) -> List<Holdup> {
  claim every holdup in result {
    holdup.lane == index
      and if holdup.cause is :chat(friend) {
        are_friends(field, holdup.bib, friend) and lane.are_together(holdup.bib, friend)
      }
  }

  var found = List<Holdup>()
  for position, walker in lane.queue {
    cause = cause_at(position, lane, field) else continue
    until = beat + beats_unattended(cause)
    found.push(Holdup { bib: walker.line.bib, cause, lane: index, spot: walker.spot, until })
  }

  found
}

fn cause_at(position: Int, lane: Lane, field: Field) -> Cause? {
  walker = lane.queue[position]
  place = field.place_of(walker.line.bib)
  match field.runners[place].quirk {
    :tired if walker.spot <= stall_spot => :tiredness
    :friend_of_next if walker.spot <= chat_spot => {
      next = try lane.queue.get(position + 1)
      is_friend = field.place_of(next.line.bib) == place + 1
      if is_friend and next.spot == walker.spot + 1 { :chat(next.line.bib) } else { none }
    }
    else => none
  }
}
