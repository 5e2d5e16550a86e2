// The two ways in which runners stop in a lane, and keep everyone behind them waiting.
import ./field { Field }
import ./lane { Lane }
import ./records { Bib }

// Runners have run out of legs, or of patience, by the time that they reach these spots.
const stall_spot = 3
const chat_spot = 4

// A tired runner sets off again when the time is up. Friends swap places first.
pub type Cause = tiredness | chat(friend: Bib)

pub data Holdup {
  key bib: Bib,
  cause: Cause,
  lane: Int,
  spot: Int,
  until: Int,
  is_attended: Bool = false,
}

pub table beats_unattended(cause: Cause) -> Int {
  :tiredness => 44
  :chat(_)   => 18
}

// The holdups that those in this lane would begin now, if they haven't had theirs already.
pub fn brewing(lane: Lane, index: Int, field: Field, beat: Int) -> List<Holdup> {
  var found = List<Holdup>()
  for position, walker in lane.queue {
    cause = cause_at(position, lane, field) else continue
    until = beat + beats_unattended(cause)
    found.push(Holdup { bib: walker.line.bib, cause, lane: index, spot: walker.spot, until })
  }

  found
}

fn cause_at(position: Int, lane: Lane, field: Field) -> Cause? {
  walker = lane.queue[position]
  place = field.place_of(walker.line.bib)
  match field.runners[place].quirk {
    :tired if walker.spot <= stall_spot => :tiredness
    :friend_of_next if walker.spot <= chat_spot => {
      next = try lane.queue.get(position + 1)
      is_friend = field.place_of(next.line.bib) == place + 1
      if is_friend and next.spot == walker.spot + 1 { :chat(next.line.bib) } else { none }
    }
    else => none
  }
}
