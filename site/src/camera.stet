// The finish camera, which fires as the first of two runners reaches the line.
import ./field { Field, Runner }

// Distances are in the picture's own units. Even the closest finish shows a gap that can be seen.
const least_gap = 7
const widest_gap = 40

pub data Subject { runner: Runner, short_of_line: Int }
pub data Photograph { upper: Subject, lower: Subject }

// Photographs the runner in this place, and the one after.
pub fn photograph(field: Field, place: Int) -> Photograph {
  require 0 <= place < field.runners.size - 1
  spec pair = (field.runners[place], field.runners[place + 1])
  spec shown = (result.upper.runner, result.lower.runner)
  claim shown == pair or shown == (pair.1, pair.0)

  // Whoever really crossed first is on the line, and the other is plainly short of it.
  claim is_shown_first(result.upper, result.lower) == (shown.0.time < shown.1.time)
  claim is_shown_first(result.lower, result.upper) == (shown.1.time < shown.0.time)

  (winner, loser) = (field.runners[place], field.runners[place + 1])
  first = Subject { runner: winner, short_of_line: 0 }
  second = Subject {
    runner: loser,
    short_of_line: min(least_gap + (loser.time - winner.time) / 4, widest_gap),
  }

  // The lower number is always on top, so that the layout gives nothing away.
  if winner.bib < loser.bib {
    Photograph { upper: first, lower: second }
  } else {
    Photograph { upper: second, lower: first }
  }
}

// The picture is 240 units wide, with 150 of them before the line.
pub spec fn is_shown_first(subject: Subject, rival: Subject) -> Bool {
  subject.short_of_line == 0 and 5 <= rival.short_of_line <= 100
}
