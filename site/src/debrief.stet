// Puts what went wrong in a race into words, and finds when it did.
import ./chutes { Chutes }
import ./recording { Recording }
import ./records { Bib }
import ./times

pub data Note { beat: Int, text: Text }

// The earliest comes first, and those of one beat stay in the order that they're found in.
pub fn notes(run: Recording) -> List<Note> {
  claim every i in 1..result.size { result[i - 1].beat <= result[i].beat }

  chutes = run.outcome()
  var found = List<Note>()
  if chutes.beats_blocked > 0 {
    found.push(Note {
      beat: first_beat(run, then => then.is_line_blocked()),
      text: "The queue stood on the finish line for {times.seconds(chutes.beats_blocked)} s.",
    })
  }

  walked_off = chutes.mishaps.filter_map(it => if it is :walked_off(bib) { bib } else { none })
  if walked_off.first() is some(first) {
    found.push(Note {
      beat: first_beat(run, then => then.mishaps.has(:walked_off(first))),
      text: "{numbers(walked_off)} couldn't get into the funnel, and walked off.",
    })
  }

  for index, lane in chutes.lanes {
    for swung_at, uncarded in went_uncarded(run, index) {
      found.push(Note {
        beat: swung_at,
        text: "{numbers(uncarded)} went into lane {index + 1} with no card for the switch.",
      })
    }

    if not lane.queue.is_empty() {
      left = lane.queue.map(walker => walker.line.bib)
      found.push(Note {
        beat: first_beat(run, then => then.lanes[index].queue.any(it => left.has(it.line.bib))),
        text: "{numbers(left)} waited in lane {index + 1} until closing time.",
      })
    }
  }

  for mishap in chutes.mishaps {
    :swapped(one, other) = mishap else continue
    found.push(Note {
      beat: first_beat(run, then => then.have_held_up.has(one)),
      text: "{numbers([one, other])} swapped places.",
    })
  }

  for index, finish in chutes.close_finishes {
    if chutes.field.place_of(finish.ahead) == finish.place { continue }
    call = if finish.is_called { "was called the other way" } else { "wasn't called" }
    found.push(Note {
      beat: first_beat(run, then => then.close_finishes.size > index),
      text: "Number {finish.behind} beat {finish.ahead}, but their photograph {call}.",
    })
  }

  if not chutes.funnel.is_empty() {
    left = chutes.funnel.map(it => it.bib)
    found.push(Note {
      beat: first_beat(run, then => then.funnel.any(it => left.has(it.bib))),
      text: "{numbers(left)} never got out of the funnel.",
    })
  }

  found.sorted_by(note => note.beat)
}

fn first_beat(run: Recording, has_happened: fn(Chutes) -> Bool) -> Int {
  run.instants.find_where(instant => has_happened(instant.chutes)) else panic("it never happened")
}

// Those who went into a lane with no card, by the beat of the swing that sent them there.
fn went_uncarded(run: Recording, lane: Int) -> Map<Int, List<Bib>> {
  chutes = run.outcome()
  var by_swing = Map<Int, List<Bib>>()
  for mishap in chutes.mishaps {
    if mishap is :uncarded(into, row) and into == lane {
      // The rope may have been swung again on the very beat that they passed it.
      before = run.instants[first_beat(run, then => then.mishaps.has(mishap)) - 1].chutes
      swung_at = before.last_swung_at else panic("no card is needed without a swing")
      by_swing.get_or_insert(swung_at, []).push(chutes.lanes[lane].bib_in_row(row))
    }
  }

  by_swing
}

// Names a few runners by their numbers, and counts a crowd.
fn numbers(bibs: [Bib]) -> Text {
  match bibs {
    [only] => "Number {only}"
    [_, _] | [_, _, _] | [_, _, _, _] => {
      "Numbers {bibs[..bibs.size - 1].map(bib => "{bib}").join(", ")} and {bibs[bibs.size - 1]}"
    }
    else => "{bibs.size} runners"
  }
}
