// Puts what went wrong in a race into words.
import ./chutes { Chutes }
import ./records { Bib }

pub fn notes(race: Chutes) -> List<Text> {
  var lines = List<Text>()
  if race.beats_blocked > 0 {
    lines.push("The queue stood on the finish line for {chutes.seconds(race.beats_blocked)} s.")
  }

  walked_off = race.mishaps.filter_map(it => if it is :walked_off(bib) { bib } else { none })
  if not walked_off.is_empty() {
    lines.push("{numbers(walked_off)} couldn't get into the funnel, and walked off.")
  }

  for index, lane in race.lanes {
    uncarded = went_uncarded(race, index)
    if not uncarded.is_empty() {
      lines.push("{numbers(uncarded)} went into lane {index + 1} with no card for the switch.")
    }

    if not lane.queue.is_empty() {
      left = lane.queue.map(walker => walker.line.bib)
      lines.push("{numbers(left)} waited in lane {index + 1} until closing time.")
    }
  }

  for mishap in race.mishaps {
    if mishap is :swapped(one, other) { lines.push("{numbers([one, other])} swapped places.") }
  }

  for finish in race.close_finishes {
    if race.field.place_of(finish.ahead) == finish.place { continue }
    call = if finish.is_called { "was called the other way" } else { "wasn't called" }
    lines.push("Number {finish.behind} beat {finish.ahead}, but their photograph {call}.")
  }

  if not race.funnel.is_empty() {
    lines.push("{numbers(race.funnel.map(it => it.bib))} never got out of the funnel.")
  }

  lines
}

fn went_uncarded(race: Chutes, lane: Int) -> List<Bib> {
  race.mishaps.filter_map(it => if it is :uncarded(into, row) and into == lane {
    race.lanes[lane].bib_in_row(row)
  } else {
    none
  })
}

// Names a few runners by their numbers, and counts a crowd.
fn numbers(bibs: [Bib]) -> Text {
  match bibs {
    [only] => "Number {only}"
    [_, _] | [_, _, _] | [_, _, _, _] => {
      "Numbers {bibs[..bibs.size - 1].map(bib => "{bib}").join(", ")} and {bibs[bibs.size - 1]}"
    }
    else => "{bibs.size} runners"
  }
}
