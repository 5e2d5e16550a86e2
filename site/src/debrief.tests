import random
import ./field
import ./helpers { play_out, procession }

test "a clean race needs no notes" {
  var race = procession(3)
  play_out(edit race)
  expect notes(race).is_empty()
}

test "a jam is accounted for, from the line to the lane" {
  var race = procession(21)
  race.obey(:swing(3))
  play_out(edit race)

  // The line is blocked from beat 68, when runner 17 arrives, to beat 244.
  expect notes(race) == [
    "The queue stood on the finish line for 44.3 s.",
    "Numbers 20 and 21 couldn't get into the funnel, and walked off.",
    "8 runners waited in lane 4 until closing time.",
    "11 runners never got out of the funnel.",
  ]
}

test "a missing card is noted with its lane" {
  var race = procession(4)
  helpers.play_to_beat(edit race, 7)
  race.obey(:swing(1))
  play_out(edit race)
  expect notes(race) == ["Numbers 2, 3 and 4 went into lane 2 with no card for the switch."]
}

test "a swap is noted" {
  var race = procession(3, quirks: [(1, :friend_of_next)])
  play_out(edit race)
  expect notes(race) == ["Numbers 1 and 2 swapped places."]
}

test "when a call moves a runner into a spot with no card, the note names them, as the sheet does" {
  var race = procession(4, quirks: [(2, :close_to_next(true))])

  // The rope parts the pair, so that 3 is in lane 1 and 2 goes into lane 2 ahead of its card.
  helpers.play_to_beat(edit race, 15)
  race.obey(:swing(1))
  helpers.play_to_beat(edit race, 20)
  race.obey(:hand_card)
  race.obey(:call_first(2))
  play_out(edit race)
  expect race.sheets()[1].map(line => line.bib) == [3, 4]
  expect race.post().unresolved.map(runner => runner.bib) == [3]
  expect notes(race) == ["Number 3 went into lane 2 with no card for the switch."]
}

// The County Classic, under a marshal who swings at random, is slow with the cards, calls
// photographs either way and leaves friends alone.
fn careless_race(seed: Int) -> Chutes {
  var race = Chutes(:county, field.draw(:county, seed)), rng = random.new(seed)
  while not race.is_over() {
    if rng.chance(0.05) { race.obey(:swing(rng.below(3))) }
    if rng.chance(0.1) { race.obey(:hand_card) }
    if rng.chance(0.1) and race.photo_to_call() is some(finish) {
      race.obey(:call_first(if rng.chance(0.5) { finish.ahead } else { finish.behind }))
    }

    race.advance()
  }

  race
}

test "the notes on missed cards agree with the lanes, and explain the results" (seed: u32) {
  race = careless_race(seed)
  var explained = List<Bib>()
  for index, lane in race.lanes {
    lines = lane.sheet + lane.queue.map(walker => walker.line)
    for bib in went_uncarded(race, index) {
      expect lines.any(line => line.bib == bib and line.card is none)
      explained.push(bib)
    }
  }

  for lost in race.post().unresolved {
    expect lost.doubt == :never_written or explained.has(lost.bib)
  }

  // Take away those, and one of each pair that's noted as turned round, and the rest are in order.
  for mishap in race.mishaps {
    if mishap is :swapped(first, _) { explained.push(first) }
  }

  for finish in race.close_finishes {
    if race.field.place_of(finish.ahead) != finish.place { explained.push(finish.ahead) }
  }

  others = helpers.posted_order(race).filter(bib => not explained.has(bib))
  expect others == others.sorted_by(bib => race.field.place_of(bib))
}
