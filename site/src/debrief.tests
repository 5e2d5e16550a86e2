import random
import ./careless { CarelessMarshal }
import ./entries { line_up }
import ./field
import ./helpers { procession, recorded, timed_notes }

test "a clean race needs no notes" { expect notes(recorded(procession(3))).is_empty() }

test "a jam is accounted for, from the line to the lane" {
  // The line is blocked from beat 68, when runner 17 arrives, to beat 244.
  expect timed_notes(recorded(procession(21), [(0, :swing(3))])) == [
    "1.75 s 8 runners waited in lane 4 until closing time.",
    "9.00 s 11 runners never got out of the funnel.",
    "17.00 s The queue stood on the finish line for 44.3 s.",
    "20.00 s Numbers 20 and 21 couldn't get into the funnel, and walked off.",
  ]
}

test "a missing card is noted with its lane and its swing" {
  expect timed_notes(recorded(procession(4), [(7, :swing(1))]))
    == ["1.75 s Numbers 2, 3 and 4 went into lane 2 with no card for the switch."]
}

test "each swing that missed its card has its own note" {
  run = recorded(line_up(:fun_run, 1), [(52, :swing(1)), (62, :swing(0)), (73, :swing(1))])
  expect timed_notes(run) == [
    "13.00 s 5 runners went into lane 2 with no card for the switch.",
    "18.25 s 7 runners went into lane 2 with no card for the switch.",
  ]
}

test "a swing on the beat that a runner passed the rope isn't blamed for them" {
  // Runner 2 passes on beat 12, and the rope then goes to lane 3 and straight back.
  run = recorded(procession(4), [(7, :swing(1)), (12, :swing(2)), (12, :swing(1))])
  expect timed_notes(run) == [
    "1.75 s Number 2 went into lane 2 with no card for the switch.",
    "3.00 s Numbers 3 and 4 went into lane 2 with no card for the switch.",
  ]
}

test "a swap is noted from when the friends stopped" {
  run = recorded(procession(3, quirks: [(1, :friend_of_next)]))
  expect timed_notes(run) == ["5.00 s Numbers 1 and 2 swapped places."]
  expect run.instants[19].chutes.holdups.is_empty() and run.instants[20].chutes.holdups.size == 1
}

test "on one beat, a missed card is noted before a photograph" {
  start = procession(4, quirks: [(2, :close_to_next(true))])
  expect timed_notes(recorded(start, [(12, :swing(1))])) == [
    "3.00 s Numbers 3, 2 and 4 went into lane 2 with no card for the switch.",
    "3.00 s Number 2 beat 3, but their photograph wasn't called.",
  ]
}

test "the notes on an untouched County Classic go earliest first" {
  expect timed_notes(recorded(line_up(:county, 1))) == [
    "11.75 s Number 64 beat 43, but their photograph wasn't called.",
    "22.50 s The queue stood on the finish line for 33.8 s.",
    "25.50 s 46 runners couldn't get into the funnel, and walked off.",
    "29.00 s Numbers 44 and 54 swapped places.",
  ]
}

test "those left in a lane or the funnel are noted from when the first of them went in" {
  expect timed_notes(recorded(line_up(:juniors, 1), [(40, :swing(2)), (40, :hand_card)])) == [
    "11.25 s 8 runners waited in lane 3 until closing time.",
    "13.75 s 9 runners never got out of the funnel.",
    "16.00 s The queue stood on the finish line for 48.5 s.",
    "17.50 s 10 runners couldn't get into the funnel, and walked off.",
  ]
}

test "a runner whom a call leaves in a lane went into it at the call" {
  start = procession(3, quirks: [(2, :close_to_next(true))])
  run = recorded(start, [(15, :swing(3)), (15, :hand_card), (30, :call_first(2))])
  expect timed_notes(run) == ["7.50 s Number 3 waited in lane 4 until closing time."]
}

test "when a call moves a runner into a spot with no card, the note names them, as the sheet does" {
  start = procession(4, quirks: [(2, :close_to_next(true))])

  // The rope parts the pair, so that 3 is in lane 1 and 2 goes into lane 2 with no card. It then
  // goes away and back, so the card is only for those who follow.
  run = recorded(start, [
    (15, :swing(1)), (20, :swing(2)), (20, :swing(1)), (20, :hand_card), (20, :call_first(2)),
  ])
  expect run.outcome().sheets()[1].map(line => line.bib) == [3, 4]
  expect run.outcome().post().unresolved.map(runner => runner.bib) == [3]
  expect timed_notes(run) == ["3.75 s Number 3 went into lane 2 with no card for the switch."]
}

// The County Classic, under a marshal who swings at random, is slow with the cards, calls
// photographs either way and leaves friends alone. Each swing is returned as its beat and its lane.
fn careless_race(seed: Int) -> (Recording, List<(Int, Int)>) {
  var run = Recording(Chutes(:county, field.draw(:county, seed))), rng = random.new(seed)
  var swings = List<(Int, Int)>()
  marshal = CarelessMarshal { swings: 0.05, cards: 0.1, lanes_used: 3 }
  while not run.is_complete() {
    for command in marshal.commands(edit rng, run.now().chutes) {
      if command is :swing(lane) and lane != run.now().chutes.open_lane {
        swings.push((run.beat, lane))
      }

      run.obey(command)
    }

    run.advance()
  }

  (run, swings)
}

test "the notes on missed cards agree with the lanes, and explain the results" (seed: u32) {
  (run, swings) = careless_race(seed)
  chutes = run.outcome()
  expect notes(run).all(note => 0 <= note.beat <= chutes.beat)
  var explained = List<Bib>()
  for index, lane in chutes.lanes {
    lines = lane.sheet + lane.queue.map(walker => walker.line)
    for swung_at, bibs in went_uncarded(run, index) {
      expect swings.has((swung_at, index))
      for bib in bibs {
        expect lines.any(line => line.bib == bib and line.card is none)
      }

      // They're the very next into the lane after their swing.
      next_row = run.instants[swung_at].chutes.lanes[index].next_row()
      expect lines[next_row..next_row + bibs.size].map(line => line.bib) == bibs
      explained += bibs
    }
  }

  for lost in chutes.post().unresolved {
    expect lost.doubt == :never_written or explained.has(lost.bib)
  }

  // Take away those, and one of each pair that's noted as turned round, and the rest are in order.
  for mishap in chutes.mishaps {
    if mishap is :swapped(first, _) { explained.push(first) }
  }

  for finish in chutes.close_finishes {
    if chutes.field.place_of(finish.ahead) != finish.place { explained.push(finish.ahead) }
  }

  others = helpers.posted_order(chutes).filter(bib => not explained.has(bib))
  expect others == others.sorted_by(bib => chutes.field.place_of(bib))
}
