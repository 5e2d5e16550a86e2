// Small races whose outcome can be worked out by hand.
import ./chutes { Chutes, Command }
import ./debrief
import ./field { Field, Quirk, Runner }
import ./recording { Recording }
import ./records { Bib }
import ./times

// Runners 1, 2, 3… finish in that order, a second apart from the first second on, into four lanes.
// Two volunteers begin at the first two desks.
pub fn procession(count: Size, quirks: [(Bib, Quirk)] = []) -> Chutes {
  runners = List.filled_by(count, place => Runner {
    bib: place + 1,
    name: "Runner {place + 1}",
    school: :ashgrove,
    time: 1000 * (place + 1),
    quirk: quirks.first_where(it => it.0 == place + 1)?.1 else :steady,
  })

  Chutes(:district, Field(runners))
}

pub fn play_to_beat(edit chutes: Chutes, beat: Int) {
  while chutes.beat < beat { chutes.advance() }
}

pub fn play_out(edit chutes: Chutes) {
  while not chutes.is_over() { chutes.advance() }
}

// The whole race, with each command given on its beat.
pub fn recorded(start: Chutes, commands: [(Int, Command)] = []) -> Recording {
  var run = Recording(start)
  while not run.is_complete() {
    for (beat, command) in commands {
      if beat == run.beat { run.obey(command) }
    }

    run.advance()
  }

  run
}

pub fn timed_notes(run: Recording) -> List<Text> {
  debrief.notes(run).map(note => "{times.time_on(note.beat)} {note.text}")
}

pub fn posted_order(chutes: Chutes) -> List<Bib> {
  chutes.post().placed.map(placing => placing.bib)
}
