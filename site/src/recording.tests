import random
import ./careless { CarelessMarshal }
import ./field
import ./races { Race }

// A recording keeps who's singled out, as well as what the race is told.
type Input = give(Command) | pick(volunteer: Int?)

// One beat's inputs. As on the page, sending a volunteer leaves nobody singled out.
fn careless_inputs(edit rng: random.Rng, chutes: Chutes) -> List<Input> {
  marshal = CarelessMarshal { swings: 0.06, cards: 0.2, sends: 0.05, attends: 0.1 }
  var inputs = List<Input>()
  for command in marshal.commands(edit rng, chutes) {
    inputs.push(:give(command))
    if command is :send(_, _) { inputs.push(:pick(none)) }
  }

  if rng.chance(0.05) {
    inputs.insert(rng.below(inputs.size + 1), :pick(rng.below(chutes.crew.size)))
  }

  inputs
}

// Plays to the end, and returns each input with its beat.
fn play_carelessly(edit recording: Recording, edit rng: random.Rng) -> List<(Int, Input)> {
  var made = List<(Int, Input)>()
  while not recording.now().chutes.is_over() {
    for input in careless_inputs(edit rng, recording.now().chutes) {
      made.push((recording.beat, input))
      match input {
        :give(command) => recording.obey(command)
        :pick(volunteer) => recording.pick(volunteer)
      }
    }

    recording.advance()
  }

  made
}

// The plain model: each beat of a race that's played straight through, with no Recording.
fn straight_through(start: Chutes, inputs: [(Int, Input)]) -> List<Instant> {
  var chutes = start, picked: Int? = none, seen = List<Instant>()
  loop {
    for (beat, input) in inputs {
      if beat != chutes.beat { continue }
      match input {
        :give(command) => chutes.obey(command)
        :pick(volunteer) => picked = volunteer
      }
    }

    seen.push(Instant { chutes, picked })
    if chutes.is_over() { return seen }
    chutes.advance()
  }
}

test "each beat is kept with all that was done on it" (race: Race, seed: u32) {
  start = Chutes(race, field.draw(race, seed))
  var recording = Recording(start), rng = random.new(seed)
  inputs = play_carelessly(edit recording, edit rng)
  expect recording.instants == straight_through(start, inputs)
}

test "a replay shows each beat as it was, and nothing done in it counts" (race: Race, seed: u32) {
  start = Chutes(race, field.draw(race, seed))
  var recording = Recording(start), rng = random.new(seed)
  as_played = straight_through(start, play_carelessly(edit recording, edit rng))
  for _ in 0..3 {
    beat = rng.below(as_played.size - 1)
    recording.seek(beat)
    expect recording.now() == as_played[beat]
    recording.advance()
    expect recording.now() == as_played[beat + 1]
    _ = play_carelessly(edit recording, edit rng)
  }

  expect recording.instants == as_played and not recording.is_practice()
}

test "a practice is the kept moves and the new ones, played straight through" (
  race: Race,
  seed: u32,
) {
  start = Chutes(race, field.draw(race, seed))
  var recording = Recording(start), rng = random.new(seed), takeovers = List<Int>()
  var inputs = play_carelessly(edit recording, edit rng)
  for _ in 0..3 {
    beat = rng.below(recording.last_beat())
    takeovers.push(beat)
    recording.seek(beat)
    recording.take_over()
    inputs.retain(made => made.0 <= beat)
    inputs += play_carelessly(edit recording, edit rng)
    expect recording.instants == straight_through(start, inputs)
    expect recording.practice_from == takeovers.min()
  }
}
