import random
import ./field
import ./races { Race }

type Move = give(Command) | pick(volunteer: Int?)

// What a careless marshal does on one beat, which is usually nothing and sometimes several things.
fn careless_moves(edit rng: random.Rng, race: Chutes) -> List<Move> {
  var moves = List<Move>()
  (lanes, crew) = (race.lanes.size, race.crew.size)
  if rng.chance(0.06) { moves.push(:give(:swing(rng.below(lanes)))) }
  if rng.chance(0.2) { moves.push(:give(:hand_card)) }
  if rng.chance(0.05) { moves.push(:pick(rng.below(crew))) }
  if rng.chance(0.05) {
    moves += [:give(:send(rng.below(crew), rng.below(lanes))), :pick(none)]
  }

  if rng.chance(0.1) and race.holdups.first() is some(holdup) {
    moves.push(:give(:attend(holdup.bib)))
  }

  if rng.chance(0.1) and race.photo_to_call() is some(finish) {
    moves.push(:give(:call_first(if rng.chance(0.5) { finish.ahead } else { finish.behind })))
  }

  moves
}

// Plays to the end, and returns each move with its beat.
fn play_carelessly(edit recording: Recording, edit rng: random.Rng) -> List<(Int, Move)> {
  var made = List<(Int, Move)>()
  while not recording.now().race.is_over() {
    for move in careless_moves(edit rng, recording.now().race) {
      made.push((recording.beat, move))
      match move {
        :give(command) => recording.obey(command)
        :pick(volunteer) => recording.pick(volunteer)
      }
    }

    recording.advance()
  }

  made
}

// The plain model: each beat of a race that's played straight through, with no Recording.
fn straight_through(start: Chutes, moves: [(Int, Move)]) -> List<Instant> {
  var race = start, picked: Int? = none, seen = List<Instant>()
  loop {
    for (beat, move) in moves {
      if beat != race.beat { continue }
      match move {
        :give(command) => race.obey(command)
        :pick(volunteer) => picked = volunteer
      }
    }

    seen.push(Instant { race, picked })
    if race.is_over() { return seen }
    race.advance()
  }
}

test "each beat is kept with all that was done on it" (race: Race, seed: u32) {
  start = Chutes(race, field.draw(race, seed))
  var recording = Recording(start), rng = random.new(seed)
  moves = play_carelessly(edit recording, edit rng)
  expect recording.instants == straight_through(start, moves)
}

test "a replay shows each beat as it was, and nothing done in it counts" (race: Race, seed: u32) {
  start = Chutes(race, field.draw(race, seed))
  var recording = Recording(start), rng = random.new(seed)
  as_played = straight_through(start, play_carelessly(edit recording, edit rng))
  for _ in 0..3 {
    beat = rng.below(as_played.size - 1)
    recording.seek(beat)
    expect recording.now() == as_played[beat]
    recording.advance()
    expect recording.now() == as_played[beat + 1]
    _ = play_carelessly(edit recording, edit rng)
  }

  expect recording.instants == as_played and not recording.is_practice()
}

test "a practice is the kept moves and the new ones, played straight through" (
  race: Race,
  seed: u32,
) {
  start = Chutes(race, field.draw(race, seed))
  var recording = Recording(start), rng = random.new(seed), takeovers = List<Int>()
  var moves = play_carelessly(edit recording, edit rng)
  for _ in 0..3 {
    beat = rng.below(recording.last_beat())
    takeovers.push(beat)
    recording.seek(beat)
    recording.take_over()
    moves.retain(made => made.0 <= beat)
    moves += play_carelessly(edit recording, edit rng)
    expect recording.instants == straight_through(start, moves)
    expect recording.practice_from == takeovers.min()
  }
}
