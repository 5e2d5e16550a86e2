// A race, with every beat of it kept as the marshal left it.
import ./chutes { Chutes, Command }

// All that there is to know about one beat. `picked` is a volunteer whom the player has singled out
// to be moved next.
pub data Instant { race: Chutes, picked: Int? = none }

// `beat` is the one that's on show. `practice_from` is the earliest beat on which the race has been
// taken over, and is none for a real run.
pub type Recording {
  pub readonly instants: List<Instant>,
  pub readonly beat: Int = 0,
  pub readonly practice_from: Int? = none,
}

pub fn Recording.new(start: Chutes) -> Recording {
  require start.beat == 0

  Recording { instants: [Instant { race: start }] }
}

pub fn Recording.now(self) -> read Instant { @instants[@beat] }

pub fn Recording.last_beat(self) -> Int { @instants.size - 1 }

// The race as far as it has been run.
pub fn Recording.outcome(self) -> read Chutes { @instants[@last_beat()].race }

pub fn Recording.is_complete(self) -> Bool { @outcome().is_over() }

pub fn Recording.is_practice(self) -> Bool { @practice_from is not none }

pub fn Recording.obey(edit self, command: Command) {
  if not @is_complete() { @instants[@beat].race.obey(command) }
}

pub fn Recording.pick(edit self, volunteer: Int?) {
  if not @is_complete() { @instants[@beat].picked = volunteer }
}

// Runs the next beat, or just shows it if it has been run already.
pub fn Recording.advance(edit self) {
  if @now().race.is_over() { return }
  if not @is_complete() {
    var next = copy @now()
    next.race.advance()
    @instants.push(next)
  }

  @beat += 1
}

pub fn Recording.seek(edit self, beat: Int) {
  require @is_complete() and 0 <= beat <= @last_beat()

  @beat = beat
}

pub fn Recording.can_take_over(self) -> Bool { @beat < @last_beat() }

// Drops all that came after the beat on show, so that the race can be run on from there.
pub fn Recording.take_over(edit self) {
  require @can_take_over()

  @instants.truncate(@beat + 1)
  @practice_from = min(@beat, @practice_from else @beat)
}
