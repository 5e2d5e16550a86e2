// A race, with every beat of it kept as the marshal left it.
import ./chutes { Chutes, Command }

// All that there is to know about one beat. `picked` is a volunteer whom the player has singled out
// to be moved next.
pub data Instant { chutes: Chutes, picked: Int? = none }

// `beat` is the one that's on show. `practice_from` is the earliest beat on which the race has been
// taken over, and is none for a real run.
pub type Recording {
  pub readonly instants: List<Instant>,
  pub readonly beat: Int = 0,
  pub readonly practice_from: Int? = none,
}
  // No beat is missing or out of its place, and a race that's still being run shows its latest.
  claim every i, instant in @instants { instant.chutes.beat == i }
  claim 0 <= @beat < @instants.size
  claim @beat == @instants.size - 1 or @instants[@instants.size - 1].chutes.is_over()

  // A beat that has passed is never rewritten, and only taking over drops any.
  claim every method except [take_over] {
    old @instants.size <= @instants.size
      and @practice_from == old @practice_from
      and every i in 0..old @instants.size - 1 { identical(@instants[i], (old @instants)[i]) }
  }

  // Watching changes nothing.
  claim every method except [take_over] {
    if old @is_complete() { identical(@instants, old @instants) }
  }

  // A second try can't pass for a real run.
  claim every method {
    if old @is_practice() or @instants.size < old @instants.size { @is_practice() }
  }

pub fn Recording.new(start: Chutes) -> Recording {
  require start.beat == 0
  claim result.instants.size == 1 and identical(result.instants[0].chutes, start)
  claim result.practice_from is none

  Recording { instants: [Instant { chutes: start }] }
}

pub fn Recording.now(self) -> read Instant { @instants[@beat] }

pub fn Recording.last_beat(self) -> Int { @instants.size - 1 }

// The race as far as it has been run.
pub fn Recording.outcome(self) -> read Chutes { @instants[@last_beat()].chutes }

pub fn Recording.is_complete(self) -> Bool { @outcome().is_over() }

pub fn Recording.is_practice(self) -> Bool { @practice_from is not none }

pub fn Recording.obey(edit self, command: Command) {
  claim @beat == old @beat and @now().picked == old @now().picked
  claim if not old @is_complete() {
    identical(@now().chutes, after_command(old @now().chutes, command))
  }

  if not @is_complete() { @instants[@beat].chutes.obey(command) }
}

pub fn Recording.pick(edit self, volunteer: Int?) {
  if not @is_complete() { @instants[@beat].picked = volunteer }
}

// Runs the next beat, or just shows it if it has been run already.
pub fn Recording.advance(edit self) {
  claim @beat == old @beat + Int(not old @now().chutes.is_over())
  claim if not old @is_complete() {
    identical(@now().chutes, after_beat(old @now().chutes))
      and @now().picked == old @now().picked
      and identical(@instants[old @beat], old @now())
  }

  if @now().chutes.is_over() { return }
  if not @is_complete() {
    var next = copy @now()
    next.chutes.advance()
    @instants.push(next)
  }

  @beat += 1
}

pub fn Recording.seek(edit self, beat: Int) {
  require @is_complete() and 0 <= beat <= @last_beat()
  claim identical(@now(), (old @instants)[beat]) and @now().chutes.beat == beat

  @beat = beat
}

pub fn Recording.can_take_over(self) -> Bool { @beat < @last_beat() }

// Drops all that came after the beat on show, so that the race can be run on from there.
pub fn Recording.take_over(edit self) {
  require @can_take_over()
  claim @beat == old @beat and identical(@instants[..], (old @instants)[..=@beat])
  claim @practice_from is some(from) and from <= @beat
  claim if old @practice_from is some(earlier) and earlier < @beat {
    @practice_from == some(earlier)
  } else {
    @practice_from == some(@beat)
  }

  @instants.truncate(@beat + 1)
  @practice_from = min(@beat, @practice_from else @beat)
}

// These two say what a race does when it isn't being recorded, and only the claims use them.
fn after_command(take chutes: Chutes, command: Command) -> Chutes {
  chutes.obey(command)
  chutes
}

fn after_beat(take chutes: Chutes) -> Chutes {
  chutes.advance()
  chutes
}
