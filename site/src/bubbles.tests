import random
import ./field { Quirk }
import ./helpers
import ./records { Bib }

// Far more runners stop than in a real field, and the rope parts friends so that they meet
// anywhere.
test "no two bubbles share a berth, or need one beyond the three" (seed: u32) {
  var rng = random.new(seed), quirks = List<(Bib, Quirk)>()
  for bib in 1..40 by 2 {
    quirks.push((bib, if rng.chance(0.3) { :tired } else { :friend_of_next }))
  }

  var race = helpers.procession(40, quirks)
  while not race.is_over() {
    if rng.chance(0.15) { race.obey(:swing(rng.below(2))) }
    for holdup in copy race.holdups {
      if rng.chance(0.05) { race.obey(:attend(holdup.bib)) }
    }

    race.advance()
    expect race.holdups.all(it => 0 <= berth(it) <= 2)
    expect Set.of(race.holdups.map(it => (it.lane, berth(it)))).size == race.holdups.size
  }
}
