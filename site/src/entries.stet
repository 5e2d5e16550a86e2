// Chooses who runs in a race. The funnel and one lane can soak up a gentle field with no help from
// the marshal, so a field isn't entered until it has been tried with nobody on the rope.
import random
import ./chutes { Chutes }
import ./field { Field }
import ./marking { Stars }
import ./races { Race }

// The same race and seed always give the same runners. About one Fun Run field in nine will do, and
// nearly any field of the other races.
pub fn line_up(race: Race, seed: Int) -> Chutes {
  claim stars_for_standing_still(result) <= 1
  claim result.race == race and result.field.runners.size == race.runners and result.beat == 0

  var spare_seeds = random.new(seed), next_seed = seed
  loop {
    start = Chutes(race, field.draw(race, next_seed))
    if stars_for_standing_still(start) <= 1 { return start }
    next_seed = spare_seeds.below(Int.max_value())
  }
}

fn stars_for_standing_still(start: Chutes) -> Stars {
  var chutes = start
  while not chutes.is_over() { chutes.advance() }
  marking.results_of(chutes).stars
}
