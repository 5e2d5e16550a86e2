// A marshal who plays at random.
import random { Rng }
import ./chutes { Chutes, Command }

// Each number is the chance of doing that on a beat. `swings_again` is the chance of following one
// swing with another at once. With `lanes_used`, the rope goes only to that many of the lanes.
pub data CarelessMarshal {
  swings: F64,
  cards: F64,
  calls: F64 = 0.1,
  swings_again: F64 = 0.0,
  sends: F64 = 0.0,
  attends: F64 = 0.0,
  lanes_used: Int? = none,
}

// What they do on one beat, which is usually nothing and sometimes several things. The checksums of
// the results depend on the order in which the random numbers are drawn here.
pub fn CarelessMarshal.commands(self, edit rng: Rng, chutes: Chutes) -> List<Command> {
  var commands = List<Command>()
  lanes = @lanes_used else chutes.lanes.size
  lane = rng.below(lanes)
  if happens(edit rng, @swings) {
    commands.push(:swing(lane))
    while happens(edit rng, @swings_again) { commands.push(:swing(rng.below(lanes))) }
  }

  if happens(edit rng, @cards) { commands.push(:hand_card) }
  if happens(edit rng, @sends) {
    commands.push(:send(rng.below(chutes.crew.size), rng.below(chutes.lanes.size)))
  }

  if happens(edit rng, @calls) {
    is_reversed = rng.chance(0.5)
    if chutes.photo_to_call() is some(finish) {
      commands.push(:call_first(if is_reversed { finish.behind } else { finish.ahead }))
    }
  }

  if happens(edit rng, @attends) and chutes.holdups.first() is some(holdup) {
    commands.push(:attend(holdup.bib))
  }

  commands
}

// What never happens draws no number, so a new habit leaves the other marshals' races as they were.
fn happens(edit rng: Rng, chance: F64) -> Bool { chance > 0.0 and rng.chance(chance) }
