import ./helpers { procession }

test "each thing that happens sounds once" {
  var race = procession(24, quirks: [(1, :tired), (6, :close_to_next(false))])
  var heard = List<Cue>()
  while not race.is_over() {
    before = tally(race)
    if race.beat == 20 { race.obey(:swing(3)) }
    if race.beat == 21 { race.obey(:hand_card) }
    race.advance()
    heard += between(before, tally(race))
  }

  expect heard == [:holdup, :swing, :card, :shutter, :blockage]
}
