import ./helpers { procession }

test "each thing that happens sounds once" {
  var chutes = procession(24, quirks: [(1, :tired), (6, :close_to_next(false))])
  var heard = List<Cue>()
  while not chutes.is_over() {
    before = tally(chutes)
    if chutes.beat == 20 { chutes.obey(:swing(3)) }
    if chutes.beat == 21 { chutes.obey(:hand_card) }
    chutes.advance()
    heard += between(before, tally(chutes))
  }

  expect heard == [:holdup, :swing, :card, :shutter, :blockage]
}
