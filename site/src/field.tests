import sim
import tasks

test "a field has every number once, and no two names alike" (race: Race, seed: u32) {
  runners = draw(race, seed).runners
  expect runners.map(runner => runner.bib).sorted() == List.filled_by(race.runners, i => i + 1)
  expect Set.of(runners.map(runner => runner.name)).size == race.runners
}

test "a field has the troubles that its race promises" (race: Race, seed: u32) {
  runners = draw(race, seed).runners
  expect races.troubles(race) == races.Troubles {
    tired: runners.count(runner => runner.quirk == :tired),
    friends: runners.count(runner => runner.quirk == :friend_of_next),
    close: runners.count(runner => runner.quirk is :close_to_next(_)),
  }
}

test "only a close finish is too close to see, and no pairs overlap" (race: Race, seed: u32) {
  runners = draw(race, seed).runners
  expect runners.last()?.quirk == some(Quirk.steady)
  for place in 1..runners.size {
    (ahead, behind) = (runners[place - 1], runners[place])
    expect (behind.time - ahead.time < 200) == (ahead.quirk is :close_to_next(_))
    expect ahead.quirk == :steady or behind.quirk == :steady
    if ahead.quirk == :friend_of_next { expect ahead.school == behind.school }
  }
}

test "a seed repeats its field, and another seed doesn't" {
  expect draw(:county, 1) == draw(:county, 1)
  expect draw(:county, 1) != draw(:county, 2)
}

test "a dead heat is split, in the order given" {
  runner = Runner { bib: 2, name: "Ada", school: :ashgrove, time: 500 }
  field = Field([runner, Runner { ..runner, bib: 1 }])
  expect field.runners.map(it => (it.bib, it.time)) == [(2, 500), (1, 501)]
}

fn wearing(bibs: [Bib]) -> List<Runner> {
  bibs.map(bib => Runner { bib, name: "Ada", school: :ashgrove, time: 500 })
}

fn is_refused(finishers: [Runner]) -> Bool {
  sim.allow_panics(1)
  _ = tasks.isolated(() => Field(finishers)) catch _ { return true }
  false
}

test "a field is refused unless each number from 1 up is worn once" {
  expect not is_refused(wearing([2, 3, 1])) and not is_refused([])
  expect is_refused(wearing([1, 1])) and is_refused(wearing([2, 1, 2]))
  expect is_refused(wearing([0, 1])) and is_refused(wearing([1, 3]))
}

fn with_quirks(quirks: [Quirk]) -> List<Runner> {
  List.filled_by(quirks.size, i => Runner { ..wearing([i + 1])[0], quirk: quirks[i] })
}

test "a field is refused if a pair has no second runner, or shares them with another trouble" {
  pair = each(Quirk.friend_of_next, :close_to_next(true))
  expect not is_refused(with_quirks([:tired, pair, :steady, pair, :steady]))
  expect is_refused(with_quirks([:steady, pair]))
  expect is_refused(with_quirks([pair, each(Quirk.tired, :close_to_next(false)), :steady]))
}
