import ./helpers { play_out }

fn stars_unattended(take chutes: Chutes) -> Int {
  play_out(edit chutes)
  marking.results_of(chutes).stars
}

test "standing still earns one star at most" (race: Race, seed: u32) {
  expect stars_unattended(line_up(race, seed)) <= 1
}

test "a Fun Run that would win its stars by itself is drawn again" {
  expect stars_unattended(Chutes(:fun_run, field.draw(:fun_run, 2))) == 3
  for seed in 1..=100 { expect stars_unattended(line_up(:fun_run, seed)) <= 1 }
}

test "each race keeps its first field, and standing still earns one star at most there" {
  race = each(Race.all)
  expect line_up(race, 1).field == field.draw(race, 1)
  expect stars_unattended(line_up(race, 1)) <= 1
}

test "a seed repeats its runners, and no two seeds fall back on the same ones" {
  expect line_up(:fun_run, 2) == line_up(:fun_run, 2)
  orders = List.filled_by(30, seed => line_up(:fun_run, seed).field.runners.map(it => it.bib))
  expect Set.of(orders).size == 30
}
