import ./entries
import ./helpers { stars }
import ./races { Race }

// Plays as a person might, who does one thing every so many beats.
fn coached(event: Race, seed: Int, beats_to_act: Int) -> Chutes {
  var race = entries.line_up(event, seed)
  while not race.is_over() {
    if race.beat % beats_to_act == 0 and advise(race) is some(advice) {
      race.obey(advice.command(race))
    }

    race.advance()
  }

  race
}

test "one piece of advice a second earns three stars in each race's first field" {
  expect stars(coached(each(Race.all), 1, 4)) == 3
}

test "the Fun Runs that can't be won by standing still can be won by playing" (seed: u32) {
  expect stars(coached(:fun_run, seed, 4)) == 3
}

// The coach doesn't plan ahead, and about one County field in a thousand swamps every lane at once.
test "taking the advice recovers the order of all who get into the funnel" (
  event: Race,
  seed: u32,
) {
  race = coached(event, seed, 2)
  true_order = race.field.runners.map(runner => runner.bib)
  expect helpers.posted_order(race)
    == true_order.filter(bib => not race.mishaps.has(:walked_off(bib)))
  expect event == :county or race.mishaps.is_empty()
}

test "the advice follows a switch from the full lane to the empty desk" {
  var race = helpers.procession(30), said = List<Text>()
  race.obey(:swing(3))
  while said.size < 3 {
    race.advance()
    if race.lanes[3].room() > 0 and race.open_lane == 3 { continue }
    advice = advise(race) else panic("the coach has nothing to say")
    said.push(advice.words(race))
    race.obey(advice.command(race))
  }

  expect said == [
    "Lane 4 is full. Swing the rope to lane 1.",
    "Record the switch: hand out card 2.",
    "Nobody is writing in lane 4. Send a volunteer to its desk.",
  ]
}
