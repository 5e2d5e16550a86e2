import ./field
import ./helpers
import ./marking
import ./races { Race }

// Plays as a person might, who does one thing every so many beats.
fn coached(event: Race, seed: Int, beats_to_act: Int) -> Chutes {
  var race = Chutes(event, field.draw(event, seed))
  while not race.is_over() {
    if race.beat % beats_to_act == 0 and advise(race) is some(advice) {
      race.obey(advice.command(race))
    }

    race.advance()
  }

  race
}

fn stars(race: Chutes) -> Int {
  marking.mark(race.post(), race.field).stars(race.beats_blocked)
}

test "one piece of advice a second earns three stars in each race's first field" {
  expect stars(coached(each(Race.all), 1, 4)) == 3
}

// The coach doesn't plan ahead, and about one County field in a thousand swamps every lane at once.
test "taking the advice recovers the order of all who get into the funnel" (
  event: Race,
  seed: u32,
) {
  race = coached(event, seed, 2)
  true_order = race.field.runners.map(runner => runner.bib)
  expect helpers.posted_order(race)
    == true_order.filter(bib => not race.mishaps.has(:walked_off(bib)))
  expect event == :county or race.mishaps.is_empty()
}

test "standing still earns one star at most" {
  event = each(Race.all)
  var race = Chutes(event, field.draw(event, 1))
  helpers.play_out(edit race)
  expect stars(race) <= 1
}

test "the advice follows a switch from the full lane to the empty desk" {
  var race = helpers.procession(30), said = List<Text>()
  race.obey(:swing(3))
  while said.size < 3 {
    race.advance()
    if race.lanes[3].room() > 0 and race.open_lane == 3 { continue }
    advice = advise(race) else panic("the coach has nothing to say")
    said.push(advice.words(race))
    race.obey(advice.command(race))
  }

  expect said == [
    "Lane 4 is full. Swing the rope to lane 1.",
    "Record the switch: hand out card 2.",
    "Nobody is writing in lane 4. Send a volunteer to its desk.",
  ]
}
