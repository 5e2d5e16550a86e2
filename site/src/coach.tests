import test_tabs { BrowserTab, css, wait }
import ./entries
import ./helpers
import ./marking { results_of }
import ./page_helpers { Script, cards, head_marshal, play_keys, played, score, start, totals }
import ./playthroughs { crowded_lane }
import ./races { Race }

// Plays as a person might, who does one thing every so many beats.
fn coached(race: Race, seed: Int, beats_to_act: Int) -> Chutes {
  var chutes = entries.line_up(race, seed)
  while not chutes.is_over() {
    if chutes.beat % beats_to_act == 0 and advise(chutes) is some(advice) {
      chutes.obey(advice.command(chutes))
    }

    chutes.advance()
  }

  chutes
}

test "one piece of advice a second earns three stars in each race's first field" {
  expect results_of(coached(each(Race.all), 1, 4)).stars == 3
}

test "the Fun Runs that can't be won by standing still can be won by playing" (seed: u32) {
  expect results_of(coached(:fun_run, seed, 4)).stars == 3
}

// The coach doesn't plan ahead, and about one County field in a thousand swamps every lane at once.
test "taking the advice recovers the order of all who get into the funnel" (race: Race, seed: u32) {
  chutes = coached(race, seed, 2)
  true_order = chutes.field.runners.map(runner => runner.bib)
  expect helpers.posted_order(chutes)
    == true_order.filter(bib => not chutes.mishaps.has(:walked_off(bib)))
  expect race == :county or chutes.mishaps.is_empty()
}

test "the advice follows a switch from the full lane to the empty desk" {
  var chutes = helpers.procession(30), said = List<Text>()
  chutes.obey(:swing(3))
  while said.size < 3 {
    chutes.advance()
    if chutes.lanes[3].room() > 0 and chutes.open_lane == 3 { continue }
    advice = advise(chutes) else panic("the coach has nothing to say")
    said.push(advice.words(chutes))
    chutes.obey(advice.command(chutes))
  }

  expect said == [
    "Lane 4 is full. Swing the rope to lane 1.",
    "Record the switch: hand out card 2.",
    "Nobody is writing in lane 4. Send a volunteer to its desk.",
  ]
}

test "the last card is still worth a swing while it's in the marshal's hand" {
  var chutes = helpers.procession(40)
  chutes.obey(:swing(3))
  helpers.play_to_beat(edit chutes, 36)
  for turn in 1..=10 {
    chutes.obey(:swing(turn % 2))
    chutes.obey(:hand_card)
    helpers.play_to_beat(edit chutes, chutes.beat + 5)
  }

  // Lane 4 has had no volunteer, so it's still full.
  chutes.obey(:swing(3))
  chutes.obey(:hand_card)
  expect chutes.has_card_in_hand and chutes.cards_given == 11 and chutes.lanes[3].room() == 0
  expect advise(chutes) is some(:swing(_))
}

// Runners 2 and 3 go into lane 2 with no card. The last is in on beat 15, and written down on 34.
test "with everyone in a lane, the card is asked for until there's nobody left to pass it to" {
  var chutes = helpers.procession(3)
  helpers.play_to_beat(edit chutes, 7)
  chutes.obey(:swing(1))
  helpers.play_to_beat(edit chutes, each(15..=34))
  expect chutes.is_everyone_in_a_lane()
  expect advise(chutes) == if chutes.beat < 34 { some(Advice.hand_card) } else { none }

  // It's no use once it has been handed out, or once the rope has been away.
  for command in each([Command.hand_card, :hand_card], [Command.swing(2), :swing(1)]) {
    chutes.obey(command)
  }

  expect advise(chutes) is none
}

test "a late card isn't asked for when there's none left" {
  var chutes = helpers.procession(14)
  for turn in 1..=12 {
    helpers.play_to_beat(edit chutes, 2 + 5 * turn)
    chutes.obey(:swing(turn % 2))
    chutes.obey(:hand_card)
  }

  helpers.play_to_beat(edit chutes, 70)
  expect chutes.row_for_late_card() is not none and advise(chutes) != some(:hand_card)
}

test "the head marshal asks for the card after a swing, and stops once it's handed out"
    with test_tabs {
  tab = start("County Classic")
  wait(5s)
  tab.click("Lane 2")
  expect head_marshal(tab) == "Record the switch: hand out card 2."
  tab.click("Hand out a card")
  expect head_marshal(tab) == "All in hand. Watch the open lane fill."
}

test "once the cards have run out, the button and the head marshal say so" with test_tabs {
  tab = start("The Fun Run")
  wait(5s)
  for lane in [2, 1, 2, 1, 2] {
    tab.double_click("Lane {lane}")
    wait(2s)
  }

  tab.double_click("Lane 1")
  expect cards(tab) == "No cards, 0 left"
  expect head_marshal(tab) == "You're out of cards. Another swing would go unrecorded."
}

// Swings to lane 2 with a card at `since`, and hears of the blocked line on each beat to `until`.
fn swing_too_late(title: Str, since: Int, until: Int) -> BrowserTab {
  tab = played(title, [(since, "2c")], since)
  for _ in since..=until by 250 {
    expect head_marshal(tab) == "The line is blocked. Let the funnel clear."
    wait(250ms)
  }

  tab
}

test "the head marshal says that the line is blocked, until they have advice to give"
    with test_tabs {
  set_time_limit(3m)
  tab = swing_too_late("County Classic", 24_000, 26_500)
  expect head_marshal(tab) == "Lane 2 is full. Swing the rope to lane 3."
}

test "all is in hand again once the funnel is down to eight" with test_tabs {
  set_time_limit(3m)
  tab = swing_too_late("The Fun Run", 20_000, 21_250)
  expect head_marshal(tab) == "All in hand. Watch the open lane fill."
  wait(30s)
  expect score(tab) == ("28 of 28", 2) and totals(tab)[3] == "2.5 s"
}

test "the last card isn't gone until a runner has taken it" with test_tabs {
  script: Script = [(5000, "2c"), (7000, "1c"), (9000, "2c"), (11_000, "1c"), (13_000, "2c")]
  tab = played("The Fun Run", script, 13_000)
  for _ in 13_000..=14_000 by 250 {
    expect tab.texts(css(".marshal .held-card")) == ["6"] and cards(tab) == "Card 6 ready, 0 left"
    expect head_marshal(tab) == "All in hand. Watch the open lane fill."
    wait(250ms)
  }

  expect tab.count(css(".marshal .held-card")) == 0 and cards(tab) == "No cards, 0 left"
  expect tab.texts(css(".finisher .held-card")).has("6")
  expect head_marshal(tab) == "You're out of cards. Another swing would go unrecorded."
}

test "after the opening words, a swing is asked for only to a lane with room" with test_tabs {
  tab = start("The Fun Run")
  for _ in 0..=2750 by 250 {
    expect head_marshal(tab) == "Here they come. The first runner takes card 1 from you."
    wait(250ms)
  }

  expect head_marshal(tab) == "All in hand. Watch the open lane fill."
  play_keys(tab, [(13_000, "2c")], 3000, 16_750)
  for _ in 16_750..=18_000 by 250 {
    expect tab.texts(css(".room")) == ["3 free", "full"]
    expect head_marshal(tab) == "There's little room anywhere. Hold on."
    wait(250ms)
  }

  expect tab.texts(css(".room")) == ["4 free", "full"]
  expect head_marshal(tab) == "Lane 2 is full. Swing the rope to lane 1."
}

test "a card is asked for first, then a swing, then friends, and then a stall" with test_tabs {
  tab = played("Four Schools Cup", crowded_lane, 24_500)
  expect head_marshal(tab) == "Record the switch: hand out card 2."
  for (key, said) in [
    ("c", "Lane 2 is full. Swing the rope to lane 1."),
    ("1", "Record the switch: hand out card 3."),
    ("c", "Two friends are about to swap places. Stop them!"),
    ("f", "Number 15 has stalled, and is blocking the lane."),
    ("t", "All in hand. Watch the open lane fill."),
  ] {
    tab.press(key)
    expect head_marshal(tab) == said
  }
}
