import test_tabs { BrowserTab, css, wait }
import ./page_helpers {
  clock, counts, go_to, head_marshal, notes, open_lane, play_keys, played, sheet, start, totals,
}
import ./playthroughs { county_with_wrong_call, fun_run_missing_a_card }

with test_tabs

fn replay_of_missed_card() -> BrowserTab {
  tab = fun_run_missing_a_card()
  tab.click("Watch it again")
  tab
}

test "a note opens the replay three seconds before it, and each step shows what was done on it" {
  tab = fun_run_missing_a_card()
  expect notes(tab) == ["13.00 s 9 runners went into lane 2 with no card for the switch."]
  tab.click(css(".notes button"))
  wait(2s)
  expect tab.is_visible("Replay") and clock(tab) == "10.00 s"
  expect counts(tab) == ["8/28", "2", "0.0 s"]
  expect sheet(tab, 1) == ["Card 1", "16", "3"] and sheet(tab, 2).is_empty()

  for _ in 0..12 { tab.press("right") }
  expect clock(tab) == "13.00 s" and open_lane(tab) == ["2"]
  expect head_marshal(tab) == "Record the switch: hand out card 2."
  expect (tab.attribute(css(".way"), "d") else "").ends_with("566 374")
  tab.press("left")
  expect clock(tab) == "12.75 s" and open_lane(tab) == ["1"]
  expect (tab.attribute(css(".way"), "d") else "").ends_with("566 258")
}

test "a note at three seconds opens the replay at the start" {
  tab = start("The Fun Run")

  // A rope that never stops swinging keeps even the winner in the funnel.
  for turn in 1..=63 {
    tab.press("{turn % 2 + 1}")
    wait(1s)
  }

  expect notes(tab)[0] == "3.00 s 11 runners never got out of the funnel."
  tab.press_in(css(".notes li:first-child button"), "enter")
  expect clock(tab) == "0.00 s" and tab.is_focused("Play")
}

// All the words on the page, and where each runner and volunteer is drawn.
fn everything(tab: BrowserTab) -> List<Text> {
  var seen: List<Text> = [tab.screen()]
  for i in 1..=tab.count(css(".picture > svg > g")) {
    seen.push(tab.attribute(css(".picture > svg > g:nth-of-type({i})"), "transform") else "")
  }

  seen
}

test "a moment looks the same whether it's played up to or come back to" {
  set_time_limit(3m)
  tab = replay_of_missed_card()
  expect clock(tab) == "0.00 s"
  tab.press("p")
  wait(20s)
  tab.click("Stop")
  wait(1s)
  expect clock(tab) == "20.00 s" and counts(tab) == ["26/28", "11", "0.0 s"]
  expect sheet(tab, 2) == ["12", "21"]
  played = everything(tab)

  tab.click("Play")
  wait(30s)
  expect clock(tab) == "34.75 s" and tab.is_disabled("Play")
  go_to(tab, 20_000)
  expect everything(tab) == played
}

test "the race's own keys and controls do nothing, and the results are the same afterward" {
  set_time_limit(3m)
  tab = fun_run_missing_a_card()
  results = tab.screen()
  expect totals(tab) == ["19 of 28", "0", "9", "0.0 s"]
  tab.click("Watch it again")
  for time in [13_000, 20_000, 34_750] {
    go_to(tab, time)
    before = everything(tab)
    for key in "c21qwtfaz".chars {
      tab.press("{key}")
      expect everything(tab) == before
    }

    expect ["Lane 1", "Lane 2", "Desk 1", "Hand out a card"].all(it => tab.is_disabled(it))
  }

  go_to(tab, 5000)
  tab.click("Play")
  tab.click("Results")
  wait(1m)
  expect tab.screen() == results
}

test "a step is a quarter second wherever the focus is, stops the replay, and stays in the race" {
  tab = replay_of_missed_card()
  tab.press("left")
  expect clock(tab) == "0.00 s" and tab.is_disabled("Step back")
  tab.click("Step forward")
  tab.press_in("Moment in the race", "right")
  expect clock(tab) == "0.50 s"
  tab.click("Play")
  wait(2s)
  tab.click("Step back")
  wait(2s)
  expect clock(tab) == "2.25 s"
  go_to(tab, 34_750)
  tab.press("right")
  tab.press("p")
  wait(1s)
  expect clock(tab) == "34.75 s" and tab.is_disabled("Step forward") and tab.is_visible("Play")
}

test "an arrow that's held down keeps stepping, but P counts once" {
  tab = replay_of_missed_card()
  for key in ["right", "p"] {
    tab.key_down(key)
    tab.key_repeat(key)
    tab.key_up(key)
  }

  wait(1s)
  expect clock(tab) == "1.50 s"
}

test "at a relaxed pace, ten seconds are six of the replay's" {
  tab = start("The Fun Run")
  tab.press("p")
  tab.click("Relaxed pace")
  tab.click("Carry on")
  wait(80s)
  tab.click("Watch it again")
  tab.click("Play")
  wait(10s)
  expect clock(tab) == "6.00 s"
}

test "at either pace, a replay hurries once everyone's in a lane" {
  tab = played("The Fun Run", [(13_000, "2c")], 13_000)
  if each("usual", "relaxed") == "relaxed" {
    tab.press("p")
    tab.click("Relaxed pace")
    tab.click("Carry on")
  }

  wait(1m)
  tab.click("Watch it again")
  go_to(tab, 30_000)
  expect head_marshal(tab) == "That's everyone in. Now to empty the lanes."
  tab.click("Play")
  wait(2s)
  expect clock(tab) == "35.00 s"
  wait(10s)
  expect clock(tab) == "40.75 s" and tab.is_disabled("Play")
}

test "the slider has a mark for each note, and a mouse or a finger on one finds its moment" {
  set_time_limit(3m)
  tab = start("County Classic")
  wait(2m)
  tab.click("Watch it again")
  slider = tab.bounding_box("Moment in the race")
  var found = List<Text>()
  for i, mark in tab.bounding_boxes(css(".mark")) {
    x = mark.x + mark.width / 2.0 - slider.x
    if i % 2 == 0 {
      tab.point_at("Moment in the race", x, 10.0)
      tab.pointer_down()
      tab.pointer_up()
    } else {
      tab.finger_down("Moment in the race", x, 10.0)
      tab.finger_up()
    }

    found.push(clock(tab))
  }

  expect found == ["11.75 s", "22.50 s", "25.50 s", "29.00 s"]
  tab.press_in("Moment in the race", "right")
  expect clock(tab) == "29.25 s"

  // A finger on a lane does nothing.
  (ground, lane) = (tab.bounding_box(css(".picture")), tab.bounding_box("Lane 2"))
  tab.finger_down(css(".picture"), lane.x - ground.x + 50.0, lane.y - ground.y + 20.0)
  tab.finger_up()
  expect open_lane(tab) == ["1"]
}

// The counts, the advice, the cards, the lanes, the desks, the photograph and the sheets.
fn race_in_words(tab: BrowserTab) -> List<Text> {
  tab.texts(css("header dd, .forecast, .coaching, fieldset button, .more, .sheet"))
    + tab.texts(css("fieldset :is([aria-pressed=true], [aria-disabled=true])"))
}

test "stepping back through a busy race shows just what the page showed as it was played" {
  set_time_limit(3m)
  tab = played("County Classic", county_with_wrong_call, 30_000)
  var as_played = List<List<Text>>()
  for time in 30_000..40_000 by 250 {
    play_keys(tab, county_with_wrong_call, time, time + 250)
    as_played.push(race_in_words(tab))
  }

  wait(1m)
  tab.click("Watch it again")
  go_to(tab, 40_000)
  for shown in reverse as_played {
    expect race_in_words(tab) == shown
    tab.press("left")
  }
}

test "random use never breaks a replay" {
  set_time_limit(3m)
  tab = replay_of_missed_card()
  go_to(tab, 30_000)
  tab.run_random_steps(60)
}
