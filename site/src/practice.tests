import test_tabs { BrowserTab, css, wait }
import ./page_helpers {
  desks, go_to, notes, open_lane, play_keys, played, score, sheet, stars, take_over_at,
}
import ./playthroughs { county_with_wrong_call, fun_run_missing_a_card, perfect_county }

with test_tabs

fn mentions_practice(tab: BrowserTab) -> Bool { tab.screen().lower_ascii().contains("practice") }

// The results of a practice that hands out the card which the real run missed.
fn practice_with_the_card() -> BrowserTab {
  tab = fun_run_missing_a_card()
  take_over_at(tab, 13_000)
  tab.press("c")
  expect tab.is_visible("Practice") and not tab.is_visible("Replay")
  wait(40s)
  tab
}

test "a practice keeps the earlier moves, drops the later ones, and saves no stars" {
  tab = practice_with_the_card()
  lines = sheet(tab, 2)
  expect lines.size == 17 and lines[..2] == ["Card 2", "12"] and lines[16] == "20"
  expect score(tab) == ("28 of 28", 3) and tab.is_visible("Practice, from 13.00 s")
  expect tab.is_visible("The real run: 19 of 28 in order") and stars(tab, ".practice") == 0
  tab.click("All races")
  expect stars(tab, "ol") == 0
  tab.reload()
  expect stars(tab, "ol") == 0
}

test "a practice can be taken over, even before it began, and the real run stays as it was" {
  set_time_limit(3m)
  tab = practice_with_the_card()
  tab.click("Watch it again")
  go_to(tab, 20_000)
  expect open_lane(tab) == ["2"] and sheet(tab, 2) == ["Card 2", "12", "21"]
  tab.click("Take over")
  wait(40s)
  expect score(tab) == ("28 of 28", 3) and tab.is_visible("Practice, from 13.00 s")

  take_over_at(tab, 10_000)
  wait(50s)
  expect score(tab) == ("28 of 28", 1) and tab.is_visible("Practice, from 10.00 s")
  expect tab.is_visible("The real run: 19 of 28 in order")
  expect notes(tab) == ["19.00 s The queue stood on the finish line for 5.3 s."]

  tab.click("Back to the real run")
  expect score(tab) == ("19 of 28", 0) and not mentions_practice(tab) and tab.is_focused(css("h1"))
  tab.click("Watch it again")
  go_to(tab, 18_000)
  expect open_lane(tab) == ["2"]
  tab.press("right")
  expect open_lane(tab) == ["1"]

  // The practices that were left behind didn't lead to this one.
  tab.click("Take over")
  wait(30s)
  expect score(tab) == ("19 of 28", 0) and tab.is_visible("Practice, from 18.25 s")
}

test "a race that's begun again from a practice is a real run, and its stars are saved" {
  set_time_limit(3m)
  tab = practice_with_the_card()
  if each("results", "pause") == "results" {
    tab.click("Run it again")
  } else {
    take_over_at(tab, 5000)
    tab.press("p")
    tab.click("Start over")
  }

  tab.click("Start the race")
  play_keys(tab, [(13_000, "2c")], 0, 14_000)
  expect not mentions_practice(tab)
  wait(40s)
  expect score(tab) == ("28 of 28", 3) and not mentions_practice(tab)

  // It's the one that a practice is set beside from now on.
  take_over_at(tab, 0)
  wait(1m)
  expect score(tab) == ("28 of 28", 1) and tab.is_visible("Practice, from 0.00 s")
  expect tab.is_visible("The real run: 28 of 28 in order") and stars(tab, ".practice") == 3
  tab.reload()
  expect stars(tab, "ol") == 3
}

test "new runners and the next race are real runs too" {
  set_time_limit(3m)
  tab = practice_with_the_card()
  tab.click(each("New runners", "Next race"))
  tab.click("Start the race")
  wait(80s)
  expect tab.is_visible("As posted") and not mentions_practice(tab)
}

test "a race can be taken over on its last quarter second, but not at its end" {
  tab = fun_run_missing_a_card()
  tab.click("Watch it again")
  go_to(tab, 34_750)
  expect tab.is_disabled("Take over")
  tab.press_in("Take over", "enter")
  expect tab.is_visible("Replay")
  tab.press("left")
  tab.press("enter")
  wait(1s)
  expect score(tab) == ("19 of 28", 0) and tab.is_visible("Practice, from 34.50 s")
}

test "a replay that's playing can be taken over, and a pause doesn't make it a real run" {
  tab = fun_run_missing_a_card()
  tab.click(css(".notes button"))
  tab.click("Play")
  wait(3s)
  tab.click("Take over")
  tab.click("Hand out a card")
  tab.press("p")
  tab.click("Carry on")
  wait(40s)
  expect score(tab) == ("28 of 28", 3) and tab.is_visible("Practice, from 13.00 s")
  tab.click("Watch it again")
  tab.click("Play")
  wait(50s)
  tab.click("Results")
  expect tab.is_visible("Practice, from 13.00 s")
  tab.click("Back to the real run")
  tab.click("All races")
  expect stars(tab, "ol") == 0
}

test "a volunteer who was singled out is in the replay too, and after taking over" {
  set_time_limit(3m)
  tab = played("Junior Trials", [(2000, "q"), (3000, "q")], 70_000)
  tab.click("Watch it again")
  for (time, name) in [(1750, "Mr Hale"), (3000, "Mr Hale"), (2000, "Mrs Obi")] {
    go_to(tab, time)
    expect desks(tab)[2] == "Send {name}"
  }

  tab.click("Take over")
  tab.press("e")
  expect desks(tab)[1..] == ["Mr Hale", "Mrs Obi"]
}

test "a photograph's time and the second without calls carry on, and it can be called afresh" {
  set_time_limit(3m)
  tab = played("County Classic", county_with_wrong_call, 80_000)
  expect score(tab) == ("89 of 90", 2)
  expect notes(tab) == ["35.50 s Number 14 beat 84, but their photograph was called the other way."]

  take_over_at(tab, 36_500)
  expect (tab.attribute(css(".fuse"), "style") else "").contains("90%")
  for _ in 0..2 {
    expect tab.attribute("14 was first", "aria-disabled") == some("true")
    tab.press("a")
    wait(250ms)
  }

  expect tab.is_visible("14 was first")
  tab.press("a")
  expect not tab.is_visible("Who was first?")
  play_keys(tab, perfect_county, 37_000, 80_000)
  expect score(tab) == ("90 of 90", 3) and stars(tab, ".practice") == 2

  tab.click("Back to the real run")
  take_over_at(tab, 37_000)
  expect not tab.is_visible("Who was first?")
  tab.reload()
  expect stars(tab, "ol") == 2
}
