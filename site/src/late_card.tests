import test_tabs { BrowserTab, css, open_tab, wait }
import ./page_helpers {
  go_to, head_marshal, notes, numbers, play_keys, played, score, sheet, take_over_at, totals,
}
import ./playthroughs { amended, fun_run_missing_a_card, perfect_county }

with test_tabs

// The number of each runner who's drawn with a card in their hand, and then the card's.
fn holders(tab: BrowserTab) -> List<Int> {
  numbers(tab, ".finisher:has(.held-card) :is(.bib-number, .marker-number)")
}

// The results of the Fun Run whose one swing, to lane 2 at 13 s, has its card.
fn expect_all_recovered(tab: BrowserTab) {
  wait(40s)
  expect sheet(tab, 2).join(" ") == "Card 2 12 21 19 26 28 24 11 18 9 2 4 17 10 27 15 20"
  expect score(tab) == ("28 of 28", 3) and notes(tab).is_empty()
}

test "the briefing says that a late card is passed up the lane" {
  tab = open_tab("/")
  tab.click("The Fun Run")
  expect tab.has_text(css("dialog"), "A late card is passed up the lane")
}

test "a card that's three seconds late is in the first runner's hand at once, however it's given" {
  tab = played("The Fun Run", [(13_000, "2")], 16_000)
  expect holders(tab).is_empty() and tab.has_text(css(".cards"), "5 left")
  way = each("c", "2", "Hand out a card", "Lane 2")
  if way.size == 1 { tab.press(way) } else { tab.click(way) }
  expect holders(tab) == [12, 2] and tab.has_text(css(".cards"), "4 left")
  expect tab.count(css(".marshal .held-card")) == 0
  expect_all_recovered(tab)
}

test "the runners who follow a late card need no other" {
  tab = played("The Fun Run", [(13_000, "2")], 15_000)
  tab.click("Lane 2")
  expect holders(tab) == [12, 2]
  wait(1s)
  tab.press("c")
  expect holders(tab) == [12, 2] and tab.has_text(css(".cards"), "4 left")
  expect_all_recovered(tab)
}

test "a card waits for the next runner if nobody has gone in since the swing" {
  tab = played("The Fun Run", [(13_000, "2"), (14_000, "c")], 14_000)
  expect tab.is_visible("Card 2 ready") and holders(tab).is_empty()
  wait(250ms)
  expect holders(tab) == [12, 2]
  expect_all_recovered(tab)
}

test "a late card doesn't go to those who were in the lane before the swing" {
  tab = played("The Fun Run", [(13_000, "2c"), (17_000, "1"), (20_000, "c")], 20_000)
  expect holders(tab) == [9, 3]
  wait(40s)
  expect score(tab) == ("28 of 28", 3) and notes(tab).is_empty()
}

test "only the latest swing to a lane is mended" {
  tab = played("The Fun Run", [(13_000, "2"), (15_500, "1"), (18_250, "2"), (21_000, "c")], 21_000)
  expect holders(tab) == [2, 2]
  wait(40s)
  expect score(tab) == ("23 of 28", 1)
  expect notes(tab) == ["13.00 s 5 runners went into lane 2 with no card for the switch."]
}

test "a swing can't be mended from the lane that took the latest card" {
  tab = played("The Fun Run", [(13_000, "2"), (15_500, "1"), (16_000, "c")], 16_000)
  expect holders(tab).is_empty() and tab.has_text(css(".cards"), "5 left")
  wait(40s)
  expect totals(tab)[..3] == ["23 of 28", "0", "5"]
}

test "a late card is asked for, and works, after the last finisher has gone in" {
  tab = played("The Fun Run", [(13_000, "2c"), (20_500, "1")], 23_750)
  expect head_marshal(tab) == "Record the switch: hand out card 3."
  wait(250ms)
  tab.press("c")
  expect holders(tab) == [4, 3]
  expect head_marshal(tab) == "That's everyone in. Now to empty the lanes."
  wait(40s)
  expect score(tab) == ("28 of 28", 3)
}

test "a late card works in a practice, and its replay shows when it came" {
  set_time_limit(3m)
  tab = fun_run_missing_a_card()
  expect score(tab) == ("19 of 28", 0)
  take_over_at(tab, 16_000)
  tab.press("c")
  expect_all_recovered(tab)
  tab.click("Watch it again")
  go_to(tab, 15_750)
  expect holders(tab).is_empty()
  tab.press("right")
  expect holders(tab) == [12, 2]
}

test "a late card doesn't cost the County Classic its three stars" {
  set_time_limit(3m)
  script = amended(perfect_county, [(21_750, "3"), (24_500, "c")])
  tab = played("County Classic", script, 24_500)
  expect holders(tab) == [60, 3]
  play_keys(tab, script, 24_500, 80_000)
  expect sheet(tab, 3)[..5] == ["Card 3", "60", "21", "2", "61"]
  expect score(tab) == ("90 of 90", 3)
}

test "a card that comes after the first runner is written down covers just the rest" {
  tab = played("The Fun Run", [(13_000, "2"), (18_250, "c")], 18_250)
  expect sheet(tab, 2) == ["12"] and holders(tab) == [21, 2]
  wait(40s)
  expect sheet(tab, 2)[..3] == ["12", "Card 2", "21"] and score(tab) == ("27 of 28", 2)
  expect notes(tab) == ["13.00 s Number 12 went into lane 2 with no card for the switch."]
}
