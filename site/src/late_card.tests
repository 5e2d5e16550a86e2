// A card that's passed up the lane: first in small races, and then on the page.
import test_tabs { BrowserTab, css, open_tab, wait }
import ./chutes { Chutes, Mishap }
import ./field { Field }
import ./helpers { play_out, play_to_beat, posted_order, procession }
import ./page_helpers {
  go_to, head_marshal, notes, numbers, play_keys, played, score, sheet, take_over_at, totals,
}
import ./playthroughs { amended, fun_run_missing_a_card, perfect_county }
import ./records { Line }

test "a late card is passed up to the first who went in, and nobody is lost" {
  var chutes = procession(4)
  play_to_beat(edit chutes, 11)
  chutes.obey(:swing(1))
  play_to_beat(edit chutes, 16)
  chutes.obey(:hand_card)
  play_out(edit chutes)
  expect chutes.lanes[1].sheet == [Line { bib: 3, card: 2 }, Line { bib: 4 }]
  expect posted_order(chutes) == [1, 2, 3, 4] and chutes.mishaps.is_empty()
}

// Runner 2 goes into lane 2 on beat 12 with no card, and 3 and 4 follow on beats 15 and 19. They're
// written down on beats 28, 34 and 40.
fn card_on_beat(beat: Int) -> Chutes {
  var chutes = procession(4)
  play_to_beat(edit chutes, 7)
  chutes.obey(:swing(1))
  play_to_beat(edit chutes, beat)
  chutes.obey(:hand_card)
  play_out(edit chutes)
  chutes
}

test "a late card stops at the first runner who hasn't been written down" {
  (beat, holder) = each((27, 2), (28, 3), (33, 3), (34, 4))
  chutes = card_on_beat(beat)
  expect chutes.lanes[1].sheet.filter(line => line.card is not none)
    == [Line { bib: holder, card: 2 }]
  expect posted_order(chutes) == [1] + [2, 3, 4].filter(bib => bib >= holder)
  expect chutes.mishaps == List.filled_by(holder - 2, row => Mishap.uncarded(lane: 1, row))
}

test "a late card waits for the next runner if all since the swing have been written down" {
  var runners = copy procession(3).field.runners
  runners[2].time = 20_000
  var chutes = Chutes(:district, Field(runners))
  play_to_beat(edit chutes, 7)
  chutes.obey(:swing(1))
  play_to_beat(edit chutes, 28)
  chutes.obey(:hand_card)
  expect chutes.has_card_in_hand
  play_out(edit chutes)
  expect chutes.lanes[1].sheet == [Line { bib: 2 }, Line { bib: 3, card: 2 }]
}

test "a late card costs the last card, and with none left nothing happens" {
  var chutes = procession(16)
  for turn in 1..=12 {
    play_to_beat(edit chutes, 2 + 5 * turn)
    chutes.obey(:swing(turn % 2))
    play_to_beat(edit chutes, 7 + 5 * turn)
    before = copy chutes
    chutes.obey(:hand_card)
    expect chutes.cards_left() == max(11 - turn, 0) and not chutes.has_card_in_hand
    expect (chutes == before) == (turn == 12) and chutes.mishaps.is_empty() == (turn < 12)
  }
}

// The number of each runner who's drawn with a card in their hand, and then the card's.
fn holders(tab: BrowserTab) -> List<Int> {
  numbers(tab, ".finisher:has(.held-card) :is(.bib-number, .marker-number)")
}

// The results of the Fun Run whose one swing, to lane 2 at 13 s, has its card.
fn expect_all_recovered(tab: BrowserTab) {
  wait(40s)
  expect sheet(tab, 2).join(" ") == "Card 2 12 21 19 26 28 24 11 18 9 2 4 17 10 27 15 20"
  expect score(tab) == ("28 of 28", 3) and notes(tab).is_empty()
}

test "the briefing says that a late card is passed up the lane" with test_tabs {
  tab = open_tab("/")
  tab.click("The Fun Run")
  expect tab.has_text(css("dialog"), "A late card is passed up the lane")
}

test "a card that's three seconds late is in the first runner's hand at once, however it's given"
    with test_tabs {
  tab = played("The Fun Run", [(13_000, "2")], 16_000)
  expect holders(tab).is_empty() and tab.has_text(css(".cards"), "5 left")
  way = each("c", "2", "Hand out a card", "Lane 2")
  if way.size == 1 { tab.press(way) } else { tab.click(way) }
  expect holders(tab) == [12, 2] and tab.has_text(css(".cards"), "4 left")
  expect tab.count(css(".marshal .held-card")) == 0
  expect_all_recovered(tab)
}

test "the runners who follow a late card need no other" with test_tabs {
  tab = played("The Fun Run", [(13_000, "2")], 15_000)
  tab.click("Lane 2")
  expect holders(tab) == [12, 2]
  wait(1s)
  tab.press("c")
  expect holders(tab) == [12, 2] and tab.has_text(css(".cards"), "4 left")
  expect_all_recovered(tab)
}

test "a card waits for the next runner if nobody has gone in since the swing" with test_tabs {
  tab = played("The Fun Run", [(13_000, "2"), (14_000, "c")], 14_000)
  expect tab.is_visible("Card 2 ready") and holders(tab).is_empty()
  wait(250ms)
  expect holders(tab) == [12, 2]
  expect_all_recovered(tab)
}

test "a late card doesn't go to those who were in the lane before the swing" with test_tabs {
  tab = played("The Fun Run", [(13_000, "2c"), (17_000, "1"), (20_000, "c")], 20_000)
  expect holders(tab) == [9, 3]
  wait(40s)
  expect score(tab) == ("28 of 28", 3) and notes(tab).is_empty()
}

test "only the latest swing to a lane is mended" with test_tabs {
  tab = played("The Fun Run", [(13_000, "2"), (15_500, "1"), (18_250, "2"), (21_000, "c")], 21_000)
  expect holders(tab) == [2, 2]
  wait(40s)
  expect score(tab) == ("23 of 28", 1)
  expect notes(tab) == ["13.00 s 5 runners went into lane 2 with no card for the switch."]
}

test "a swing can't be mended from the lane that took the latest card" with test_tabs {
  tab = played("The Fun Run", [(13_000, "2"), (15_500, "1"), (16_000, "c")], 16_000)
  expect holders(tab).is_empty() and tab.has_text(css(".cards"), "5 left")
  wait(40s)
  expect totals(tab)[..3] == ["23 of 28", "0", "5"]
}

test "a late card is asked for, and works, after the last finisher has gone in" with test_tabs {
  tab = played("The Fun Run", [(13_000, "2c"), (20_500, "1")], 23_750)
  expect head_marshal(tab) == "Record the switch: hand out card 3."
  wait(250ms)
  tab.press("c")
  expect holders(tab) == [4, 3]
  expect head_marshal(tab) == "That's everyone in. Now to empty the lanes."
  wait(40s)
  expect score(tab) == ("28 of 28", 3)
}

test "a late card works in a practice, and its replay shows when it came" with test_tabs {
  set_time_limit(3m)
  tab = fun_run_missing_a_card()
  expect score(tab) == ("19 of 28", 0)
  take_over_at(tab, 16_000)
  tab.press("c")
  expect_all_recovered(tab)
  tab.click("Watch it again")
  go_to(tab, 15_750)
  expect holders(tab).is_empty()
  tab.press("right")
  expect holders(tab) == [12, 2]
}

test "a late card doesn't cost the County Classic its three stars" with test_tabs {
  set_time_limit(3m)
  script = amended(perfect_county, [(21_750, "3"), (24_500, "c")])
  tab = played("County Classic", script, 24_500)
  expect holders(tab) == [60, 3]
  play_keys(tab, script, 24_500, 80_000)
  expect sheet(tab, 3)[..5] == ["Card 3", "60", "21", "2", "61"]
  expect score(tab) == ("90 of 90", 3)
}

test "a card that comes after the first runner is written down covers just the rest"
    with test_tabs {
  tab = played("The Fun Run", [(13_000, "2"), (18_250, "c")], 18_250)
  expect sheet(tab, 2) == ["12"] and holders(tab) == [21, 2]
  wait(40s)
  expect sheet(tab, 2)[..3] == ["12", "Card 2", "21"] and score(tab) == ("27 of 28", 2)
  expect notes(tab) == ["13.00 s Number 12 went into lane 2 with no card for the switch."]
}
