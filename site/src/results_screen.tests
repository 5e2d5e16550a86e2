import test_tabs { BrowserTab, css, wait }
import ./page_helpers { Script, notes, numbers, played, score, stars, start, totals }

with test_tabs

const true_order: List<Int> = [
  16, 3, 14, 5, 22, 7, 8, 23, 25, 13, 6, 1, 12, 21, 19, 26, 28, 24, 11, 18, 9, 2, 4, 17, 10, 27, 15,
  20,
]

// The Fun Run, with two missed cards. Number 3 goes into lane 2 before card 2, and 22 goes back
// into lane 1 before card 3. Each time the rope goes away and back, so that the card can't be
// passed up.
fn sloppy_fun_run() -> BrowserTab {
  script: Script = [
    (4000, "2"), (5500, "12c"), (7500, "1"), (9000, "21c"), (13_000, "2c"), (17_000, "1c"),
  ]
  played("The Fun Run", script, 47_000)
}

test "missed cards leave one runner unresolved and one misplaced, as the sheets show" {
  tab = sloppy_fun_run()
  expect tab.texts(css(".sheet:nth-child(1) li"))[..5] == ["Card 1", "16", "22", "Card 3", "7"]
  expect tab.texts(css(".sheet:nth-child(2) li"))[..6] == ["3", "Card 2", "14", "5", "Card 4", "12"]
  expect numbers(tab, ".posted .bib") == [16, 22, 14, 5] + true_order[5..]
  expect numbers(tab, ".posted .place") == List.filled_by(27, i => i + 1)
  expect numbers(tab, ".posted .wrong .bib") == [22]
  expect numbers(tab, ".posted li:has(.card-tag) .bib") == [16, 14, 7, 12, 9]
  expect numbers(tab, ".unresolved .bib") == [3]
  expect tab.texts(css(".unresolved small")) == ["under no card"]
  expect numbers(tab, ".true-order .bib") == true_order
  expect tab.texts(css(".true-order small"))[..3] == ["winner", "+0.94", "+1.77"]
}

test "the totals, the notes and the cup follow from those lists" {
  tab = sloppy_fun_run()
  expect totals(tab) == ["26 of 28", "1", "1", "0.0 s"]
  expect stars(tab, "h1") == 2
  expect notes(tab) == [
    "4.00 s Number 3 went into lane 2 with no card for the switch.",
    "7.50 s Number 22 went into lane 1 with no card for the switch.",
  ]
  expect tab.texts(css(".scores td")) == [
    "Kingsmead", "30", "35", "Brookside", "32", "35", "Ashgrove", "35", "38", "Thornhill", "44",
    "31",
  ]
  expect tab.is_visible("Kingsmead take the cup, but Thornhill really won it.")
}

test "the notes are above the two lists in one column, and beside them in two" {
  tab = sloppy_fun_run()
  for (width, is_one_column) in [(375, true), (896, true), (897, false), (1280, false)] {
    tab.resize(width, 553)
    notes = tab.bounding_box(css(".debrief"))
    (lists, rest) = (tab.bounding_box(css(".comparison")), tab.bounding_box(css("aside")))
    if is_one_column {
      expect notes.y + notes.height < lists.y < rest.y
    } else {
      expect notes.y == lists.y and lists.x + lists.width < notes.x
      expect rest.x == notes.x and 0.0 < rest.y - notes.y - notes.height < 25.0
    }
  }
}

test "a thread joins a runner's two rows, and pointing at one picks them out everywhere" {
  tab = sloppy_fun_run()
  expect tab.count(css(".comparison path")) == 28
  expect tab.attribute(css("path.wrong"), "d") == some("M0 1.5C5 1.5 5 4.5 10 4.5")
  expect tab.attribute(css("path.lost"), "d") == some("M0 28.5C5 28.5 5 1.5 10 1.5")
  tab.hover(css(".posted .wrong"))
  expect numbers(tab, ".traced .bib") == [22, 22] and numbers(tab, ".sheet .traced") == [22]
  expect tab.count(css("path.wrong.traced")) == 1
}

test "running it again keeps the runners, and asking for new ones doesn't" {
  tab = sloppy_fun_run()
  button = each("Run it again", "New runners")
  tab.click(button)
  tab.click("Start the race")
  wait(80s)
  expect (numbers(tab, ".true-order .bib") == true_order) == (button == "Run it again")
}

test "standing still earns one star at most with new runners too" {
  set_time_limit(3m)
  tab = start("The Fun Run")
  wait(80s)
  for _ in 0..4 {
    tab.click("New runners")
    tab.click("Start the race")
    wait(80s)
    expect tab.is_visible("As posted") and stars(tab, "h1") <= 1
  }
}

test "with nobody writing, everyone is unresolved as on no sheet, and the cup isn't given" {
  set_time_limit(3m)
  tab = start("Junior Trials")
  tab.press("3")
  wait(80s)
  expect tab.count(css(".posted li")) == 0 and stars(tab, "h1") == 0
  expect numbers(tab, ".unresolved .bib") == List.filled_by(36, i => i + 1)
  expect tab.texts(css(".unresolved small")).all(reason => reason == "on no sheet")
  expect tab.is_visible("No school has four runners placed, so the cup stays in its box.")
}

test "a runner can be picked out with no mouse" {
  tab = sloppy_fun_run()
  if each("finger", "keys") == "finger" {
    tab.tap(css(".posted .wrong"))
  } else {
    tab.press_in(css(".comparison"), "down")
    tab.press("down")
  }

  expect numbers(tab, ".traced .bib") == [22, 22] and numbers(tab, ".sheet .traced") == [22]
}

fn expect_picked_out(tab: BrowserTab, bib: Int) {
  expect numbers(tab, ".traced .bib") == [bib, bib] and numbers(tab, ".sheet .traced") == [bib]
  expect tab.count(css("path.traced")) == 1
}

test "every runner, placed or not, can be picked out by a mouse, by a finger and by the keys" {
  set_time_limit(3m)
  tab = sloppy_fun_run()
  bibs = numbers(tab, ".posted .bib, .unresolved .bib")
  expect bibs.size == 28
  tab.focus(css(".comparison"))
  for bib in bibs {
    tab.press("down")
    expect_picked_out(tab, bib)
  }

  for bib in bibs {
    tab.tap(css(".posted .bib, .unresolved .bib", text: "{bib}"))
    expect_picked_out(tab, bib)
  }

  for bib in bibs {
    tab.hover(css(".true-order .bib", text: "{bib}"))
    expect_picked_out(tab, bib)
  }
}

test "the keys keep their runner in view, though the list scrolls under a resting mouse" {
  tab = sloppy_fun_run()
  tab.resize(1280, 500)
  tab.hover(css(".posted .wrong"))
  tab.press_in(css(".comparison"), "end")
  wait(1s)
  expect_picked_out(tab, 3)
  row = tab.bounding_box(css(".unresolved li"))
  expect 0.0 <= row.y and row.y + row.height < 501.0
}

// Ways to play the Fun Run, each with its headline, its count in order and its stars.
const endings: List<(Script, Text, Int, Int)> = [
  ([(13_000, "2c")], "Not a runner out of place", 28, 3),
  ([], "The right order, but what a crush", 28, 1),
  ([(13_000, "2"), (18_250, "c")], "A few parents want a word", 27, 2),
  ([(13_000, "2"), (24_000, "c")], "There's a queue at the results table", 24, 1),
  ([(13_000, "2"), (18_250, "1")], "Nobody believes a word of it", 19, 0),
]

test "each ending has its headline, and the stars that it shows are the ones that are saved" {
  (script, words, in_order, won) = each(endings)
  tab = played("The Fun Run", script, 70_000)
  expect tab.texts(css("h1")) == [words] and score(tab) == ("{in_order} of 28", won)
  if won == 3 {
    expect tab.is_visible("Thornhill take the cup, and they earned it.")
  }

  tab.click("All races")
  expect stars(tab, "li:nth-child(1)") == won and stars(tab, "ol") == won
}
