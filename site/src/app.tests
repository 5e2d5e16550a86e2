import test_tabs { BrowserTab, becomes_true, css, open_tab, wait }
import ./field
import ./page_helpers {
  cards, counts, desks, gaps_to_line, head_marshal, in_photo, numbers, open_lane, played, score,
  start, totals,
}

with test_tabs

// The County Classic has four lanes and three volunteers. Its leader finishes after 3 seconds.
fn start_county() -> BrowserTab { start("County Classic") }

test "the first runner takes card 1 from the marshal, and is written down under it" {
  tab = start_county()
  expect tab.count(css(".finisher")) == 0 and tab.texts(css(".marshal .held-card")) == ["1"]
  wait(5s)
  expect tab.texts(css(".finisher .held-card")) == ["1"]
  expect tab.count(css(".marshal .held-card")) == 0
  wait(3s)
  runners = field.draw(:county, 1).runners
  expect tab.texts(css(".sheet li")) == ["Card 1", "{runners[0].bib}"]
  expect counts(tab) == ["{runners.count(it => it.time <= 8000)}/90", "1", "0.0 s"]
}

test "a lane's key swings the rope, and C hands out one card however often it's pressed" {
  tab = start_county()
  wait(5s)
  expect open_lane(tab) == ["1"] and cards(tab) == "Cards, 14 left"
  tab.press("3")
  expect open_lane(tab) == ["3"] and cards(tab) == "Hand out card 2, 14 left"
  tab.press("c")
  tab.press("c")
  expect cards(tab) == "Card 2 ready, 13 left"
  wait(2s)
  expect tab.texts(css(".finisher .held-card")).sorted() == ["1", "2"]
}

test "a double click on a lane swings the rope and hands out the card" {
  tab = start_county()
  wait(5s)
  tab.double_click("Lane 2")
  expect open_lane(tab) == ["2"] and cards(tab) == "Card 2 ready, 13 left"
}

test "an empty desk says who it will fetch, and another volunteer can be picked" {
  tab = start_county()
  expect desks(tab) == ["Mrs Obi", "Mr Hale", "Sam", "Send Mr Hale"]
  tab.click("Desk 4")
  expect desks(tab) == ["Mrs Obi", "Send Mr Hale", "Sam", "Mr Hale"]
  tab.press("q")
  tab.press("q")
  expect desks(tab)[1] == "Send Mr Hale"
  tab.press("e")
  expect desks(tab)[1] == "Send Sam"
  tab.press("w")
  expect desks(tab) == ["Mrs Obi", "Sam", "Send Mr Hale", "Mr Hale"]
}

test "a lane that's left open fills up, and then the line is blocked" {
  tab = start_county()
  tab.press("4")
  wait(10s)
  expect tab.count(css(".blockage")) == 0
  wait(15s)
  expect tab.texts(css(".room")) == ["8 free", "8 free", "8 free", "full"]
  expect tab.count(css(".blockage")) == 1 and counts(tab)[2] != "0.0 s"
}

test "nothing moves before the start or during a pause, and the keys do nothing" {
  tab = open_tab("/")
  tab.set_frame_rate(4)
  tab.click("County Classic")
  tab.press("2")
  wait(10s)
  tab.click("Start the race")
  expect counts(tab)[0] == "0/90" and open_lane(tab) == ["1"]
  wait(5s)
  tab.press("p")
  before = counts(tab)
  tab.press("2")
  wait(10s)
  tab.press("p")
  expect counts(tab) == before and open_lane(tab) == ["1"]
  wait(3s)
  expect counts(tab) != before
  tab.press("2")
  expect open_lane(tab) == ["2"]
}

test "even a shambles ends, with every runner listed once beside the true order" {
  set_time_limit(3m)
  tab = start_county()
  wait(6s)
  tab.press("2")
  wait(3s)
  tab.press("c")
  wait(2m)
  (placed, lost) = (numbers(tab, ".posted .bib"), numbers(tab, ".unresolved .bib"))
  expect (placed + lost).sorted() == List.filled_by(90, i => i + 1)
  expect numbers(tab, ".true-order .bib") == field.draw(:county, 1).runners.map(it => it.bib)
  expect totals(tab)[2] == "{lost.size}" and lost.size > 4

  tab.click("Run it again")
  tab.click("Start the race")
  expect counts(tab) == ["0/90", "0", "0.0 s"] and open_lane(tab) == ["1"]
}

test "a tired runner's bubble sends help, and the key for friends doesn't" {
  set_time_limit(3m)
  tab = start_county()
  tired = field.draw(:county, 1).runners.first_where(it => it.quirk == :tired) else panic("none")
  expect becomes_true(1m, () => tab.is_visible("Help {tired.bib}"))
  tab.press("f")
  tab.click("Help {tired.bib}")
  expect not tab.is_visible("Help {tired.bib}") and tab.count(css(".pose-doubled_over")) == 1
  wait(1s)
  expect tab.count(css(".pose-doubled_over")) == 0
}

test "a photograph shows the true winner on the line, and calling it posts them in that order" {
  set_time_limit(3m)
  runners = field.draw(:county, 1).runners
  place = runners.find_where(it => it.quirk is :close_to_next(_)) else panic("none")
  (winner, loser) = (runners[place].bib, runners[place + 1].bib)
  tab = start_county()
  expect becomes_true(1m, () => tab.is_visible("Who was first?"))
  shown = in_photo(tab)
  top = if shown == [winner, loser] { 0 } else { 1 }
  expect shown[top] == winner and shown[1 - top] == loser

  gaps = gaps_to_line(tab, ".call .print")
  expect tab.attribute(css(".call .line"), "d") == some("M150 0v164")
  expect gaps[top] == 0 and gaps[1 - top] > 5
  expect tab.count(css(".question")) == 2

  (key, called) = each(("a", 0), ("z", 1))
  tab.press(key)
  expect not tab.is_visible("Who was first?") and tab.count(css(".question")) == 0
  wait(2m)
  expect numbers(tab, ".posted .bib")[place..place + 2] == [shown[called], shown[1 - called]]
  expect tab.texts(css("figcaption"))[0].starts_with("{winner} beat {loser} by ")
}

test "the head marshal asks for the card after a swing, and stops once it's handed out" {
  tab = start_county()
  wait(5s)
  tab.click("Lane 2")
  expect head_marshal(tab) == "Record the switch: hand out card 2."
  tab.click("Hand out a card")
  expect head_marshal(tab) == "All in hand. Watch the open lane fill."
}

test "on a phone the lanes stand side by side, within reach, and no screen scrolls sideways" {
  set_time_limit(3m)
  tab = open_tab("/")
  tab.set_frame_rate(4)
  tab.resize(390, 780)
  expect not tab.overflows_horizontally(css("html"))
  tab.click("The Fun Run")
  tab.click("Start the race")
  (first, second) = (tab.bounding_box("Lane 1"), tab.bounding_box("Lane 2"))
  expect first.y == second.y and first.width >= 44.0 and first.x + first.width <= second.x
  desk = tab.bounding_box("Desk 2")
  expect desk.y + desk.height <= 780.0 and not tab.overflows_horizontally(css("html"))
  wait(60s)
  expect tab.is_visible("As posted") and not tab.overflows_horizontally(css("html"))
}

test "a race is in view, though its button had to be scrolled to" {
  tab = open_tab("/")
  tab.set_frame_rate(4)
  tab.resize(844, 390)
  tab.click("County Classic")
  tab.click("Start the race")
  picture = tab.bounding_box(css(".picture"))
  expect picture.y > 0.0 and picture.y + picture.height <= 390.0
}

test "the forecast has a tick for each runner due, and then counts down to closing time" {
  tab = start("The Fun Run")
  wait(20s)

  // The last two finish at 20.967 and 22.238 seconds, and the desks close 40 seconds after that.
  expect tab.count(css(".forecast path")) == 2
  expect tab.attribute(css(".forecast path:last-child"), "d") == some("M-22238 1v8")
  wait(3s)
  expect tab.is_visible("Closing in 39 s")
}

test "leaving the tab pauses the race" {
  tab = start_county()
  wait(4s)
  tab.hide()
  wait(10s)
  tab.show()
  finished = field.draw(:county, 1).runners.count(it => it.time <= 4000)
  expect tab.is_visible("Paused") and counts(tab)[0] == "{finished}/90"
}

test "F stops two friends from swapping, and without it they swap" {
  set_time_limit(3m)
  tab = start("Four Schools Cup")
  expect becomes_true(1m, () => tab.count(css(".bubble.chat")) == 1)
  is_stopped = each(true, false)
  if is_stopped { tab.press("f") }
  wait(2m)
  runners = field.draw(:schools_cup, 1).runners
  place = runners.find_where(it => it.quirk == :friend_of_next) else panic("none")
  (first, second) = (runners[place].bib, runners[place + 1].bib)
  expected: List<Int> = if is_stopped { [first, second] } else { [second, first] }
  expect numbers(tab, ".posted .bib")[place..place + 2] == expected
  expect tab.is_visible("Numbers {first} and {second} swapped places.") == not is_stopped
}

test "a double click on a bubble doesn't fall through to the lane beneath" {
  set_time_limit(3m)
  tab = start("Four Schools Cup")
  tab.double_click("Lane 2")
  expect becomes_true(1m, () => tab.count(css(".bubble.chat")) == 1)
  box = tab.bounding_box(css(".bubble.chat"))
  lane = tab.bounding_box("Lane 1")
  expect box.y < lane.y + lane.height
  tab.point_at(css(".bubble.chat"), box.width / 2.0, 2.0)
  for _ in 0..2 {
    tab.pointer_down()
    tab.pointer_up()
    wait(250ms)
  }

  expect open_lane(tab) == ["2"]
}

test "the rope and a volunteer are drawn where they've been sent" {
  tab = start_county()
  tab.press("4")
  tab.press("r")
  wait(2s)

  // The fourth lane's middle is at 490, and its ropes are 25 to either side.
  rope = tab.attribute(css(".rope.twist"), "d") else ""
  expect rope.contains("566 465M") and rope.ends_with("566 515")
  expect tab.count(css(`[transform="translate(1018.0 490.0)"] .recorder`)) == 1
}

test "a stall takes away the spots ahead of it, and T sends help" {
  set_time_limit(3m)
  tab = start("Junior Trials")
  expect becomes_true(1m, () => tab.count(css(".bubble")) == 1)
  wait(5s)

  // With the first tired runner on the fourth spot, five fill the lane.
  expect tab.texts(css(".room")) == ["full", "8 free", "8 free"]
  tab.press("t")
  expect tab.texts(css(".bubble")) == ["Help is coming"]
}

test "each of a photograph's buttons is level with its runner, and calls them first" {
  set_time_limit(3m)
  tab = start("District Final")
  expect becomes_true(1m, () => tab.is_visible("Who was first?"))
  wait(1s)
  print = tab.bounding_box(css(".print"))
  for bib in in_photo(tab) {
    button = tab.bounding_box("{bib} was first")
    vest = tab.bounding_box(css(".call .bib-number", text: "{bib}"))
    expect button.y < vest.y + vest.height / 2.0 < button.y + button.height
    expect print.y < vest.y and vest.y + vest.height < print.y + print.height
  }

  tab.click("34 was first")
  wait(2m)
  expect numbers(tab, ".posted .bib")[9..11] == [34, 1]
}

test "once the cards have run out, the button and the head marshal say so" {
  tab = start("The Fun Run")
  wait(5s)
  for lane in [2, 1, 2, 1, 2] {
    tab.double_click("Lane {lane}")
    wait(2s)
  }

  tab.double_click("Lane 1")
  expect cards(tab) == "No cards, 0 left"
  expect head_marshal(tab) == "You're out of cards. Another swing would go unrecorded."
}

test "only the key that pauses a race carries it on, and not a browser's shortcut" {
  tab = start_county()
  tab.press("p")
  tab.press(each("ctrl+p", "alt+p", "shift+p"))
  expect tab.is_visible("Paused")
  tab.press("p")
  expect not tab.is_visible("Paused")
}

// A window that's too short for a race, and has to be scrolled a little to see the whole ground.
fn scrolled_county() -> BrowserTab {
  tab = start_county()
  tab.resize(667, 290)
  tab.scroll_by(css(".coaching"), 0.0, 60.0)
  wait(1s)
  tab
}

test "the foot of the ground is still in view after an interruption" {
  tab = scrolled_county()
  before = tab.bounding_box(css(".picture"))
  expect before.y + before.height <= 290.0
  tab.hide()
  tab.show()
  tab.click("Carry on")
  after = tab.bounding_box(css(".picture"))
  expect after.y + after.height <= 290.0
}

test "no way of pausing and carrying on moves the page, and the next screen starts at its top" {
  set_time_limit(3m)
  tab = scrolled_county()
  before = tab.bounding_box(css(".picture"))
  for key in ["p", "escape", "enter"] {
    for is_away in [false, true] {
      if is_away {
        tab.hide()
        tab.show()
      } else {
        tab.press("p")
      }

      expect tab.is_visible("Paused") and tab.bounding_box(css(".picture")) == before
      tab.press(key)
      expect not tab.is_visible("Paused") and tab.bounding_box(css(".picture")) == before
    }
  }

  tab.press("p")
  tab.click("All races")
  expect tab.bounding_box(css("main")).y == 0.0
}

// Swings to lane 2 with a card at `since`, and hears of the blocked line on each beat to `until`.
fn swing_too_late(title: Str, since: Int, until: Int) -> BrowserTab {
  tab = played(title, [(since, "2c")], since)
  for _ in since..=until by 250 {
    expect head_marshal(tab) == "The line is blocked. Let the funnel clear."
    wait(250ms)
  }

  tab
}

test "the head marshal says that the line is blocked, until they have advice to give" {
  set_time_limit(3m)
  tab = swing_too_late("County Classic", 24_000, 26_500)
  expect head_marshal(tab) == "Lane 2 is full. Swing the rope to lane 3."
}

test "all is in hand again once the funnel is down to eight" {
  set_time_limit(3m)
  tab = swing_too_late("The Fun Run", 20_000, 21_250)
  expect head_marshal(tab) == "All in hand. Watch the open lane fill."
  wait(30s)
  expect score(tab) == ("28 of 28", 2) and totals(tab)[3] == "2.5 s"
}
