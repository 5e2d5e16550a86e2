// Which presses reach a race's controls. Those on a gray number are in gray_numbers.tests.
import random
import test_tabs { BrowserTab, css, wait }
import ./page_helpers { cards, open_lane, play_keys_in, played, score, start }
import ./playthroughs { county_opening, crowded_lane }

with test_tabs

const phone_on_its_side = (844, 390)

fn fun_run_on_phone() -> BrowserTab {
  tab = start("The Fun Run", has_touch_screen: true, window: phone_on_its_side)
  wait(13s)
  tab
}

test "one thumb on a lane and another on the cards swing the rope and hand out the card" {
  set_time_limit(3m)
  tab = fun_run_on_phone()
  tab.finger_down("Lane 2", 100.0, 20.0, finger: 1)
  tab.finger_down("Hand out a card", 20.0, 20.0, finger: 2)
  tab.finger_up(finger: 1)
  expect open_lane(tab) == ["2"] and cards(tab) == "Hand out card 2, 5 left"
  tab.finger_up(finger: 2)
  expect open_lane(tab) == ["2"] and cards(tab) == "Card 2 ready, 4 left"
  wait(30s)
  expect score(tab) == ("28 of 28", 3)
}

test "a drag from a lane only scrolls, and each tap on it after that counts once" {
  set_time_limit(3m)
  tab = fun_run_on_phone()
  top = tab.bounding_box(css(".picture")).y
  tab.finger_down("Lane 2", 100.0, 20.0)
  tab.finger_move("Lane 2", 100.0, -80.0)
  tab.finger_up()
  expect tab.bounding_box(css(".picture")).y < top and open_lane(tab) == ["1"]
  tab.tap("Lane 2")
  expect open_lane(tab) == ["2"] and cards(tab) == "Hand out card 2, 5 left"
  tab.tap("Lane 2")
  expect cards(tab) == "Card 2 ready, 4 left"
}

// What there is to touch at 36 s in the County Classic, and the key that does the same.
const targets: List<(Text, Text?)> = [
  ("Lane 1", "1"), ("Lane 2", "2"), ("Lane 3", "3"), ("Lane 4", "4"), ("Desk 1", "q"),
  ("Desk 2", "w"), ("Desk 3", "e"), ("Desk 4", "r"), ("Hand out a card", "c"), ("Help 35", "t"),
  ("5 was first", "a"), ("17 was first", "z"), (css(".coaching"), none), (css("main"), none),
]

// Whatever a press can change, as it reads on any device.
fn effects_of_presses(tab: BrowserTab) -> List<Text> {
  tab.texts(css(".coaching, .sign, .tile b, .words, .call .bib-number, dialog h2"))
    + tab.texts(css("[aria-pressed=true] b"))
}

test "however fingers overlap, each tap does what its key would, once, as it lifts" {
  set_time_limit(3m)
  var rng = random.new(each(1..=4)), down = Map<Int, Text?>()
  tab = start("County Classic", has_touch_screen: true, window: phone_on_its_side)
  keyboard = start("County Classic")
  play_keys_in([tab, keyboard], county_opening, 0, 36_000)
  for _ in 0..80 {
    finger = rng.between(1, 3)
    (target, key) = targets[rng.below(targets.size)]
    if rng.chance(0.05) and not down.is_empty() {
      tab.cancel_touch()
      down.clear()
    } else if down.swap_remove(finger) is some(its_key) {
      tab.finger_up(finger: finger)
      if its_key is some(same) { keyboard.press(same) }
    } else if tab.is_visible(target) {
      tab.finger_down(target, 12.0 + F64(finger), 6.0, finger: finger)
      down[finger] = key
    }

    expect effects_of_presses(tab) == effects_of_presses(keyboard)
  }
}

test "a tap counts while another finger is dragging, and the drag doesn't, even if it comes back" {
  set_time_limit(3m)
  tab = fun_run_on_phone()
  tab.finger_down("Desk 1", 20.0, 10.0, finger: 1)
  tab.finger_move(css("main"), 700.0, 60.0, finger: 1)
  tab.finger_down("Lane 2", 100.0, 20.0, finger: 2)
  tab.finger_up(finger: 2)
  tab.finger_move("Desk 1", 20.0, 10.0, finger: 1)
  tab.finger_up(finger: 1)
  expect tab.texts(css("[aria-pressed=true] b")) == ["2"]
    and cards(tab) == "Hand out card 2, 5 left"
}

test "a pinch presses nothing, though one of its fingers stays still" {
  set_time_limit(3m)
  tab = fun_run_on_phone()
  tab.finger_down("Lane 2", 20.0, 20.0, finger: 1)
  tab.finger_down("Desk 2", 20.0, 10.0, finger: 2)
  tab.finger_move(css("main"), 840.0, 20.0, finger: 2)
  for finger in each([1, 2], [2, 1]) { tab.finger_up(finger: finger) }
  expect tab.texts(css("[aria-pressed=true] b")) == ["1"]
}

test "Pause takes a double tap or a second thumb, and a thumb that lifts after it does nothing" {
  set_time_limit(3m)
  tab = fun_run_on_phone()
  pause = tab.bounding_box("Pause")
  if each("double tap", "second thumb") == "double tap" {
    tab.tap("Pause")
    wait(150ms)
    tab.finger_down(css("dialog"), pause.x + 10.0 - tab.bounding_box(css("dialog")).x, 10.0)
    tab.finger_up()
  } else {
    tab.finger_down("Desk 1", 20.0, 10.0, finger: 1)
    tab.finger_down("Pause", 10.0, 10.0, finger: 2)
    tab.finger_up(finger: 2)
    tab.finger_up(finger: 1)
  }

  expect tab.is_visible("Paused") and tab.count(css(".desk[aria-pressed=true]")) == 0
}

// Presses where the friends' bubble lies over lane 1, from `since` to a quarter second later.
fn press_by_friends(since: Int, is_finger: Bool) -> BrowserTab {
  tab = played("Four Schools Cup", crowded_lane, since)
  if is_finger {
    tab.finger_down(css(".picture"), 720.0, 230.0)
  } else {
    tab.point_at(css(".picture"), 720.0, 230.0)
    tab.pointer_down()
  }

  wait(250ms)
  if is_finger { tab.finger_up() } else { tab.pointer_up() }
  tab
}

test "a press stays with the control that it began on, as a bubble comes or goes under it" {
  set_time_limit(3m)
  (since, lane, bubbles) = each(
    (24_000, "1", "Help 15, No swapping!"),
    (25_000, "2", "Help 15, Sorry, marshal!"),
    (28_500, "2", "Help 15"),
  )
  tab = press_by_friends(since, each(false, true))
  expect open_lane(tab) == [lane] and tab.texts(css(".words")).join(", ") == bubbles
}

test "a click counts if the mouse slides along its control, and not if it slides off" {
  set_time_limit(3m)
  tab = fun_run_on_phone()
  for (onto, lane) in [("Hand out a card", "1"), (css(".sign", showing: "8 free"), "2")] {
    tab.hover("Lane 2")
    tab.pointer_down()
    tab.point_at(onto, 10.0, 10.0)
    tab.pointer_up()
    expect open_lane(tab) == [lane]
  }
}

test "a right click does nothing, Space counts as it lifts, and Enter as it goes down" {
  set_time_limit(3m)
  tab = played("The Fun Run", [], 13_000)

  // In the second of these, the page is long enough to scroll.
  (width, height) = each((1280, 800), phone_on_its_side)
  tab.resize(width, height)
  tab.right_click("Lane 2")
  tab.focus("Lane 2")
  tab.key_down("space")
  tab.key_repeat("space")
  expect open_lane(tab) == ["1"]
  tab.key_up("space")
  expect open_lane(tab) == ["2"] and cards(tab) == "Hand out card 2, 5 left"
  tab.key_down("enter")
  expect cards(tab) == "Card 2 ready, 4 left"
  tab.key_up("enter")
  wait(1s)
  expect tab.bounding_box(css("main")).y == 0.0

  tab.press_in("Pause", "space")
  expect tab.is_visible("Paused")
  tab.press("space")
  expect not tab.is_visible("Paused")
}

test "two taps count in the order that they lift, and a lone tap after them counts once" {
  set_time_limit(3m)
  tab = start("The Fun Run", has_touch_screen: true, window: (390, 800))
  wait(13s)
  tab.finger_down("Lane 2", 20.0, 100.0, finger: 1)
  tab.finger_down("Hand out a card", 20.0, 20.0, finger: 2)
  tab.finger_up(finger: 2)
  tab.finger_up(finger: 1)
  expect open_lane(tab) == ["2"] and cards(tab) == "Hand out card 2, 5 left"
  tab.tap("Desk 1")
  expect tab.texts(css(".desk[aria-pressed=true] b")) == ["Mrs Obi"]
}
