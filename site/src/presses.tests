// Presses that overlap, or are held or given up, beside a plain account of which should count.
import random
import test_tabs { BrowserTab, css, open_blank_tab, wait }
import ./page_helpers { open_lane }

with test_tabs

type Means = mouse | finger | space | enter | z

const number = "84 was first"

fn put_down(tab: BrowserTab, means: Means) {
  match means {
    :mouse => {
      tab.hover(number)
      tab.pointer_down()
    }
    :finger => tab.finger_down(number, 10.0, 10.0)
    else => {
      tab.focus(number)
      tab.key_down(means.name)
    }
  }
}

// A key that has been held for a while repeats.
fn lift(tab: BrowserTab, means: Means) {
  match means {
    :mouse => tab.pointer_up()
    :finger => tab.finger_up()
    else => {
      tab.key_repeat(means.name)
      tab.key_up(means.name)
    }
  }
}

fn give_up(tab: BrowserTab, means: Means) {
  match means {
    :mouse => tab.point_at(css(".coaching"), 10.0, 10.0)
    :finger => return tab.cancel_touch()
    else => tab.focus("14 was first")
  }

  lift(tab, means)
}

fn is_called(tab: BrowserTab) -> Bool { not tab.is_visible("Who was first?") }

// What becomes of a press that began too soon. One that's `held` is lifted during the next press.
type Fate = never_made | lifted_in_wait | lifted_after_wait | given_up | held

test "a press on a number counts just when it began outside the wait, whatever came before it" {
  set_time_limit(3m)
  (in_time, round) = (each(Means.all), each(0..Fate.all.size))
  var rng = random.stream(round, Int(in_time)), order = Means.all.map(it => it)
  rng.shuffle(edit order)

  // Over the rounds, each means meets each fate ahead of each means that's in time.
  too_soon = order.map(means => (means, Fate.all[(Int(means) + round) % Fate.all.size]))
  tab = page_helpers.county_at(36_000)
  tab.press("z")
  wait(750ms)
  for (means, fate) in too_soon {
    if fate != :never_made { put_down(tab, means) }
    if fate == :lifted_in_wait { lift(tab, means) }
    expect not is_called(tab)
  }

  wait(250ms)
  for (means, fate) in too_soon {
    if fate == :given_up { give_up(tab, means) }
    if fate == :lifted_after_wait or (fate == :held and means == in_time) { lift(tab, means) }
    expect not is_called(tab)
  }

  // Enter and the letters count as they go down, and the others as they lift.
  put_down(tab, in_time)
  for (means, fate) in too_soon {
    if fate == :held and means != in_time { lift(tab, means) }
    expect is_called(tab) == (in_time is :enter | :z)
  }

  lift(tab, in_time)
  expect is_called(tab)
}

fn fun_run_on_phone() -> BrowserTab {
  tab = on_touch_screen("The Fun Run")
  wait(13s)
  tab
}

fn on_touch_screen(title: Str) -> BrowserTab {
  tab = open_blank_tab()
  tab.add_touch_screen()
  tab.visit("/")
  tab.resize(844, 390)
  page_helpers.start_in(tab, title)
  tab
}

fn cards(tab: BrowserTab) -> Text { tab.texts(css(".cards :is(b, small)")).join(", ") }

test "one thumb on a lane and another on the cards swing the rope and hand out the card" {
  set_time_limit(3m)
  tab = fun_run_on_phone()
  tab.finger_down("Lane 2", 100.0, 20.0, finger: 1)
  tab.finger_down("Hand out a card", 20.0, 20.0, finger: 2)
  tab.finger_up(finger: 1)
  expect open_lane(tab) == ["2"] and cards(tab) == "Hand out card 2, 5 left"
  tab.finger_up(finger: 2)
  expect open_lane(tab) == ["2"] and cards(tab) == "Card 2 ready, 4 left"
  wait(30s)
  expect page_helpers.score(tab) == ("28 of 28", 3)
}

test "a drag from a lane only scrolls, and each tap on it after that counts once" {
  set_time_limit(3m)
  tab = fun_run_on_phone()
  top = tab.bounding_box(css(".picture")).y
  tab.finger_down("Lane 2", 100.0, 20.0)
  tab.finger_move("Lane 2", 100.0, -80.0)
  tab.finger_up()
  expect tab.bounding_box(css(".picture")).y < top and open_lane(tab) == ["1"]
  tab.tap("Lane 2")
  expect open_lane(tab) == ["2"] and cards(tab) == "Hand out card 2, 5 left"
  tab.tap("Lane 2")
  expect cards(tab) == "Card 2 ready, 4 left"
}
