// Presses that overlap, or are held or given up, beside a plain account of which should count.
import random
import test_tabs { BrowserTab, css, wait }
import ./page_helpers

with test_tabs

type Means = mouse | finger | space | enter | z

const number = "84 was first"

fn put_down(tab: BrowserTab, means: Means) {
  match means {
    :mouse => {
      tab.hover(number)
      tab.pointer_down()
    }
    :finger => tab.finger_down(number, 10.0, 10.0)
    else => {
      tab.focus(number)
      tab.key_down(means.name)
    }
  }
}

// A key that has been held for a while repeats.
fn lift(tab: BrowserTab, means: Means) {
  match means {
    :mouse => tab.pointer_up()
    :finger => tab.finger_up()
    else => {
      tab.key_repeat(means.name)
      tab.key_up(means.name)
    }
  }
}

fn give_up(tab: BrowserTab, means: Means) {
  match means {
    :mouse => tab.point_at(css(".coaching"), 10.0, 10.0)
    :finger => return tab.cancel_touch()
    else => tab.focus("14 was first")
  }

  lift(tab, means)
}

fn is_called(tab: BrowserTab) -> Bool { not tab.is_visible("Who was first?") }

// What becomes of a press that began too soon. One that's `held` is lifted during the next press.
type Fate = never_made | lifted_in_wait | lifted_after_wait | given_up | held

test "a press on a number counts just when it began outside the wait, whatever came before it" {
  set_time_limit(3m)
  (in_time, round) = (each(Means.all), each(0..Fate.all.size))
  var rng = random.stream(round, Int(in_time)), order = Means.all.map(it => it)
  rng.shuffle(edit order)

  // Over the rounds, each means meets each fate ahead of each means that's in time.
  too_soon = order.map(means => (means, Fate.all[(Int(means) + round) % Fate.all.size]))
  tab = page_helpers.county_at(36_000)
  tab.press("z")
  wait(750ms)
  for (means, fate) in too_soon {
    if fate != :never_made { put_down(tab, means) }
    if fate == :lifted_in_wait { lift(tab, means) }
    expect not is_called(tab)
  }

  wait(250ms)
  for (means, fate) in too_soon {
    if fate == :given_up { give_up(tab, means) }
    if fate == :lifted_after_wait or (fate == :held and means == in_time) { lift(tab, means) }
    expect not is_called(tab)
  }

  // Enter and the letters count as they go down, and the others as they lift.
  put_down(tab, in_time)
  for (means, fate) in too_soon {
    if fate == :held and means != in_time { lift(tab, means) }
    expect is_called(tab) == (in_time is :enter | :z)
  }

  lift(tab, in_time)
  expect is_called(tab)
}
