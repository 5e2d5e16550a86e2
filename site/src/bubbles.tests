import random
import test_tabs { becomes_true, css, wait }
import ./field { Quirk }
import ./helpers
import ./page_helpers { numbers, open_lane, start }
import ./records { Bib }

// Far more runners stop than in a real field, and the rope parts friends so that they meet
// anywhere.
test "no two bubbles share a berth, or need one beyond the three" (seed: u32) {
  var rng = random.new(seed), quirks = List<(Bib, Quirk)>()
  for bib in 1..40 by 2 {
    quirks.push((bib, if rng.chance(0.3) { :tired } else { :friend_of_next }))
  }

  var chutes = helpers.procession(40, quirks)
  while not chutes.is_over() {
    if rng.chance(0.15) { chutes.obey(:swing(rng.below(2))) }
    for holdup in copy chutes.holdups {
      if rng.chance(0.05) { chutes.obey(:attend(holdup.bib)) }
    }

    chutes.advance()
    expect chutes.holdups.all(it => 0 <= berth(it) <= 2)
    expect Set.of(chutes.holdups.map(it => (it.lane, berth(it)))).size == chutes.holdups.size
  }
}

test "a tired runner's bubble sends help, and the key for friends doesn't" with test_tabs {
  set_time_limit(3m)
  tab = start("County Classic")
  tired = field.draw(:county, 1).runners.first_where(it => it.quirk == :tired) else panic("none")
  expect becomes_true(1m, () => tab.is_visible("Help {tired.bib}"))
  tab.press("f")
  tab.click("Help {tired.bib}")
  expect not tab.is_visible("Help {tired.bib}") and tab.count(css(".pose-doubled_over")) == 1
  wait(1s)
  expect tab.count(css(".pose-doubled_over")) == 0
}

test "a stall takes away the spots ahead of it, and T sends help" with test_tabs {
  set_time_limit(3m)
  tab = start("Junior Trials")
  expect becomes_true(1m, () => tab.count(css(".bubble")) == 1)
  wait(5s)

  // With the first tired runner on the fourth spot, five fill the lane.
  expect tab.texts(css(".room")) == ["full", "8 free", "8 free"]
  tab.press("t")
  expect tab.texts(css(".bubble")) == ["Help is coming"]
}

test "F stops two friends from swapping, and without it they swap" with test_tabs {
  set_time_limit(3m)
  tab = start("Four Schools Cup")
  expect becomes_true(1m, () => tab.count(css(".bubble.chat")) == 1)
  is_stopped = each(true, false)
  if is_stopped { tab.press("f") }
  wait(2m)
  runners = field.draw(:schools_cup, 1).runners
  place = runners.find_where(it => it.quirk == :friend_of_next) else panic("none")
  (first, second) = (runners[place].bib, runners[place + 1].bib)
  expected: List<Int> = if is_stopped { [first, second] } else { [second, first] }
  expect numbers(tab, ".posted .bib")[place..place + 2] == expected
  expect tab.is_visible("Numbers {first} and {second} swapped places.") == not is_stopped
}

test "a double click on a bubble doesn't fall through to the lane beneath" with test_tabs {
  set_time_limit(3m)
  tab = start("Four Schools Cup")
  tab.double_click("Lane 2")
  expect becomes_true(1m, () => tab.count(css(".bubble.chat")) == 1)
  box = tab.bounding_box(css(".bubble.chat"))
  lane = tab.bounding_box("Lane 1")
  expect box.y < lane.y + lane.height
  tab.point_at(css(".bubble.chat"), box.width / 2.0, 2.0)
  for _ in 0..2 {
    tab.pointer_down()
    tab.pointer_up()
    wait(250ms)
  }

  expect open_lane(tab) == ["2"]
}
