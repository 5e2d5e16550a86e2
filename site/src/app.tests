// The page as a whole: starting, pausing and ending a race.
import test_tabs { open_tab, wait }
import ./field
import ./page_helpers { counts, numbers, open_lane, played, start, totals }

with test_tabs

test "nothing moves before the start or during a pause, and the keys do nothing" {
  tab = open_tab("/")
  tab.set_frame_rate(4)
  tab.click("County Classic")
  tab.press("2")
  wait(10s)
  tab.click("Start the race")
  expect counts(tab)[0] == "0/90" and open_lane(tab) == ["1"]
  wait(5s)
  tab.press("p")
  before = counts(tab)
  tab.press("2")
  wait(10s)
  tab.press("p")
  expect counts(tab) == before and open_lane(tab) == ["1"]
  wait(3s)
  expect counts(tab) != before
  tab.press("2")
  expect open_lane(tab) == ["2"]
}

test "leaving the tab pauses the race" {
  tab = start("County Classic")
  wait(4s)
  tab.hide()
  wait(10s)
  tab.show()
  finished = field.draw(:county, 1).runners.count(it => it.time <= 4000)
  expect tab.is_visible("Paused") and counts(tab)[0] == "{finished}/90"
}

test "only the key that pauses a race carries it on, and not a browser's shortcut" {
  tab = start("County Classic")
  tab.press("p")
  tab.press(each("ctrl+p", "alt+p", "shift+p"))
  expect tab.is_visible("Paused")
  tab.press("p")
  expect not tab.is_visible("Paused")
}

test "even a shambles ends, with every runner listed once beside the true order" {
  set_time_limit(3m)
  tab = played("County Classic", [(6000, "2"), (9000, "c")], 129_000)
  (placed, lost) = (numbers(tab, ".posted .bib"), numbers(tab, ".unresolved .bib"))
  expect (placed + lost).sorted() == List.filled_by(90, i => i + 1)
  expect numbers(tab, ".true-order .bib") == field.draw(:county, 1).runners.map(it => it.bib)
  expect totals(tab)[2] == "{lost.size}" and lost.size > 4

  tab.click("Run it again")
  tab.click("Start the race")
  expect counts(tab) == ["0/90", "0", "0.0 s"] and open_lane(tab) == ["1"]
}
