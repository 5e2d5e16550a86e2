// The example at the top of README.md, step by step.
import test_tabs { becomes_true, open_tab, wait }
import ./page_helpers { head_marshal, score }

test "a new player who follows the example wins three stars" with test_tabs {
  set_time_limit(3m)
  tab = open_tab("/")
  tab.set_frame_rate(4)
  tab.click("The Fun Run")
  tab.click("Start the race")
  hesitation = each(0s, 3s)
  for (words, lane) in [
    ("Lane 1 is full. Swing the rope to lane 2.", "2"),
    ("Lane 2 is full. Swing the rope to lane 1.", "1"),
  ] {
    expect becomes_true(20s, () => head_marshal(tab) == words)
    wait(hesitation)
    tab.press(lane)
    wait(500ms)
    tab.press("c")
  }

  expect becomes_true(1m, () => tab.is_visible("Not a runner out of place"))
  expect score(tab) == ("28 of 28", 3)
}
