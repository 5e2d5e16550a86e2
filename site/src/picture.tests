import test_tabs { css, wait }
import ./page_helpers { counts, start }

with test_tabs

test "the first runner takes card 1 from the marshal, and is written down under it" {
  tab = start("County Classic")
  expect tab.count(css(".finisher")) == 0 and tab.texts(css(".marshal .held-card")) == ["1"]
  wait(5s)
  expect tab.texts(css(".finisher .held-card")) == ["1"]
  expect tab.count(css(".marshal .held-card")) == 0
  wait(3s)
  runners = field.draw(:county, 1).runners
  expect tab.texts(css(".sheet li")) == ["Card 1", "{runners[0].bib}"]
  expect counts(tab) == ["{runners.count(it => it.time <= 8000)}/90", "1", "0.0 s"]
}

test "the rope and a volunteer are drawn where they've been sent" {
  tab = start("County Classic")
  tab.press("4")
  tab.press("r")
  wait(2s)

  // The fourth lane's middle is at 490, and its ropes are 25 to either side.
  rope = tab.attribute(css(".rope.twist"), "d") else ""
  expect rope.contains("566 465M") and rope.ends_with("566 515")
  expect tab.count(css(`[transform="translate(1018.0 490.0)"] .recorder`)) == 1
}
