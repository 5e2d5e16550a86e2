import test_tabs { css, open_tab, wait }

with test_tabs

test "runners come into view, and the first takes card 1 from the marshal" {
  tab = open_tab("/")
  expect tab.count(css(".finisher")) == 0 and tab.texts(css(".marshal .held-card")) == ["1"]
  wait(5s)
  expect tab.texts(css(".finisher .held-card")) == ["1"]
    and tab.count(css(".marshal .held-card")) == 0
}
