// The County Classic has four lanes and three volunteers. Its leader finishes after 3 seconds.
import test_tabs { css, wait }
import ./page_helpers { cards, counts, desks, open_lane, start }

with test_tabs

test "a lane's key swings the rope, and C hands out one card however often it's pressed" {
  tab = start("County Classic")
  wait(5s)
  expect open_lane(tab) == ["1"] and cards(tab) == "Cards, 14 left"
  tab.press("3")
  expect open_lane(tab) == ["3"] and cards(tab) == "Hand out card 2, 14 left"
  tab.press("c")
  tab.press("c")
  expect cards(tab) == "Card 2 ready, 13 left"
  wait(2s)
  expect tab.texts(css(".finisher .held-card")).sorted() == ["1", "2"]
}

test "a double click on a lane swings the rope and hands out the card" {
  tab = start("County Classic")
  wait(5s)
  tab.double_click("Lane 2")
  expect open_lane(tab) == ["2"] and cards(tab) == "Card 2 ready, 13 left"
}

test "an empty desk says who it will fetch, and another volunteer can be picked" {
  tab = start("County Classic")
  expect desks(tab) == ["Mrs Obi", "Mr Hale", "Sam", "Send Mr Hale"]
  tab.click("Desk 4")
  expect desks(tab) == ["Mrs Obi", "Send Mr Hale", "Sam", "Mr Hale"]
  tab.press("q")
  tab.press("q")
  expect desks(tab)[1] == "Send Mr Hale"
  tab.press("e")
  expect desks(tab)[1] == "Send Sam"
  tab.press("w")
  expect desks(tab) == ["Mrs Obi", "Sam", "Send Mr Hale", "Mr Hale"]
}

test "a lane that's left open fills up, and then the line is blocked" {
  tab = start("County Classic")
  tab.press("4")
  wait(10s)
  expect tab.count(css(".blockage")) == 0
  wait(15s)
  expect tab.texts(css(".room")) == ["8 free", "8 free", "8 free", "full"]
  expect tab.count(css(".blockage")) == 1 and counts(tab)[2] != "0.0 s"
}
