import test_tabs { BrowserTab, css, open_tab, wait }
import ./page_helpers { desks, played, start }
import ./playthroughs { crowded_lane }

with test_tabs

fn keys_on(tab: BrowserTab, selector: Str) -> Text {
  tab.texts(css("{selector} kbd:not(:has(kbd))")).join(" ")
}

test "the briefing shows each lesson's keys" {
  tab = open_tab("/")
  tab.click("County Classic")
  var shown = List<Text>()
  for i, title in tab.texts(css("dialog li b")) {
    shown.push("{title}: {keys_on(tab, "dialog li:nth-child({i + 1})")}")
  }

  expect shown == [
    "Swing the rope: 1 2 3 4",
    "Hand out a card: C",
    "Move the volunteers: Q W E R",
    "Help the tired: T",
    "Watch for friends: F",
    "Call the photograph: A Z",
  ]
}

test "the cards, the desks and a photograph show their keys, and the last race has no next" {
  set_time_limit(3m)
  tab = played("County Classic", [], 11_750)
  expect keys_on(tab, ".cards") == "C" and keys_on(tab, ".desk") == "Q W E R"
  expect keys_on(tab, `[aria-label="43 was first"]`) == "A"
  expect keys_on(tab, `[aria-label="64 was first"]`) == "Z"
  tab.press("w")
  expect desks(tab)[1] == "Mr Hale" and tab.has_text("Desk 2", "Where to?")
  wait(2m)
  expect tab.is_visible("New runners") and not tab.is_visible("Next race")
}

test "each bubble shows its key" {
  tab = played("Four Schools Cup", crowded_lane, 24_500)
  expect keys_on(tab, ".bubble:not(.chat)") == "T" and keys_on(tab, ".bubble.chat") == "F"
}

test "a touch screen shows no keys" {
  tab = start("The Fun Run", has_touch_screen: true)
  expect tab.is_visible("Hand out a card") and keys_on(tab, ".race").is_empty()
}

test "the keys of lanes and desks that a race hasn't got do nothing" {
  tab = played("The Fun Run", [], 13_000)
  before = tab.screen()
  for key in ["3", "4", "e", "r"] {
    tab.press(key)
    expect tab.screen() == before
  }
}
