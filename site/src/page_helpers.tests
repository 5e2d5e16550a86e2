// Steps and questions that the page tests share.
import test_tabs { BrowserTab, css, open_blank_tab, wait }

// Starts a race on its first field. Each frame is one beat of the race. The sound is turned off,
// since the simulated browser has none.
pub fn start(title: Str, has_touch_screen: Bool = false, window: (Int, Int)? = none) -> BrowserTab {
  tab = open_blank_tab()
  if has_touch_screen { tab.add_touch_screen() }
  tab.visit("/")
  if window is some((width, height)) { tab.resize(width, height) }
  tab.set_frame_rate(4)
  tab.click(title)
  tab.click("Sound")
  tab.click("Start the race")
  tab
}

fn only_text(tab: BrowserTab, selector: Str) -> Text {
  [text] = tab.texts(css(selector)) else panic("there isn't just one {selector}")
  text
}

pub fn numbers(tab: BrowserTab, selector: Str) -> List<Int> {
  tab.texts(css(selector)).map(text => text.to_int() else panic("{text} isn't a number"))
}

pub fn stars(tab: BrowserTab, within: Str) -> Int { tab.count(css("{within} .won")) }

pub fn open_lane(tab: BrowserTab) -> List<Text> { tab.texts(css(".lane[aria-pressed=true] b")) }

// How many have finished, how many are written down, and how long the line has been blocked.
pub fn counts(tab: BrowserTab) -> List<Text> { tab.texts(css("header dd")) }

pub fn head_marshal(tab: BrowserTab) -> Text { only_text(tab, ".coaching") }

// Both lines of the cards' button, without the key that follows them.
pub fn cards(tab: BrowserTab) -> Text {
  "{only_text(tab, ".cards b")}, {only_text(tab, ".cards small").words().list()[..2].join(" ")}"
}

pub fn desks(tab: BrowserTab) -> List<Text> { tab.texts(css(".desk b")) }

// The numbers in the photograph that's waiting for a call, from top to bottom.
pub fn in_photo(tab: BrowserTab) -> List<Int> { numbers(tab, ".call .bib-number") }

// Whether the waiting photograph's numbers are both lit. They're never gray one at a time.
pub fn takes_calls(tab: BrowserTab) -> Bool {
  waiting = tab.count(css(".call button[aria-disabled=true]"))
  expect tab.count(css(".call button")) == 2 and waiting != 1
  waiting == 0
}

// How far each runner's chest is short of the line that's drawn, from top to bottom. A chest is 15
// ahead of its runner's middle.
pub fn gaps_to_line(tab: BrowserTab, print: Str) -> List<Int> {
  line_x = first_number(tab.attribute(css("{print} .line"), "d"), "M")
  List.filled_by(2, i => {
    transform = tab.attribute(css("{print} .sitter:nth-of-type({i + 1})"), "transform")
    line_x - 15 - first_number(transform, "translate(")
  })
}

fn first_number(attribute: Text?, prefix: Str) -> Int {
  ((attribute else "").strip_prefix(prefix) else "").cut(' ').0.to_int() else panic("not drawn")
}

pub fn sheet(tab: BrowserTab, lane: Int) -> List<Text> {
  tab.texts(css(".sheet:nth-child({lane}) li"))
}

pub fn clock(tab: BrowserTab) -> Text { only_text(tab, "[role=timer]") }

// Sets the replay's slider to a time in milliseconds.
pub fn go_to(tab: BrowserTab, time: Int) { tab.type("Moment in the race", "{time / 250}") }

pub fn take_over_at(tab: BrowserTab, time: Int) {
  tab.click("Watch it again")
  go_to(tab, time)
  tab.click("Take over")
}

// How many are in order, out of order and unresolved, and how long the line was blocked.
pub fn totals(tab: BrowserTab) -> List<Text> { tab.texts(css(".totals dd")) }

pub fn score(tab: BrowserTab) -> (Text, Int) { (totals(tab)[0], stars(tab, "h1")) }

pub fn notes(tab: BrowserTab) -> List<Text> { tab.texts(css(".notes li")) }

// The keys to press at each time on the race's clock, in milliseconds.
pub type Script = List<(Int, Text)>

// Starts a race, and plays it up to `stop`.
pub fn played(title: Str, script: Script, stop: Int) -> BrowserTab {
  tab = start(title)
  play_keys(tab, script, 0, stop)
  tab
}

// Plays on from `since` to `stop`, in milliseconds, pressing the keys that are due between them.
pub fn play_keys(tab: BrowserTab, script: Script, since: Int, stop: Int) {
  play_keys_in([tab], script, since, stop)
}

pub fn play_keys_in(tabs: [BrowserTab], script: Script, since: Int, stop: Int) {
  var now = since
  for (time, keys) in script {
    if not (since < time <= stop) { continue }
    wait(Duration.from_ms(time - now))
    for tab in tabs {
      for key in keys.chars { tab.press("{key}") }
    }

    now = time
  }

  wait(Duration.from_ms(stop - now))
}
