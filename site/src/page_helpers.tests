// Steps and questions that the page tests share.
import test_tabs { BrowserTab, css, open_tab }

// Each frame is one beat of the race. The sound is turned off, since the simulated browser has
// none.
pub fn start(title: Str) -> BrowserTab {
  tab = open_tab("/")
  tab.set_frame_rate(4)
  tab.click(title)
  tab.click("Sound")
  tab.click("Start the race")
  tab
}

pub fn numbers(tab: BrowserTab, selector: Str) -> List<Int> {
  tab.texts(css(selector)).map(text => text.to_int() else panic("{text} isn't a number"))
}

pub fn stars(tab: BrowserTab, within: Str) -> Int { tab.count(css("{within} .won")) }
