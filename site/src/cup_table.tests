import test_tabs { BrowserTab, css, wait }
import ./page_helpers { start }

with test_tabs

// Each school in the table from the top, with its points in this column.
fn rows(tab: BrowserTab, column: Int = 1) -> List<Text> {
  tab.texts(css(".scores td")).chunks(3).map(cells => "{cells[0]} {cells[column]}")
}

// Runs a race whose one switch gets its card late, so that the posted order isn't the true one.
fn with_late_card(title: Str, swing: Duration, card: Duration) -> BrowserTab {
  tab = start(title)
  wait(swing)
  tab.press("2")
  wait(card - swing)
  tab.press("c")
  wait(80s)
  tab
}

test "a school that wins the cup on its fourth runner is at the top of the table" {
  // Thornhill's fourth runner is posted 11th, and Kingsmead's 13th.
  tab = with_late_card("Junior Trials", 5500ms, 10s)
  expect tab.has_text(css(".cup-verdict"), "Thornhill take the cup")
  expect rows(tab) == ["Thornhill 27", "Kingsmead 27", "Brookside 41", "Ashgrove 42"]
}
