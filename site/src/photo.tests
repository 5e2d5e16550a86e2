import test_tabs { BrowserTab, becomes_true, css, wait }
import ./field { Runner }
import ./page_helpers {
  gaps_to_line, head_marshal, in_photo, numbers, play_keys, start, takes_calls,
}
import ./playthroughs { county_at, county_opening }

with test_tabs

// Does what the head marshal says, apart from calling a photograph.
fn take_advice(tab: BrowserTab) {
  advice = head_marshal(tab)
  if advice.contains("hand out card") { tab.press("c") }
  if advice.contains("has stalled") { tab.press("t") }
  if advice.contains("Two friends") { tab.press("f") }
  for lane, desk_key in ["q", "w", "e", "r"] {
    if advice.contains("rope to lane {lane + 1}") { tab.press("{lane + 1}") }
    if advice.contains("writing in lane {lane + 1}") { tab.press(desk_key) }
  }
}

// Returns the row that the winner is drawn in.
fn expect_shown(tab: BrowserTab, print: Str, winner: Runner, loser: Runner) -> Int {
  (shown, gaps) = (numbers(tab, "{print} .bib-number"), gaps_to_line(tab, print))
  row = if shown[0] == winner.bib { 0 } else { 1 }
  expect shown[row] == winner.bib and shown[1 - row] == loser.bib
  expect gaps[row] == 0 and gaps[1 - row] >= 5

  label = tab.attribute(css(print), "aria-label") else ""
  expect label.contains("{winner.bib} is on the line")
  expect label.contains("{loser.bib} is short of the line")
  row
}

test "each of a race's photographs shows its own winner, when it's called and in the album" {
  set_time_limit(3m)
  runners = field.draw(:county, 1).runners
  places = List.filled_by(90, i => i).filter(i => runners[i].quirk is :close_to_next(_))
  tab = start("County Classic")
  var rows = List<Int>()
  while not tab.is_visible("As posted") {
    take_advice(tab)
    if tab.is_visible("Who was first?") {
      place = places[rows.size]
      row = expect_shown(tab, ".call .print", runners[place], runners[place + 1])
      tab.press(if row == 0 { "a" } else { "z" })
      rows.push(row)
    }

    wait(500ms)
  }

  expect rows.size == 4 and rows.has(0) and rows.has(1)
  expect numbers(tab, ".posted .bib") == runners.map(runner => runner.bib)
  for i, place in places {
    (winner, loser) = (runners[place], runners[place + 1])
    _ = expect_shown(tab, "figure:nth-child({i + 1}) .print", winner, loser)
    expect tab.texts(css("figcaption"))[i]
      == "{winner.bib} beat {loser.bib} by {loser.time - winner.time} ms"
  }
}

test "a photograph that had to wait still runs out ten seconds after its own finish" {
  set_time_limit(3m)
  tab = county_at(45_250)
  expect in_photo(tab) == [14, 84]
  wait(250ms)
  expect not in_photo(tab).has(14)
}

test "a photograph says so while another is waiting behind it" {
  set_time_limit(3m)
  tab = county_at(35_250)
  expect in_photo(tab) == [5, 17] and not tab.has_text(css(".call"), "waiting")
  play_keys(tab, county_opening, 35_250, 35_500)
  expect in_photo(tab) == [5, 17] and tab.is_visible("1 more waiting") and takes_calls(tab)
  if each("called", "left") == "called" { tab.press("z") } else { wait(1250ms) }
  expect in_photo(tab) == [14, 84] and not tab.has_text(css(".call"), "waiting")
}

test "a photograph shows the true winner on the line, and calling it posts them in that order" {
  set_time_limit(3m)
  runners = field.draw(:county, 1).runners
  place = runners.find_where(it => it.quirk is :close_to_next(_)) else panic("none")
  (winner, loser) = (runners[place].bib, runners[place + 1].bib)
  tab = start("County Classic")
  expect becomes_true(1m, () => tab.is_visible("Who was first?"))
  shown = in_photo(tab)
  top = if shown == [winner, loser] { 0 } else { 1 }
  expect shown[top] == winner and shown[1 - top] == loser

  gaps = gaps_to_line(tab, ".call .print")
  expect tab.attribute(css(".call .line"), "d") == some("M150 0v164")
  expect gaps[top] == 0 and gaps[1 - top] > 5
  expect tab.count(css(".question")) == 2

  (key, called) = each(("a", 0), ("z", 1))
  tab.press(key)
  expect not tab.is_visible("Who was first?") and tab.count(css(".question")) == 0
  wait(2m)
  expect numbers(tab, ".posted .bib")[place..place + 2] == [shown[called], shown[1 - called]]
  expect tab.texts(css("figcaption"))[0].starts_with("{winner} beat {loser} by ")
}

test "each of a photograph's buttons is level with its runner, and calls them first" {
  set_time_limit(3m)
  tab = start("District Final")
  expect becomes_true(1m, () => tab.is_visible("Who was first?"))
  wait(1s)
  print = tab.bounding_box(css(".print"))
  for bib in in_photo(tab) {
    button = tab.bounding_box("{bib} was first")
    vest = tab.bounding_box(css(".call .bib-number", text: "{bib}"))
    expect button.y < vest.y + vest.height / 2.0 < button.y + button.height
    expect print.y < vest.y and vest.y + vest.height < print.y + print.height
  }

  tab.click("34 was first")
  wait(2m)
  expect numbers(tab, ".posted .bib")[9..11] == [34, 1]
}
