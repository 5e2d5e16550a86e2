import test_tabs { BrowserTab, becomes_true, css, wait }
import ./field { Runner }
import ./page_helpers {
  gaps_to_line, head_marshal, in_photo, notes, numbers, play_keys, score, start,
}
import ./playthroughs { county_at, county_opening, perfect_county }

with test_tabs

// Does what the head marshal says, apart from calling a photograph.
fn take_advice(tab: BrowserTab) {
  advice = head_marshal(tab)
  if advice.contains("hand out card") { tab.press("c") }
  if advice.contains("has stalled") { tab.press("t") }
  if advice.contains("Two friends") { tab.press("f") }
  for lane, desk_key in ["q", "w", "e", "r"] {
    if advice.contains("rope to lane {lane + 1}") { tab.press("{lane + 1}") }
    if advice.contains("writing in lane {lane + 1}") { tab.press(desk_key) }
  }
}

// Returns the row that the winner is drawn in.
fn expect_shown(tab: BrowserTab, print: Str, winner: Runner, loser: Runner) -> Int {
  (shown, gaps) = (numbers(tab, "{print} .bib-number"), gaps_to_line(tab, print))
  row = if shown[0] == winner.bib { 0 } else { 1 }
  expect shown[row] == winner.bib and shown[1 - row] == loser.bib
  expect gaps[row] == 0 and gaps[1 - row] >= 5

  label = tab.attribute(css(print), "aria-label") else ""
  expect label.contains("{winner.bib} is on the line")
  expect label.contains("{loser.bib} is short of the line")
  row
}

test "each of a race's photographs shows its own winner, when it's called and in the album" {
  set_time_limit(3m)
  runners = field.draw(:county, 1).runners
  places = List.filled_by(90, i => i).filter(i => runners[i].quirk is :close_to_next(_))
  tab = start("County Classic")
  var rows = List<Int>()
  while not tab.is_visible("As posted") {
    take_advice(tab)
    if tab.is_visible("Who was first?") {
      place = places[rows.size]
      row = expect_shown(tab, ".call .print", runners[place], runners[place + 1])
      tab.press(if row == 0 { "a" } else { "z" })
      rows.push(row)
    }

    wait(500ms)
  }

  expect rows.size == 4 and rows.has(0) and rows.has(1)
  expect numbers(tab, ".posted .bib") == runners.map(runner => runner.bib)
  for i, place in places {
    (winner, loser) = (runners[place], runners[place + 1])
    _ = expect_shown(tab, "figure:nth-child({i + 1}) .print", winner, loser)
    expect tab.texts(css("figcaption"))[i]
      == "{winner.bib} beat {loser.bib} by {loser.time - winner.time} ms"
  }
}

test "a press that's doubled, or a moment late, doesn't call the next photograph" {
  set_time_limit(3m)
  tab = county_at(36_000)
  expect in_photo(tab) == [5, 17]
  if each("doubled", "late") == "doubled" { tab.press("z") } else { wait(750ms) }
  expect in_photo(tab) == [14, 84]
  tab.press("z")
  expect in_photo(tab) == [14, 84]
}

fn is_ready(tab: BrowserTab) -> Bool {
  waiting = tab.count(css(".call button[aria-disabled=true]"))
  expect tab.count(css(".call button")) == 2 and waiting != 1
  waiting == 0
}

type Means = key | click | tap

fn call(tab: BrowserTab, bib: Int, means: Means = :key) {
  match means {
    :key => tab.press(if in_photo(tab).find(bib) == some(0) { "a" } else { "z" })
    :click => tab.click("{bib} was first")
    :tap => tab.tap("{bib} was first")
  }
}

// Lets the race finish, and returns what went wrong with those two photographs.
fn notes_on_photos(tab: BrowserTab) -> List<Text> {
  wait(80s)
  expect tab.is_visible("What went wrong")
  notes(tab).filter(note => { ["17 beat 5", "14 beat 84"].any(pair => note.contains(pair)) })
}

test "after a call, the next photograph takes no key, click or tap until a second is up" {
  set_time_limit(3m)
  means = each(Means.all)
  tab = county_at(36_000)
  call(tab, 17, means)
  for _ in 0..4 {
    expect in_photo(tab) == [14, 84] and not is_ready(tab)
    call(tab, 84, means)
    wait(250ms)
  }

  expect in_photo(tab) == [14, 84] and is_ready(tab)
  call(tab, 14, means)
  expect in_photo(tab).is_empty() and notes_on_photos(tab).is_empty()
}

test "a press that begins too soon is dropped, though it's held until the second is up" {
  set_time_limit(3m)
  tab = county_at(36_000)
  call(tab, 17)
  wait(750ms)
  is_finger = each(false, true)
  if is_finger {
    tab.finger_down("84 was first", 10.0, 10.0)
  } else {
    tab.hover("84 was first")
    tab.pointer_down()
  }

  wait(250ms)
  if is_finger { tab.finger_up() } else { tab.pointer_up() }
  expect in_photo(tab) == [14, 84] and is_ready(tab)
  call(tab, 84, if is_finger { :tap } else { :click })
  expect in_photo(tab).is_empty()
}

test "Space that goes down too soon calls nobody, and a call at 37 s still wins three stars" {
  set_time_limit(3m)
  tab = county_at(36_000)
  tab.press("t")
  call(tab, 17)
  wait(750ms)
  if each("too soon", "in time") == "too soon" {
    tab.focus("84 was first")
    tab.key_down("space")
    wait(250ms)
    tab.key_up("space")
    expect in_photo(tab) == [14, 84]
    tab.press("a")
  } else {
    wait(250ms)
    tab.press_in("14 was first", "space")
  }

  expect in_photo(tab).is_empty()
  play_keys(tab, perfect_county, 37_000, 80_000)
  expect score(tab) == ("90 of 90", 3)
}

test "Enter calls a photograph, though a click on it was begun too soon and given up" {
  set_time_limit(3m)
  tab = county_at(36_000)
  call(tab, 17)
  tab.hover("14 was first")
  tab.pointer_down()
  tab.point_at(css(".coaching"), 10.0, 10.0)
  tab.pointer_up()
  wait(2s)
  tab.press_in("14 was first", "enter")
  expect in_photo(tab).is_empty()
}

test "after a photograph runs out, the next takes no call until a second is up" {
  set_time_limit(3m)
  tab = county_at(37_000)
  call(tab, 84)
  wait(500ms)
  call(tab, 84)
  expect not is_ready(tab)
  wait(250ms)
  expect is_ready(tab)
  call(tab, 14)
  expect in_photo(tab).is_empty()
  expect notes_on_photos(tab) == ["26.75 s Number 17 beat 5, but their photograph wasn't called."]
}

test "a photograph that had to wait still runs out ten seconds after its own finish" {
  set_time_limit(3m)
  tab = county_at(45_250)
  expect in_photo(tab) == [14, 84]
  wait(250ms)
  expect not in_photo(tab).has(14)
}

test "a photograph that appears during that second waits out the rest of it" {
  set_time_limit(3m)
  tab = county_at(35_250)
  call(tab, 17)
  expect in_photo(tab).is_empty()
  play_keys(tab, county_opening, 35_250, 35_500)
  call(tab, 84)
  expect in_photo(tab) == [14, 84] and not is_ready(tab)
  wait(750ms)
  call(tab, 84)
  expect notes_on_photos(tab)
    == ["35.50 s Number 14 beat 84, but their photograph was called the other way."]
}

test "a photograph that doesn't follow another can be called the moment that it appears" {
  set_time_limit(3m)
  tab = county_at(26_750)
  expect in_photo(tab) == [5, 17] and is_ready(tab)
  call(tab, 17)
  expect in_photo(tab).is_empty()
  play_keys(tab, county_opening, 26_750, 35_500)
  expect in_photo(tab) == [14, 84] and is_ready(tab)
  call(tab, 14)
  expect in_photo(tab).is_empty() and notes_on_photos(tab).is_empty()
}

test "a photograph says so while another is waiting behind it" {
  set_time_limit(3m)
  tab = county_at(35_250)
  expect in_photo(tab) == [5, 17] and not tab.has_text(css(".call"), "waiting")
  play_keys(tab, county_opening, 35_250, 35_500)
  expect in_photo(tab) == [5, 17] and tab.is_visible("1 more waiting") and is_ready(tab)
  if each("called", "left") == "called" { call(tab, 17) } else { wait(1250ms) }
  expect in_photo(tab) == [14, 84] and not tab.has_text(css(".call"), "waiting")
}

test "a photograph shows the true winner on the line, and calling it posts them in that order" {
  set_time_limit(3m)
  runners = field.draw(:county, 1).runners
  place = runners.find_where(it => it.quirk is :close_to_next(_)) else panic("none")
  (winner, loser) = (runners[place].bib, runners[place + 1].bib)
  tab = start("County Classic")
  expect becomes_true(1m, () => tab.is_visible("Who was first?"))
  shown = in_photo(tab)
  top = if shown == [winner, loser] { 0 } else { 1 }
  expect shown[top] == winner and shown[1 - top] == loser

  gaps = gaps_to_line(tab, ".call .print")
  expect tab.attribute(css(".call .line"), "d") == some("M150 0v164")
  expect gaps[top] == 0 and gaps[1 - top] > 5
  expect tab.count(css(".question")) == 2

  (key, called) = each(("a", 0), ("z", 1))
  tab.press(key)
  expect not tab.is_visible("Who was first?") and tab.count(css(".question")) == 0
  wait(2m)
  expect numbers(tab, ".posted .bib")[place..place + 2] == [shown[called], shown[1 - called]]
  expect tab.texts(css("figcaption"))[0].starts_with("{winner} beat {loser} by ")
}

test "each of a photograph's buttons is level with its runner, and calls them first" {
  set_time_limit(3m)
  tab = start("District Final")
  expect becomes_true(1m, () => tab.is_visible("Who was first?"))
  wait(1s)
  print = tab.bounding_box(css(".print"))
  for bib in in_photo(tab) {
    button = tab.bounding_box("{bib} was first")
    vest = tab.bounding_box(css(".call .bib-number", text: "{bib}"))
    expect button.y < vest.y + vest.height / 2.0 < button.y + button.height
    expect print.y < vest.y and vest.y + vest.height < print.y + print.height
  }

  tab.click("34 was first")
  wait(2m)
  expect numbers(tab, ".posted .bib")[9..11] == [34, 1]
}
