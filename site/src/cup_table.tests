import test_tabs { BrowserTab, css, wait }
import ./field { School }
import ./page_helpers { numbers, played, start }

with test_tabs

// Each school in the table from the top, with its points in this column.
fn rows(tab: BrowserTab, column: Int = 1) -> List<Text> {
  tab.texts(css(".scores td")).chunks(3).map(cells => "{cells[0]} {cells[column]}")
}

// Runs a race whose switch misses its card, so that the posted order isn't the true one. The rope
// goes away and back before the card comes, so it's only for those who follow.
fn with_missed_card(title: Str, swing: Int, card: Int) -> BrowserTab {
  played(title, [(swing, "2"), (card, "12c")], card + 80_000)
}

test "a school that wins the cup on its fourth runner is at the top of the table" {
  // Thornhill's fourth runner is posted 11th, and Kingsmead's 13th.
  tab = with_missed_card("Junior Trials", 5500, 10_000)
  expect tab.has_text(css(".cup-verdict"), "Thornhill take the cup")
  expect rows(tab) == ["Thornhill 27", "Kingsmead 27", "Brookside 41", "Ashgrove 42"]
}

// Works the table out from one of the page's two lists, as a teacher would.
fn rows_owed(tab: BrowserTab, list: Str, is_highest_first: Bool = false) -> List<Text> {
  var teams = List<(Int, Int, Text)>(), others = List<Text>()
  for school in School.all {
    places = numbers(tab, "{list} li:has(.kit-{school.name}) .place")
    if places.size < 4 {
      others.push("{school.title} no team")
    } else {
      points = places[..4].sum()
      teams.push(
        (if is_highest_first { -points } else { points }, places[3], "{school.title} {points}")
      )
    }
  }

  teams.sorted().map(team => team.2) + others
}

// Returns whether any two teams were level.
fn expect_table_follows_lists(tab: BrowserTab) -> Bool {
  posted = rows(tab)
  expect posted == rows_owed(tab, ".posted")
  (leader, points) = posted[0].cut(' ')
  expect tab.has_text(css(".cup-verdict"), "{leader} take the cup") == (points != some("no team"))

  tab.click("Really")
  expect rows(tab, column: 2) == rows_owed(tab, ".true-order")
  tab.click("Really")
  expect rows(tab, column: 2) == rows_owed(tab, ".true-order", is_highest_first: true)
  tab.click("Posted")
  expect rows(tab) == posted
  tab.click("Posted")
  expect rows(tab) == rows_owed(tab, ".posted", is_highest_first: true)

  scores = posted.filter_map(row => row.cut(' ').1?.to_int())
  Set.of(scores).size < scores.size
}

test "in field after field, the table is in the cup's own order, whichever column sorts it" {
  set_time_limit(3m)
  tab = start("The Fun Run")
  var ties = 0
  for _ in 0..22 {
    wait(80s)
    if expect_table_follows_lists(tab) { ties += 1 }
    tab.click("New runners")
    tab.click("Start the race")
  }

  expect ties >= 3
}

test "the table is in the cup's own order when the posted places aren't the true ones" {
  set_time_limit(3m)
  (title, swing, card) = each(
    ("The Fun Run", 10_000, 11_500),
    ("The Fun Run", 13_000, 15_000),
    ("The Fun Run", 4000, 16_000),
    ("The Fun Run", 4000, 40_000),
    ("Junior Trials", 5500, 10_000),
  )
  _ = expect_table_follows_lists(with_missed_card(title, swing, card))
}

test "the Fun Run's first field has a tie for second place" {
  tab = start("The Fun Run")
  wait(80s)
  expect rows(tab) == ["Thornhill 31", "Brookside 35", "Kingsmead 35", "Ashgrove 38"]
}
