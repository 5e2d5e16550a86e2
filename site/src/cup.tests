import ./entries
import ./helpers

// "ab" is a runner from Ashgrove, and then one from Brookside.
fn finish(initials: Str) -> List<Runner> {
  initials.bytes.map(initial => {
    school = School.all.first_where(it => it.name[0] == initial) else panic("no such school")
    Runner { bib: 0, name: "", school, time: 0 }
  })
}

test "only a school's first four score, and three aren't a team" {
  order = finish("kkkbaaaabbba")
  expect score(:ashgrove, order) == some(5 + 6 + 7 + 8)
  expect score(:brookside, order) == some(4 + 9 + 10 + 11)
  expect score(:kingsmead, order) is none
  expect winner(order) == some(School.ashgrove)
}

test "a tie goes to the school that got its team home first" {
  order = finish("abbaabba")
  expect score(:ashgrove, order) == score(:brookside, order)
  expect winner(order) == some(School.brookside)
}

test "with no teams there's no winner" {
  expect winner([]) is none and winner(finish("abkt")) is none
}

test "the Fun Run from seed 13 is a tie, which Thornhill win, as posted and really" {
  var chutes = entries.line_up(:fun_run, 13)
  helpers.play_out(edit chutes)
  order = chutes.field.runners
  expect helpers.posted_order(chutes) == order.map(runner => runner.bib)
  expect scoring_places(:ashgrove, order) == [1, 7, 9, 15]
  expect scoring_places(:thornhill, order) == [3, 8, 10, 11]
  expect ranking(order).map(school => "{school.title} {score(school, order) else 0}")
    == ["Thornhill 32", "Ashgrove 32", "Brookside 36", "Kingsmead 44"]
  expect winner(order) == some(School.thornhill)
}
