// "ab" is a runner from Ashgrove, and then one from Brookside.
fn finish(initials: Str) -> List<Runner> {
  initials.bytes.map(initial => {
    school = School.all.first_where(it => it.name[0] == initial) else panic("no such school")
    Runner { bib: 0, name: "", school, time: 0 }
  })
}

test "only a school's first four score, and three aren't a team" {
  order = finish("kkkbaaaabbba")
  expect score(:ashgrove, order) == some(5 + 6 + 7 + 8)
  expect score(:brookside, order) == some(4 + 9 + 10 + 11)
  expect score(:kingsmead, order) is none
  expect winner(order) == some(School.ashgrove)
}

test "a tie goes to the school that got its team home first" {
  order = finish("abbaabba")
  expect score(:ashgrove, order) == score(:brookside, order)
  expect winner(order) == some(School.brookside)
}

test "with no teams there's no winner" {
  expect winner([]) is none and winner(finish("abkt")) is none
}
