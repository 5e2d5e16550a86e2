fn finish(first: Int, second: Int, gap: Int) -> Photograph {
  winner = Runner { bib: first, name: "Ada", school: :ashgrove, time: 1000 }
  photograph(Field([winner, Runner { ..winner, bib: second, time: 1000 + gap }]), 0)
}

fn layout(photo: Photograph) -> List<(Int, Int)> {
  [photo.upper, photo.lower].map(subject => (subject.runner.bib, subject.short_of_line))
}

test "the winner is on the line, whether they're drawn above or below" {
  expect layout(finish(1, 2, 20)) == [(1, 0), (2, 12)]
  expect layout(finish(2, 1, 20)) == [(1, 12), (2, 0)]
}

test "a millisecond can be seen, and a minute is still in the picture" {
  expect layout(finish(1, 2, 1)) == [(1, 0), (2, 7)]
  expect layout(finish(1, 2, 60_000)) == [(1, 0), (2, 40)]
}
