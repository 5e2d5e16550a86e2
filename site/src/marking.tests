import random
import ./helpers { procession }
import ./records { Line, Sheet }

fn marks_of(field_size: Size, order: [Bib]) -> Marks {
  sheet: Sheet = order.map(bib => Line { bib, card: 1 })
  mark(records.post(field_size, [sheet]), procession(field_size).field)
}

test "one runner who's far out of place doesn't count against those they pass" {
  expect marks_of(5, [5, 1, 2, 3, 4]) == Marks { in_order: 4, out_of_order: [5], unresolved: 0 }
  expect marks_of(5, [2, 3, 4, 5, 1]) == Marks { in_order: 4, out_of_order: [1], unresolved: 0 }
}

test "a missing runner puts nobody out of order" {
  expect marks_of(4, [1, 3, 4]) == Marks { in_order: 3, out_of_order: [], unresolved: 1 }
  expect marks_of(2, []) == Marks { in_order: 0, out_of_order: [], unresolved: 2 }
}

test "the stars are for 70%, for 90%, and for a perfect list with a clear line" {
  expect marks_of(10, [1, 2, 3, 4, 5, 6]).stars(0) == 0
  expect marks_of(10, [1, 2, 3, 4, 5, 6, 7]).stars(0) == 1
  expect marks_of(10, [1, 2, 3, 4, 5, 6, 7, 8]).stars(0) == 1
  expect marks_of(10, [1, 2, 3, 4, 5, 6, 7, 8, 9]).stars(0) == 2
  expect marks_of(10, [1, 2, 3, 4, 5, 6, 7, 8, 10, 9]).stars(0) == 2
  expect marks_of(3, [1, 2, 3]).stars(each(1, 12)) == 2
  expect marks_of(3, [1, 2, 3]).stars(13) == 1
  expect marks_of(3, [1, 2, 3]).stars(0) == 3
}

// Tries keeping each number and leaving it out.
fn longest_by_trial(numbers: [Int], floor: Int) -> Int {
  first = numbers.first() else return 0
  without = longest_by_trial(numbers[1..], floor)
  if first > floor { max(without, 1 + longest_by_trial(numbers[1..], first)) } else { without }
}

test "no longer rise can be found by trying them all" (seed: u32) {
  var rng = random.new(seed), numbers = List.filled_by(10, i => i)
  rng.shuffle(edit numbers)
  rise = longest_rise(numbers)
  expect rise.size == longest_by_trial(numbers, -1)
  expect rise == rise.sorted() and rise == numbers.filter(number => rise.has(number))
}

type Number = Int where 1 <= it <= 4

test "everyone is counted once, and only the whole true order is perfect" (written: [Number]) {
  var order = List<Bib>()
  for bib in written {
    if not order.has(bib) { order.push(bib) }
  }

  marks = marks_of(4, order)
  expect marks.field_size() == 4 and marks.unresolved == 4 - order.size
  expect marks.is_perfect() == (order == [1, 2, 3, 4])
}
