// Marks a posting against the true order.
import ./chutes { Chutes }
import ./field { Field }
import ./records { Bib, Posting }

// The line can be blocked for three seconds before that costs a second star.
const forgivable_beats = 12

pub type Stars = Int where 0 <= it <= 3

pub data Marks { in_order: Int, out_of_order: List<Bib>, unresolved: Int }

// How a race came out.
pub data Results { posting: Posting, marks: Marks, stars: Stars }

pub fn results_of(chutes: Chutes) -> Results {
  // Three stars never go to a blocked line, or to a list with anyone missing or out of order.
  claim result.posting == chutes.post()
  claim if result.stars == 3 {
    chutes.beats_blocked == 0
      and result.posting.unresolved.is_empty()
      and every a in chutes.field.runners {
        every b in chutes.field.runners {
          if result.posting.is_ahead(a.bib, b.bib) { a.time <= b.time }
        }
      }
  }

  posting = chutes.post()
  marks = mark(posting, chutes.field)
  stars = marks.stars(chutes.beats_blocked)
  Results { posting, marks, stars }
}

// One runner who's missing or misplaced shifts everyone after them, and it would be unfair to count
// all of those. So the ones out of order are the fewest that would have to move to mend the list.
pub fn mark(posting: Posting, field: Field) -> Marks {
  // No two who are counted as in order have been posted the wrong way round.
  claim if posting.placed.all_distinct(placing => placing.bib) {
    every a in field.runners {
      every b in field.runners {
        if posting.is_ahead(a.bib, b.bib) and b.time < a.time {
          result.out_of_order.has(a.bib) or result.out_of_order.has(b.bib)
        }
      }
    }
  }

  claim result.unresolved == posting.unresolved.size

  bibs = posting.placed.map(placing => placing.bib)
  kept = longest_rise(bibs.map(bib => field.place_of(bib)))
  Marks {
    in_order: kept.size,
    out_of_order: bibs.filter(bib => not kept.has(field.place_of(bib))),
    unresolved: posting.unresolved.size,
  }
}

// As many of the numbers as can be kept, in their order, so that each is above the last.
fn longest_rise(numbers: [Int]) -> List<Int> {
  claim is_rise_in(result, numbers)

  var rises = List<List<Int>>()
  for i, number in numbers {
    invariant rises.size == i and every k in 0..i {
      is_rise_in(rises[k], numbers) and ends_by(rises[k], numbers, k, numbers[k])
    }

    var best = List<Int>()
    for earlier in 0..i {
      invariant is_rise_in(best, numbers) and ends_by(best, numbers, i - 1, number - 1)

      if numbers[earlier] < number and rises[earlier].size > best.size { best = rises[earlier] }
    }

    rises.push(best + [number])
  }

  rises.max_by(rise => rise.size) else []
}

// Unless a number is repeated, those that are kept come in rising order.
spec fn is_rise_in(kept: [Int], numbers: [Int]) -> Bool {
  if numbers.all_distinct(number => number) {
    every later in 0..numbers.size {
      every earlier in 0..later {
        if kept.has(numbers[earlier]) and kept.has(numbers[later]) {
          numbers[earlier] < numbers[later]
        }
      }
    }
  }
}

spec fn ends_by(kept: [Int], numbers: [Int], last: Int, highest: Int) -> Bool {
  every number in kept {
    number <= highest and any i in 0..numbers.size { i <= last and numbers[i] == number }
  }
}

pub fn Marks.field_size(self) -> Int { @in_order + @out_of_order.size + @unresolved }

pub fn Marks.is_perfect(self) -> Bool { @out_of_order.is_empty() and @unresolved == 0 }

pub fn Marks.stars(self, beats_blocked: Int) -> Stars {
  claim (result == 3) == (@out_of_order.size == 0 and @unresolved == 0 and beats_blocked == 0)

  // Three seconds are twelve beats.
  spec everyone = @in_order + @out_of_order.size + @unresolved
  claim if result < 3 {
    (result == 2) == (100 * @in_order >= 90 * everyone and beats_blocked <= 12)
  }

  claim if result < 2 { (result == 1) == (100 * @in_order >= 70 * everyone) }

  if @is_perfect() and beats_blocked == 0 { return 3 }
  if @in_order * 10 >= @field_size() * 9 and beats_blocked <= forgivable_beats { return 2 }
  if @in_order * 10 >= @field_size() * 7 { 1 } else { 0 }
}
