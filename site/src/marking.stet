// Marks a posting against the true order.
import ./field { Field }
import ./records { Bib, Posting }

// The line can be blocked for three seconds before that costs a second star.
const forgivable_beats = 12

pub type Stars = Int where 0 <= it <= 3

pub data Marks { in_order: Int, out_of_order: List<Bib>, unresolved: Int }

// One runner who's missing or misplaced shifts everyone after them, and it would be unfair to count
// all of those. So the ones out of order are the fewest that would have to move to mend the list.
pub fn mark(posting: Posting, field: Field) -> Marks {
  bibs = posting.placed.map(placing => placing.bib)
  kept = longest_rise(bibs.map(bib => field.place_of(bib)))
  Marks {
    in_order: kept.size,
    out_of_order: bibs.filter(bib => not kept.has(field.place_of(bib))),
    unresolved: posting.unresolved.size,
  }
}

// As many of the numbers as can be kept, in their order, so that each is above the last.
fn longest_rise(numbers: [Int]) -> List<Int> {
  var rises = List<List<Int>>()
  for i, number in numbers {
    var best = List<Int>()
    for earlier in 0..i {
      if numbers[earlier] < number and rises[earlier].size > best.size { best = rises[earlier] }
    }

    rises.push(best + [number])
  }

  rises.max_by(rise => rise.size) else []
}

pub fn Marks.field_size(self) -> Int { @in_order + @out_of_order.size + @unresolved }

pub fn Marks.is_perfect(self) -> Bool { @out_of_order.is_empty() and @unresolved == 0 }

pub fn Marks.stars(self, beats_blocked: Int) -> Stars {
  if @is_perfect() and beats_blocked == 0 { return 3 }
  if @in_order * 10 >= @field_size() * 9 and beats_blocked <= forgivable_beats { return 2 }
  if @in_order * 10 >= @field_size() * 7 { 1 } else { 0 }
}
