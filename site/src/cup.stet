// The team cup. A school's score is the sum of its first four places, and the lowest score wins.
import ./field { Runner, School }

const scorers = 4

// Places count from 1. It's none for a school with too few finishers to make a team.
pub fn score(school: School, order: [Runner]) -> Int? {
  places = scoring_places(school, order)
  if places.size == scorers { places.sum() } else { none }
}

// Every school, from the best down. A tie goes to the one whose last scorer finished first, and
// those with no team come last.
pub fn ranking(order: [Runner]) -> List<School> {
  School.all.sorted_by(school => if score(school, order) is some(points) {
    (false, points, scoring_places(school, order)[scorers - 1])
  } else {
    (true, 0, 0)
  })
}

pub fn winner(order: [Runner]) -> School? {
  ranking(order).first_where(school => score(school, order) is not none)
}

fn scoring_places(school: School, order: [Runner]) -> List<Int> {
  var places = List<Int>()
  for i, runner in order {
    if runner.school == school and places.size < scorers { places.push(i + 1) }
  }

  places
}
