// The team cup. A school's score is the sum of its first four places, and the lowest score wins.
import ./field { Runner, School }

const scorers = 4

// Places count from 1. It's none for a school with too few finishers to make a team.
pub fn score(school: School, order: [Runner]) -> Int? {
  places = scoring_places(school, order)
  if places.size == scorers { places.sum() } else { none }
}

// A tie goes to the school whose last scorer finished first.
pub fn winner(order: [Runner]) -> School? {
  teams = School.all.filter(school => score(school, order) is not none)
  teams.min_by(school => {
    places = scoring_places(school, order)
    (places.sum(), places[scorers - 1])
  })
}

fn scoring_places(school: School, order: [Runner]) -> List<Int> {
  var places = List<Int>()
  for i, runner in order {
    if runner.school == school and places.size < scorers { places.push(i + 1) }
  }

  places
}
