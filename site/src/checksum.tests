// Notices any change to how races end. Its five numbers should change only when a rule does.
import random
import ./careless { CarelessMarshal }
import ./chutes { Chutes }
import ./field
import ./helpers { posted_order }
import ./races { Race }

// A checksum of the results of many careless races, in which a card comes on time or not at all.
fn results_with_no_late_card(race: Race) -> Int {
  marshal = CarelessMarshal { swings: 0.06, cards: 0.25, attends: 0.1 }
  var sum = 0
  for seed in 1..=40 {
    var chutes = Chutes(race, field.draw(race, seed)), rng = random.new(seed), row_at_swing = 0
    while not chutes.is_over() {
      for command in marshal.commands(edit rng, chutes) {
        if command is :swing(lane) and lane != chutes.open_lane {
          row_at_swing = chutes.lanes[lane].next_row()
        }

        is_late =
          command == :hand_card and chutes.lanes[chutes.open_lane].next_row() != row_at_swing
        if not is_late { chutes.obey(command) }
      }

      chutes.advance()
    }

    for number in posted_order(chutes) + [chutes.beat, chutes.beats_blocked, chutes.mishaps.size] {
      sum = (sum * 1009 + number) % 1_000_000_007
    }
  }

  sum
}

test "200 careless races with no late card end as they always have" {
  set_time_limit(2m)
  expect Race.all.map(results_with_no_late_card)
    == [420_281_415, 403_780, 312_075_357, 876_196_248, 347_762_213]
}
