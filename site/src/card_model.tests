// Where the cards go in random races, beside a plain model that shares no code with the race.
import random
import ./careless { CarelessMarshal }
import ./chutes { Chutes }
import ./field
import ./races { Race }

// One spot in a lane, with how many swings there had been when it was taken.
data Spot { swings: Int, card: Int? = none, is_covered: Bool }

// The plain model of the cards. It's told who goes in and who's written down, and no more.
data CardModel {
  lanes: List<List<Spot>>,
  cards: Int,
  open: Int = 0,
  swings: Int = 0,
  given: Int = 0,
  is_ready: Bool = true,
}

fn CardModel.has_latest(self) -> Bool { @lanes[@open].any(spot => spot.card == some(@given)) }

fn CardModel.swing(edit self, lane: Int) {
  if lane == @open { return }
  @open = lane
  @swings += 1
  if @has_latest() { @is_ready = false }
}

fn CardModel.hand_card(edit self, written: Int) {
  if @is_ready or @has_latest() or @given == @cards { return }
  for row in written..@lanes[@open].size {
    if @lanes[@open][row].swings != @swings { continue }
    if not @has_latest() {
      @given += 1
      @lanes[@open][row].card = @given
    }

    @lanes[@open][row].is_covered = true
  }

  @is_ready = not @has_latest()
}

fn CardModel.admit(edit self) {
  var spot = Spot { swings: @swings, is_covered: @is_ready or @has_latest() }
  if @is_ready {
    @given += 1
    spot.card = @given
    @is_ready = false
  }

  @lanes[@open].push(spot)
}

test "cards go where a plain model puts them, however late" (race: Race, seed: u32) {
  var chutes = Chutes(race, field.draw(race, seed)), rng = random.new(seed)
  var model = CardModel { lanes: List.filled(race.lanes, List<Spot>()), cards: race.cards }
  marshal = CarelessMarshal { swings: 0.06, swings_again: 0.06, cards: 0.07 }
  while not chutes.is_over() {
    for command in marshal.commands(edit rng, chutes) {
      if command is :swing(lane) { model.swing(lane) }
      if command == :hand_card { model.hand_card(chutes.lanes[model.open].sheet.size) }
      chutes.obey(command)
    }

    chutes.advance()
    if chutes.lanes[model.open].next_row() > model.lanes[model.open].size { model.admit() }

    expect (chutes.cards_given, chutes.has_card_in_hand) == (model.given, model.is_ready)
    for index, lane in chutes.lanes {
      lines = lane.sheet + lane.queue.map(walker => walker.line)
      expect lines.map(line => line.card) == model.lanes[index].map(spot => spot.card)
      for row, spot in model.lanes[index] {
        expect chutes.mishaps.has(:uncarded(index, row)) == not spot.is_covered
      }
    }
  }
}
