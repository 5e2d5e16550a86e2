// One roped lane. Runners shuffle down it a spot at a time, and are written down at its end.
import ./records { Bib, Line, Sheet }

// Spots count up from the desk, which is spot 0. Runners come in a few spots short of the ropes.
pub const capacity = 8
pub const entrance = capacity + 2

pub const beats_to_write = 6

// `line` is what will be written down for whoever is standing here.
pub data Walker { line: Line, spot: Int, is_stopped: Bool = false }

pub type Lane {
  pub readonly queue: List<Walker> = [],
  pub readonly sheet: Sheet = [],
  pub readonly beats_spent_writing: Int = 0,
}
  claim every method { is_kept(old @sheet, @sheet) }
  claim every method except [set_stopped, trade] { stopped_pairs_stay_together(old self, self) }

// Lines have only been added at the foot.
pub spec fn is_kept(before: [Line], after: [Line]) -> Bool {
  before.size <= after.size and after[..before.size] == before
}

// Whoever has stopped with someone right behind them is still stopped, with that runner behind.
spec fn stopped_pairs_stay_together(before: Lane, after: Lane) -> Bool {
  every first: Bib {
    every second: Bib {
      if before.is_holding(first, second) { after.is_holding(first, second) }
    }
  }
}

pub fn Lane.new() -> Lane { Lane {} }

// Everyone who has come into the lane, whether they've been written down yet or not.
pub spec fn Lane.lines(self) -> [Line] { @sheet + @queue.map(walker => walker.line) }

// The row of the sheet that the next runner to come in will be written on.
pub fn Lane.next_row(self) -> Int { @sheet.size + @queue.size }

// Who's written on this row of the sheet, or is queueing to be.
pub fn Lane.bib_in_row(self, row: Int) -> Bib {
  if row < @sheet.size { @sheet[row].bib } else { @queue[row - @sheet.size].line.bib }
}

pub spec fn Lane.cards(self) -> [Int?] { @lines().map(line => line.card) }

pub spec fn Lane.are_together(self, first: Bib, second: Bib) -> Bool {
  any i in 1..@queue.size {
    @queue[i - 1].line.bib == first and @queue[i].line.bib == second
  }
}

pub spec fn Lane.is_holding(self, first: Bib, second: Bib) -> Bool {
  any i in 1..@queue.size {
    @queue[i - 1].line.bib == first and @queue[i - 1].is_stopped and @queue[i].line.bib == second
  }
}

// How many more runners would find a place between the ropes. The spots ahead of someone who has
// stopped can't be reached.
pub fn Lane.room(self) -> Int {
  last_stopped =
    @queue.find_last_where(walker => walker.is_stopped) else return capacity - @queue.size

  max(capacity - @queue[last_stopped].spot - (@queue.size - last_stopped), 0)
}

pub fn Lane.can_admit(self) -> Bool { @room() > 0 and @queue.all(walker => walker.spot < entrance) }

pub fn Lane.admit(edit self, line: Line) {
  claim @lines() == old @lines() + [line]
  claim @sheet == old @sheet

  @queue.push(Walker { line, spot: entrance })
}

// Hands a card to whoever is queueing to be written on this row.
pub fn Lane.pass_up(edit self, card: Int, row: Int) {
  require @sheet.size <= row < @next_row()
  claim @sheet == old @sheet and @queue == (old self).queue_with_card(card, row)
  claim @lines() == (old @lines()).with_item_at(row, Line { ..(old @lines())[row], card })
  claim @cards() == (old @cards()).with_item_at(row, some(card))

  @queue[row - @sheet.size].line.card = card
}

pub spec fn Lane.queue_with_card(self, card: Int, row: Int) -> [Walker] {
  holder = @queue[row - @sheet.size]
  @queue.with_item_at(row - @sheet.size, Walker { ..holder, line: Line { ..holder.line, card } })
}

// Moves up everyone who has a free spot in front of them.
pub fn Lane.shuffle(edit self) {
  claim @lines() == old @lines() and @sheet == old @sheet

  var first_free = 0
  for edit walker in @queue {
    if walker.spot > first_free and not walker.is_stopped { walker.spot -= 1 }
    first_free = walker.spot + 1
  }
}

// Does a beat's work at the desk. The sheet gets the runners in the order that they're standing.
pub fn Lane.write(edit self) {
  claim @lines() == old @lines()
  claim @sheet == old @sheet
    or (old @queue.size > 0 and @sheet == old @sheet + [(old @queue)[0].line])

  front = @queue.first() else return
  if front.spot > 0 or front.is_stopped { return }
  @beats_spent_writing += 1
  if @beats_spent_writing < beats_to_write { return }
  @beats_spent_writing = 0
  @sheet.push(@queue.remove(0).line)
}

pub fn Lane.set_stopped(edit self, bib: Bib, is_stopped: Bool) {
  claim @lines() == old @lines() and @sheet == old @sheet
  claim @queue
    == (old @queue).map(it => if it.line.bib == bib { Walker { ..it, is_stopped } } else { it })

  for edit walker in @queue {
    if walker.line.bib == bib { walker.is_stopped = is_stopped }
  }
}

// Whichever of the two runners is in this lane gives their spot to the other. A card stays with its
// spot, since it marks where a group begins.
pub fn Lane.trade(edit self, one: Bib, other: Bib) {
  claim @sheet == old @sheet
  claim @cards() == old @cards()
  claim @queue == old @queue_after_trade(one, other)

  for edit walker in @queue { walker.line.bib = traded(walker.line.bib, one, other) }
}

pub spec fn Lane.queue_after_trade(self, one: Bib, other: Bib) -> [Walker] {
  @queue.map(it => Walker { ..it, line: Line { ..it.line, bib: traded(it.line.bib, one, other) } })
}

pub fn traded(bib: Bib, one: Bib, other: Bib) -> Bib {
  claim (result == one) == (bib == other) and (result == other) == (bib == one)
  claim result == bib or bib == one or bib == other

  if bib == one { other } else if bib == other { one } else { bib }
}

// A trade between two other runners doesn't disturb a pair who have stopped.
pub proof fn Lane.keeps_holding(self, after: Lane, one: Bib, other: Bib, first: Bib, second: Bib) {
  require after.queue == @queue_after_trade(one, other) and @is_holding(first, second)
  require first != one and first != other and second != one and second != other
  claim after.is_holding(first, second)
}
