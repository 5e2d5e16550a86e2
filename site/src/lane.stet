// One roped lane. Runners shuffle down it a spot at a time, and are written down at its end.
import ./records { Line, Sheet }

// Spots count up from the desk, which is spot 0. Runners come in a few spots short of the ropes.
pub const capacity = 8
pub const entrance = capacity + 2

pub const beats_to_write = 6

// `line` is what will be written down for whoever is standing here.
pub data Walker { line: Line, spot: Int }

pub type Lane {
  pub readonly queue: List<Walker> = [],
  pub readonly sheet: Sheet = [],
  pub readonly beats_spent_writing: Int = 0,
}

pub fn Lane.new() -> Lane { Lane {} }

// Everyone who has come into the lane, whether they've been written down yet or not.
spec fn Lane.lines(self) -> [Line] { @sheet + @queue.map(walker => walker.line) }

// How many more runners would find a place between the ropes.
pub fn Lane.room(self) -> Int { capacity - @queue.size }

pub fn Lane.can_admit(self) -> Bool { @room() > 0 and @queue.all(walker => walker.spot < entrance) }

pub fn Lane.admit(edit self, line: Line) {
  claim @lines() == old @lines() + [line]

  @queue.push(Walker { line, spot: entrance })
}

// Moves up everyone who has a free spot in front of them.
pub fn Lane.shuffle(edit self) {
  claim @lines() == old @lines()

  var first_free = 0
  for edit walker in @queue {
    if walker.spot > first_free { walker.spot -= 1 }
    first_free = walker.spot + 1
  }
}

// Does a beat's work at the desk. The sheet gets the runners in the order that they're standing.
pub fn Lane.write(edit self) {
  claim @lines() == old @lines()

  if @queue.first()?.spot != some(0) { return }
  @beats_spent_writing += 1
  if @beats_spent_writing < beats_to_write { return }
  @beats_spent_writing = 0
  @sheet.push(@queue.remove(0).line)
}
