// How a holdup in a lane begins, is seen to, and ends.
part of chutes

const beats_to_say_sorry = 3

fn Chutes.begin_holdups(edit self) {
  for index in 0..@lanes.size {
    for holdup in holdups.brewing(@lanes[index], index, @field, @beat) {
      if not @have_held_up.has(holdup.bib) { @begin_holdup(holdup) }
    }
  }
}

fn Chutes.begin_holdup(edit self, holdup: Holdup) {
  proved require 0 <= holdup.lane < @lanes.size and not @have_held_up.has(holdup.bib)
  proved require if holdup.cause is :chat(friend) {
    holdups.are_friends(@field, holdup.bib, friend)
      and @lanes[holdup.lane].are_together(holdup.bib, friend)
  }

  claim @lanes[holdup.lane].queue.map(it => it.line)
    == (old @lanes)[holdup.lane].queue.map(it => it.line)

  @have_held_up.add(holdup.bib)
  @lanes[holdup.lane].set_stopped(holdup.bib, true)
  @holdups.push(holdup)
}

// A word is enough to part two friends, but a tired runner needs a volunteer's arm.
fn Chutes.attend(edit self, bib: Bib) {
  index = @holdups.find_where(it => it.bib == bib and not it.is_attended) else return
  holdup = @holdups[index]
  ends = if holdup.cause == :tiredness {
    helper = @helper_for(holdup.lane) else return
    @crew[helper].go_and_help(holdup.lane, holdup.spot, @beat)
  } else {
    @beat + beats_to_say_sorry
  }

  @holdups[index] = Holdup { ..holdup, until: min(holdup.until, ends), is_attended: true }
}

// The nearest volunteer who isn't already helping someone.
fn Chutes.helper_for(self, lane: Int) -> Int? {
  free = @crew.filter(it => it.errand_on(@beat) is none)
  @crew.find(try free.min_by(it => (it.lane - lane).abs()))
}

fn Chutes.end_holdups(edit self) {
  while @holdups.find_where(it => it.until <= @beat) is some(index) {
    holdup = @holdups[index]
    if holdup.cause is :chat(friend) and not holdup.is_attended {
      @let_friends_swap(index, friend)
    } else {
      @release(index)
    }
  }
}

fn Chutes.release(edit self, index: Int) {
  holdup = @holdups.remove(index)
  @lanes[holdup.lane].set_stopped(holdup.bib, false)
}

fn Chutes.let_friends_swap(edit self, index: Int, friend: Bib) {
  proved require 0 <= index < @holdups.size and @holdups[index].cause == :chat(friend)

  bib = @holdups[index].bib
  proof trade_proofs.friends_are_free(@snapshot(), @holdups, index, friend)
  @release(index)
  spec released = @snapshot()
  trade(edit @funnel, edit @lanes, bib, friend)
  @mishaps.push(:swapped(bib, friend))
  proof trade_proofs.race_survives(released, @snapshot(), @holdups, bib, friend)
}
