// The photographs of close finishes, and the calls on them.
part of chutes

// The close finish that has waited longest for its call.
pub fn Chutes.photo_to_call(self) -> CloseFinish? {
  claim if result is some(finish) { @close_finishes.has(finish) and finish.awaits_call(@beat) }
  claim (result is none) == every finish in @close_finishes { not finish.awaits_call(@beat) }

  @close_finishes.first_where(finish => finish.awaits_call(@beat))
}

// No call counts for a second after a photograph goes, whether it was called or ran out.
pub fn Chutes.is_ready_for_call(self) -> Bool {
  claim result
    == every finish in @close_finishes { not (0 <= (@beat - finish.until) * beat_ms < 1000) }

  not @close_finishes.any(finish => finish.has_just_gone(@beat))
}

pub fn Chutes.photograph(self, finish: CloseFinish) -> Photograph {
  // It shows the two runners whom a call on it reorders, and the earlier of them is on the line.
  claim if @close_finishes.has(finish) {
    (upper, lower) = (result.upper, result.lower)
    finish.is_between(upper.runner.bib, lower.runner.bib)
      and @field.runners.has(upper.runner)
      and @field.runners.has(lower.runner)
      and camera.is_shown_first(upper, lower) == (upper.runner.time < lower.runner.time)
      and camera.is_shown_first(lower, upper) == (lower.runner.time < upper.runner.time)
  }

  camera.photograph(@field, finish.place)
}

pub fn Chutes.is_disputed(self, bib: Bib) -> Bool {
  @close_finishes.any(finish => finish.involves(bib) and finish.awaits_call(@beat))
}

fn Chutes.call_first(edit self, bib: Bib) {
  if not @is_ready_for_call() { return }
  index = @close_finishes.find_where(it => it.involves(bib) and it.awaits_call(@beat)) else return
  finish = @close_finishes[index]
  prove every i, it in @close_finishes {
    if it.involves(bib) { i == index }
  }

  other = lane.traded(bib, finish.ahead, finish.behind)
  @close_finishes[index] = CloseFinish {
    ..finish,
    ahead: bib,
    behind: other,
    until: @beat,
    is_called: true,
  }

  if bib != finish.ahead {
    trade(edit @funnel, edit @lanes, finish.ahead, finish.behind)
    proof trade_proofs.race_survives(
      old @snapshot(),
      @snapshot(),
      @holdups,
      finish.ahead,
      finish.behind,
    )
  }
}
