// The finish line, and the funnel that leads from it to the rope.
part of chutes

const beats_through_funnel = 3

// A longer queue than the funnel holds stands on the line. Past `crush`, finishers won't wait.
pub const funnel_capacity = 8
const crush = 11

pub fn Chutes.is_line_blocked(self) -> Bool { @funnel.size > funnel_capacity }

fn Chutes.cross_line(edit self) {
  while @crossed < @field.runners.size {
    group = @field.arriving_together(@crossed)
    if group.any(runner => runner.time > @beat * beat_ms) { return }
    @receive_next()
  }
}

// The two runners in a close finish get into the funnel together, or not at all.
fn Chutes.receive_next(edit self) {
  proof roll.those_still_running_can_move(@snapshot())
  place = @crossed
  bibs = @field.arriving_together(place).map(runner => runner.bib)
  @crossed += bibs.size
  if @funnel.size >= crush {
    @mishaps += bibs.map(bib => Mishap.walked_off(bib))
    prove card_proofs.missed(@mishaps) == card_proofs.missed(old @mishaps)
  } else {
    ready_at = @beat + beats_through_funnel
    @funnel += bibs.map(bib => Waiting { bib, ready_at })
    if bibs is [ahead, behind] {
      until = @beat + close_finish.beats_to_call
      @close_finishes.push(CloseFinish { place, ahead, behind, until })
    }
  }

  prove every earlier in 0..place {
    ranks.is_turned(@snapshot(), earlier) == ranks.is_turned(old @snapshot(), earlier)
  }

  prove every at in place..@crossed {
    ranks.is_turned(@snapshot(), at)
      == (@funnel.size > old @funnel.size and @field.runners[at].quirk == :close_to_next(true))
  }

  proof ranks.survives_crossing(old @snapshot(), @snapshot())
}
