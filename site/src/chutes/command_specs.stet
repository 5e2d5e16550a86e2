// What's proved of every command, by comparing the race before it and after. None of this runs.
part of chutes

// Nothing that the marshal does can rewrite a sheet, not even the call on a photograph.
spec fn leaves_sheets_alone(before: Chutes, after: Chutes) -> Bool {
  after.lanes.size == before.lanes.size
    and every i in 0..after.lanes.size { after.lanes[i].sheet == before.lanes[i].sheet }
}

// While there's a card left it can be handed out, unless the open lane took the latest one.
spec fn withholds_no_card(after: Chutes, command: Command) -> Bool {
  if command == :hand_card and after.cards_given < after.race.cards {
    after.has_card_in_hand or after.last_carded_lane == some(after.open_lane)
  }
}

// A card goes to the first since the swing who's still in the lane, or else waits for the next
// runner. With none left or none needed, nothing happens. No other command gives one out.
spec fn gives_card_where_due(before: Chutes, after: Chutes, command: Command) -> Bool {
  if is_late_card(before, command) {
    return card_proofs.is_passed_up(before, after, first_row_in_reach(before))
  }

  has_card_in_hand = before.has_card_in_hand or is_handed_out(before, command)
  card_proofs.are_unchanged(before, after)
    and if command == :hand_card { identical(after, Chutes { ..before, has_card_in_hand }) }
}

spec fn is_handed_out(before: Chutes, command: Command) -> Bool {
  command == :hand_card
    and before.cards_given < before.race.cards
    and not before.has_card_in_hand
    and before.last_carded_lane != some(before.open_lane)
}

spec fn is_late_card(before: Chutes, command: Command) -> Bool {
  is_handed_out(before, command)
    and first_row_in_reach(before) < before.lanes[before.open_lane].lines().size
}

spec fn first_row_in_reach(before: Chutes) -> Int {
  max(before.first_row_since_swing, before.lanes[before.open_lane].sheet.size)
}

// A swing marks off the spots that are already taken in its lane.
spec fn marks_off_taken_spots(before: Chutes, after: Chutes) -> Bool {
  after.first_row_since_swing
    == if after.open_lane == before.open_lane {
      before.first_row_since_swing
    } else {
      after.lanes[after.open_lane].lines().size
    }
}

// No card ever reaches one of those spots, or replaces another card.
spec fn keeps_cards_from_earlier_spots(before: Chutes, after: Chutes) -> Bool {
  every i, held in card_proofs.by_lane(before.lanes) {
    every row, card in held {
      card_proofs.by_lane(after.lanes)[i][row] == card
        or (card is none and i == after.open_lane and row >= after.first_row_since_swing)
    }
  }
}

// A call that comes too soon after another photograph is dropped, and leaves no trace.
spec fn drops_hasty_call(before: Chutes, after: Chutes, command: Command) -> Bool {
  if command is :call_first(_) and not before.is_ready_for_call() { identical(after, before) }
}

// Any other call puts the runner who's named in front of their rival, and moves nobody else.
spec fn puts_called_runner_first(before: Chutes, after: Chutes, command: Command) -> Bool {
  every i, finish in before.close_finishes {
    if before.is_ready_for_call()
        and finish.awaits_call(after.beat)
        and command is :call_first(bib)
        and finish.involves(bib) {
      called = after.close_finishes[i]
      (called.place, called.ahead) == (finish.place, bib)
        and called.is_called
        and called.until == after.beat
        and if bib == finish.behind {
          are_exchanged(before.snapshot(), after.snapshot(), finish.ahead, finish.behind)
        }
    }
  }
}

// The funnel and the lanes change only by a late card, or by a call that turns a pair round.
spec fn moves_nobody_unasked(before: Chutes, after: Chutes, command: Command) -> Bool {
  (after.funnel == before.funnel and after.lanes == before.lanes)
    or is_late_card(before, command)
    or any finish in before.close_finishes {
      finish.awaits_call(after.beat) and command == :call_first(finish.behind)
    }
}

// Only a call on it changes a photograph, and that can come just once, before it has run out.
spec fn changes_photo_only_by_call(before: Chutes, after: Chutes, command: Command) -> Bool {
  after.close_finishes.size == before.close_finishes.size
    and every i, finish in before.close_finishes {
      after.close_finishes[i] == finish
        or (not finish.is_called
          and after.beat < finish.until
          and command is :call_first(bib)
          and finish.involves(bib))
    }
}
