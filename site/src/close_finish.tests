import ./chutes { Chutes, Command }
import ./helpers { play_out, play_to_beat, posted_order, procession, recorded, timed_notes }

// Runners 2 and 3 go into the funnel together, on beat 12.
fn close_field(is_muddled: Bool) -> Chutes {
  procession(4, quirks: [(2, :close_to_next(is_muddled))])
}

fn close(is_muddled: Bool) -> Chutes {
  var chutes = close_field(is_muddled)
  play_to_beat(edit chutes, 12)
  chutes
}

test "whoever is called first is posted first, rightly or not, at any time in the ten seconds" {
  called = each(2, 3)
  run = recorded(close_field(each(false, true)), [(12 + each(0..40), :call_first(called))])
  expect posted_order(run.outcome()) == [1, called, 5 - called, 4]
  expect timed_notes(run).is_empty() == (called == 2)
}

test "with no call in time they're written down as they stand" {
  run = recorded(close_field(true), [(12 + 40, :call_first(2))])
  expect posted_order(run.outcome()) == [1, 3, 2, 4]
  expect timed_notes(run) == ["3.00 s Number 2 beat 3, but their photograph wasn't called."]
}

test "a call is final, and a call for someone else is no call" {
  run = recorded(close_field(false), [4, 3, 2].map(bib => (12, Command.call_first(bib))))
  expect timed_notes(run)
    == ["3.00 s Number 2 beat 3, but their photograph was called the other way."]
}

test "a pair whom the rope has parted change lanes, and the card stays where it was" {
  var chutes = close(true)
  play_to_beat(edit chutes, 15)
  chutes.obey(:swing(1))
  chutes.obey(:hand_card)
  play_to_beat(edit chutes, each(16, 30))
  chutes.obey(:call_first(2))
  play_out(edit chutes)
  expect chutes.lanes[1].sheet.map(line => (line.bib, line.card)) == [(3, some(2)), (4, none)]
  expect posted_order(chutes) == [1, 2, 3, 4]
}

test "with two photographs waiting, the older is offered first, and each call moves its own pair" {
  var chutes = procession(5, quirks: [(1, :close_to_next(true)), (3, :close_to_next(true))])
  play_to_beat(edit chutes, 16)
  expect chutes.photo_to_call()?.place == some(0)
  chutes.obey(:call_first(1))
  expect chutes.photo_to_call()?.place == some(2)
  play_out(edit chutes)
  expect posted_order(chutes) == [1, 2, 4, 3, 5]
}

test "the next photograph takes no call for a second, however the last one went" {
  // The first waits from beat 8 until 48, and the second from 40 until 80.
  var chutes = procession(10, quirks: [(1, :close_to_next(false)), (9, :close_to_next(true))])
  went = each(37..=48)
  play_to_beat(edit chutes, went)
  chutes.obey(:call_first(1))
  expect chutes.close_finishes[0].is_called == (went < 48)
  pressed = each(max(went, 40)..=went + 5)
  play_to_beat(edit chutes, pressed)
  chutes.obey(:call_first(9))
  play_out(edit chutes)
  expect posted_order(chutes)[8..] == if pressed >= went + 4 { [9, 10] } else { [10, 9] }
}
