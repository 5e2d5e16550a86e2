// Two runners who crossed together, and may have gone into the funnel the wrong way round. The
// photograph never touches the results. It only tells the marshal who to stand in front.
import ./field { Field }
import ./records { Bib }

// The desks wait this long for a call, and then write the two down as they stand.
pub const beats_to_call = 40

// A press this soon after a photograph has gone was probably meant for it, and not for the next.
const beats_to_settle = 4

// `place` is the first of their two true places. `ahead` and `behind` are how they stand now.
// The photograph goes on the beat `until`, which a call brings forward to its own.
pub data CloseFinish {
  key place: Int,
  ahead: Bib,
  behind: Bib,
  until: Int,
  is_called: Bool = false,
}

pub fn CloseFinish.involves(self, bib: Bib) -> Bool { bib == @ahead or bib == @behind }

pub fn CloseFinish.awaits_call(self, beat: Int) -> Bool { not @is_called and beat < @until }

pub fn CloseFinish.has_just_gone(self, beat: Int) -> Bool {
  @until <= beat < @until + beats_to_settle
}

// Its two runners are the two who finished together in its place.
pub spec fn CloseFinish.is_in(self, field: Field) -> Bool {
  0 <= @place < field.runners.size - 1
    and field.runners[@place].quirk is :close_to_next(_)
    and @is_between(field.runners[@place].bib, field.runners[@place + 1].bib)
}

pub spec fn CloseFinish.is_between(self, one: Bib, other: Bib) -> Bool {
  (@ahead, @behind) == (one, other) or (@ahead, @behind) == (other, one)
}
