// The paperwork of a race, and how the results are rebuilt from it. This file imports nothing, so
// the results can't depend on the clock, the camera or the order in which people really finished.

// A race's runners wear the numbers from 1 up, in no useful order.
pub type Bib = Int

// What a volunteer writes down for one runner, who may hand over a marker card.
pub data Line { bib: Bib, card: Int? = none }

// A lane's record, from top to bottom.
pub type Sheet = List<Line>

// A placed runner, with the line that names them and the marker card which that line falls under.
pub data Placing { key bib: Bib, card: Int, lane: Int, row: Int }

pub type Doubt = never_written | no_card
pub data Unresolved { key bib: Bib, doubt: Doubt }
pub data Posting { placed: List<Placing>, unresolved: List<Unresolved> }

// Both are placed, in this order.
pub spec fn Posting.is_ahead(self, first: Bib, second: Bib) -> Bool {
  any later in 0..@placed.size {
    @placed[later].bib == second and any earlier in 0..later { @placed[earlier].bib == first }
  }
}

// A card covers its own line and those below it, down to the next card on the same sheet.
spec fn is_under_card(sheet: [Line], row: Int, card: Int) -> Bool {
  any top in 0..=row {
    sheet[top].card == some(card) and every below in top + 1..=row { sheet[below].card is none }
  }
}

pub spec fn is_on_record(placing: Placing, sheets: [Sheet]) -> Bool {
  0 <= placing.lane < sheets.size
    and 0 <= placing.row < sheets[placing.lane].size
    and sheets[placing.lane][placing.row].bib == placing.bib
    and is_under_card(sheets[placing.lane], placing.row, placing.card)
}

pub spec fn is_in_doubt(runner: Unresolved, sheets: [Sheet]) -> Bool {
  match runner.doubt {
    :never_written => every sheet in sheets {
      every line in sheet { line.bib != runner.bib }
    }
    :no_card => any sheet in sheets {
      any row in 0..sheet.size {
        sheet[row].bib == runner.bib and every above in 0..=row { sheet[above].card is none }
      }
    }
  }
}

pub spec fn comes_before(a: Placing, b: Placing) -> Bool {
  a.card <= b.card and if a.card == b.card and a.lane == b.lane { a.row < b.row }
}

// Merges the sheets in the order of their cards.
pub fn post(field_size: Size, sheets: [Sheet]) -> Posting {
  // Every runner appears exactly once, and nobody else appears at all.
  claim every bib: Bib {
    result.placed.count(p => p.bib == bib) + result.unresolved.count(u => u.bib == bib)
      == if 1 <= bib <= field_size { 1 } else { 0 }
  }

  claim result.placed.size + result.unresolved.size == field_size
  claim every p in result.placed { 1 <= p.bib <= field_size }
  claim every u in result.unresolved { 1 <= u.bib <= field_size }

  // Nobody is given a place without a line and a card, or is denied one without a reason.
  claim every placing in result.placed { is_on_record(placing, sheets) }
  claim every runner in result.unresolved { is_in_doubt(runner, sheets) }

  // The places go by card, and under one card they go down the sheet.
  claim every later in 0..result.placed.size {
    every earlier in 0..later { comes_before(result.placed[earlier], result.placed[later]) }
  }

  var placed = List<Placing>(), unresolved = List<Unresolved>()
  for bib in 1..=field_size {
    // No two placings share a bib, so no two can share a line.
    invariant every placing in placed { placing.bib < bib }
    invariant every j in 0..placed.size {
      every i in 0..j { placed[i].bib != placed[j].bib }
    }

    (lane, row) = find_line(bib, sheets) else {
      unresolved.push(Unresolved { bib, doubt: :never_written })
      continue
    }

    match card_over(sheets[lane], row) {
      some(card) => placed.push(Placing { bib, card, lane, row })
      none => unresolved.push(Unresolved { bib, doubt: :no_card })
    }
  }

  placed.sort_by(placing => (placing.card, placing.lane, placing.row))

  Posting { placed, unresolved }
}

fn find_line(bib: Bib, sheets: [Sheet]) -> (Int, Int)? {
  claim match result {
    some((lane, row)) =>
      0 <= lane < sheets.size and 0 <= row < sheets[lane].size and sheets[lane][row].bib == bib
    none => every sheet in sheets {
      every line in sheet { line.bib != bib }
    }
  }

  for lane, sheet in sheets {
    if sheet.find_where(line => line.bib == bib) is some(row) { return (lane, row) }
  }

  none
}

fn card_over(sheet: [Line], row: Int) -> Int? {
  require 0 <= row < sheet.size
  claim match result {
    some(card) => is_under_card(sheet, row, card)
    none => every above in 0..=row { sheet[above].card is none }
  }

  for above in reverse 0..=row {
    if sheet[above].card is some(card) { return card }
  }

  none
}
