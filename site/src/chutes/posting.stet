// A race's posted results, and what's proved of them.
part of chutes

pub fn Chutes.sheets(self) -> List<Sheet> { @lanes.map(lane => lane.sheet) }

pub fn Chutes.post(self) -> Posting {
  // However the race was run, nobody is left off the board or is on it twice.
  claim every runner in @field.runners {
    result.placed.count(p => p.bib == runner.bib)
        + result.unresolved.count(u => u.bib == runner.bib)
      == 1
  }

  // A line on the board is one real runner's, so it can't stand for two of them or for nobody.
  claim result.placed.all_distinct(p => p.bib)
  claim result.placed.size + result.unresolved.size == @field.runners.size
  claim every p in result.placed { @field.runners.count(runner => runner.bib == p.bib) == 1 }
  claim every u in result.unresolved { @field.runners.count(runner => runner.bib == u.bib) == 1 }

  // With a card at every switch, on time or passed up to its first runner, everyone who's written
  // down is placed, and they're in their true order apart from the pairs that were left turned
  // round.
  spec is_carded = card_proofs.times_missed(@mishaps) == 0
  claim if is_carded {
    every u in result.unresolved { u.doubt == :never_written }
  }

  claim if is_carded {
    every later in 0..result.placed.size {
      every earlier in 0..later {
        ranks.rank(@snapshot(), result.placed[earlier].bib)
          < ranks.rank(@snapshot(), result.placed[later].bib)
      }
    }
  }

  // So a marshal who makes no mistake never posts anyone ahead of a runner who beat them.
  spec are_friends_parted = every mishap in @mishaps { mishap is not :swapped(_, _) }
  spec are_photos_right = every finish in @close_finishes {
    finish.ahead == @field.runners[finish.place].bib
  }

  claim if is_carded and are_friends_parted and are_photos_right {
    every a in @field.runners {
      every b in @field.runners {
        if result.is_ahead(a.bib, b.bib) { a.time < b.time }
      }
    }
  }

  // Whoever stands ahead in a close finish, by a call or without one, isn't posted behind.
  claim if is_carded {
    every finish in @close_finishes { not result.is_ahead(finish.behind, finish.ahead) }
  }

  // Nothing else about the race has any say in the results.
  claim result == records.post(@field.runners.size, @lanes.map(lane => lane.sheet))

  sheets = @sheets()
  posting = records.post(@field.runners.size, sheets)
  proof if is_carded {
    ranks.is_recovered(@snapshot(), @cards_given, sheets, posting)
  }

  proof if are_friends_parted and are_photos_right { ranks.ranks_are_true(@snapshot()) }
  proof field.every_number_is_worn_once(@field)
  proof ranks.calls_set_ranks(@snapshot())
  posting
}
