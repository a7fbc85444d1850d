// Closes a ledger at the end of a run, in a way that lets the next run open it again.

part of ledger

// What a closed ledger knew besides its outcomes, which go to the caller.
pub type Bookmark<Cause: Owned> {
  pub readonly streak: List<Size>,
  // The cause of each item in the streak, if that looks general. Otherwise the outcomes have them.
  pub readonly suspects: Map<Size, Cause>,
  pub readonly in_doubt: Span?,
  // These two spare each run of a job a walk over the whole list. No open item is outside `bounds`.
  bounds: Span?,
  shortcuts: Map<Size, Size>,
}

Bookmark<Cause: Owned + Equal> is Equal {
  fn equals(self, other: Self) -> Bool {
    @streak == other.streak and @suspects == other.suspects and @in_doubt == other.in_doubt
  }
}

// The outcome that the ledger had for an item, in which a suspect has still failed.
pub spec fn Bookmark.recorded<Cause: Owned, Output: Owned>(
  self,
  position: Int,
  outcome: Outcome<Output, Cause>,
) -> Outcome<Output, Cause> {
  if @suspects.get(position) is some(cause) { :failed(cause) } else { outcome }
}

// Whether a ledger can be made from this bookmark and these outcomes.
pub spec fn Bookmark.fits<Cause: Owned, Output: Owned>(
  self,
  outcomes: [Outcome<Output, Cause>],
) -> Bool {
  fits_streak = every position in @streak {
    position < outcomes.size and (@suspects.has(position) or outcomes[position] is :failed(_))
  }

  fits_suspects = every position, _ in @suspects {
    position < outcomes.size and is_open(outcomes[position]) and @streak.has(position)
  }

  fits_bounds = (if @bounds is some(span) { span.end <= outcomes.size })
    and every position, outcome in outcomes {
      if is_open(outcome) and not @suspects.has(position) {
        @bounds is some(span) and span.has(position)
      }
    }

  fits_shortcuts = every from, to in @shortcuts {
    from < to <= outcomes.size
      and every position in from..to { @suspects.has(position) or not is_open(outcomes[position]) }
  }

  fits_streak
    and fits_suspects
    and fits_bounds
    and fits_shortcuts
    and is_just_in_doubt(@in_doubt, outcomes)
}

// Returns none unless closing a ledger could have left these parts beside these outcomes.
pub fn Bookmark.of<Cause: Owned, Output: Owned>(
  outcomes: [Outcome<Output, Cause>],
  take streak: List<Size>,
  take suspects: Map<Size, Cause>,
  in_doubt: Span?,
) -> Bookmark<Cause>? {
  claim if result is some(bookmark) {
    bookmark.fits(outcomes) and bookmark.streak.all_distinct(position => position)
  }

  is_in_streak = try marked(streak, outcomes.size)
  is_sound = suspects.all((position, _) => is_in_streak.get(position) == true)
    and streak.all(position => if suspects.is_empty() {
      outcomes[position] is :failed(_)
    } else {
      suspects.has(position) and is_open(outcomes[position])
    })
    and holds_just_in_doubt(in_doubt, outcomes)
  if not is_sound { return none }

  Bookmark { streak, suspects, in_doubt, bounds: whole_list(outcomes.size), shortcuts: Map() }
}

// Says of each item whether it's listed. Returns none if a position is repeated or out of range.
fn marked(positions: [Size], item_count: Size) -> List<Bool>? {
  claim if result is some(is_listed) {
    positions.all_distinct(position => position)
      and are_marked(positions, is_listed)
      and is_listed.size == item_count
  }

  var is_listed = List.filled(item_count, false)
  for index, position in positions {
    invariant positions[..index].all_distinct(listed => listed)
      and are_marked(positions[..index], is_listed)

    if try is_listed.get(position) { return none }
    is_listed[position] = true
  }

  is_listed
}

spec fn are_marked(positions: [Int], is_listed: [Bool]) -> Bool {
  (every position in positions { position < is_listed.size })
    and every position, is_marked in is_listed { is_marked == positions.has(position) }
}

fn holds_just_in_doubt<Output: Owned, Cause: Owned>(
  batch: Span?,
  outcomes: [Outcome<Output, Cause>],
) -> Bool {
  if batch is some(span) and span.end > outcomes.size { return false }
  every position, outcome in outcomes {
    (outcome is :unsettled(:maybe_applied))
      == (batch is some(span) and span.start <= position < span.end)
  }
}

// Returns the final outcomes. If the streak looks general, its items are unsettled, as suspects.
pub fn Ledger.close(
  take self,
  looks_general: Bool,
) -> (List<Outcome<Output, Cause>>, Bookmark<Cause>) {
  claim result.0.size == old @outcomes.size
  claim every position, before in old @outcomes {
    if looks_general and (old @streak).has(position) {
      before is :failed(_) and is_open(result.0[position])
    } else {
      identical(result.0[position], before)
    }
  }

  claim if looks_general and old @streak.size > 0 {
    any outcome in result.0 { is_open(outcome) }
  }

  // Nothing is forgotten.
  claim result.1.fits(result.0)
    and result.1.streak == old @streak
    and result.1.in_doubt == old @in_doubt
  claim count_succeeded(result.0) == count_succeeded(old @outcomes)
  claim every position, before in old @outcomes {
    identical(result.1.recorded(position, result.0[position]), before)
  }

  var outcomes = take @outcomes, suspects = Map<Size, Cause>()
  if looks_general {
    for position in @streak {
      if replace(edit outcomes[position], :unsettled(:not_applied)) is :failed(cause) {
        suspects[position] = cause
      }
    }
  }

  (
    outcomes,
    Bookmark {
      streak: take @streak,
      suspects,
      in_doubt: @in_doubt,
      bounds: @remaining,
      shortcuts: take @shortcuts,
    },
  )
}

// Undoes `close`.
pub fn Ledger.reopen<Output: Owned, Cause: Owned + Copy>(
  take outcomes: List<Outcome<Output, Cause>>,
  take bookmark: Bookmark<Cause>,
) -> Ledger<Output, Cause> {
  proved require bookmark.fits(outcomes)
  claim result.outcomes.size == old outcomes.size
  claim result.streak == old bookmark.streak and result.in_doubt == old bookmark.in_doubt
  claim count_succeeded(result.outcomes) == count_succeeded(old outcomes)
  claim every position, outcome in result.outcomes {
    identical(outcome, (old bookmark).recorded(position, (old outcomes)[position]))
  }

  Bookmark { streak, suspects, in_doubt, bounds, shortcuts } = take bookmark
  for position, cause in suspects {
    invariant count_succeeded(outcomes) == count_succeeded(old outcomes)
    invariant every at, before in old outcomes {
      identical(
        outcomes[at],
        if _rest.has(at) { before } else { (old bookmark).recorded(at, before) },
      )
    }

    outcomes[position] = :failed(cause)
  }

  Ledger { remaining: trimmed(bounds, outcomes), outcomes, streak, in_doubt, shortcuts }
}
