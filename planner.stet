// Chooses each batch, working from the front of the list. Its choices decide how many calls a run
// takes, but it never settles an item.

import ./ledger { Span }

pub type BatchSize = Size where it >= 1

pub type Planner {
  max_batch_size: BatchSize,
  // While a rejected batch is being split, its culprit is somewhere before this position.
  search_end: Size? = none,
}

pub fn Planner.new(max_batch_size: BatchSize) -> Planner { Planner { max_batch_size } }

pub fn Planner.propose(self, remaining: Span) -> Span {
  // If a first half is accepted, the culprit is in the second, so that's halved without being
  // tried.
  size = if @search_end is some(end) {
    max((end - remaining.start) / 2, 1)
  } else {
    @max_batch_size
  }

  Span { start: remaining.start, end: min(remaining.start + size, remaining.end) }
}

pub fn Planner.note_accepted(edit self, batch: Span) {
  // A batch can be rejected with no item to blame, as when it's too large.
  if @search_end == batch.end { @search_end = none }
}

pub fn Planner.note_rejected(edit self, batch: Span) {
  // Once a culprit is found, nothing is known about the items after it.
  @search_end = if batch.size() == 1 { none } else { batch.end }
}
