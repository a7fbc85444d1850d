// Chooses each batch, working from the front of the list. Its choices decide how many calls a run
// takes, but it never settles an item.

import ./ledger { Span }
import ./sizing { BatchSize, Sizer }

pub type Planner {
  sizer: Sizer,
  // While a rejected batch is being split, its culprit is somewhere before this position.
  search_end: Size? = none,
}

pub fn Planner.new(max_batch_size: BatchSize) -> Planner {
  Planner { sizer: Sizer.new(max_batch_size) }
}

pub fn Planner.propose(self, remaining: Span) -> Span {
  // If a first half is accepted, the culprit is in the second, so that's halved without being
  // tried.
  size = if @search_end is some(end) { max((end - remaining.start) / 2, 1) } else { @sizer.size() }
  Span { start: remaining.start, end: min(remaining.start + size, remaining.end) }
}

pub fn Planner.note_accepted(edit self, batch: Span) {
  @sizer.note_accepted(batch.size())

  // A batch can be rejected with no item to blame, as when it's too large. That's a failure too.
  if @search_end == batch.end { @end_search() }
}

pub fn Planner.note_rejected(edit self, batch: Span) {
  if batch.size() == 1 { @end_search() } else { @search_end = batch.end }
}

// Nothing is known about the items after a culprit, so they start a fresh batch.
fn Planner.end_search(edit self) {
  @search_end = none
  @sizer.note_failure()
}
