// Chooses each batch, working from the front of the list. Its choices decide how many calls a run
// takes, but it never settles an item.

import json { Json }
import ./ledger { Span }
import ./sizing { BatchSize, Sizer }

// The search for the first culprit in a rejected batch. Other batches can come in the middle of it,
// since a job that's resumed with a smaller `give_up_after` may probe, or try its streak again.
pub data Search {
  // The culprit is somewhere from `start` up to but not including `end`.
  start: Size,
  end: Size,
  // The position that the batch function hinted at, if that item is still open.
  hinted: Size?,
} where if hinted is some(position) { position < end }, `breaks a rule on "end" and "suspect"`

// Saved text keeps the old name for `hinted`, and so does the message above, which is about that
// text. It has nothing to do with a report's suspects.
pub Search is Json { hinted as "suspect" }

pub type Planner {
  pub readonly sizer: Sizer,
  pub readonly search: Search? = none,
  // Following wrong hints could take a call for each item. So once one has misled a search, they
  // are ignored until halving finds the very item that one pointed at.
  trusts_hints: Bool,
}

Planner is Equal
pub Planner is Json

pub fn Planner.new(max_batch_size: BatchSize) -> Planner {
  Planner { sizer: Sizer.new(max_batch_size), trusts_hints: true }
}

pub fn Planner.set_max_size(edit self, max_size: BatchSize) { @sizer.set_max_size(max_size) }

pub fn Planner.propose(self, remaining: Span) -> Span {
  claim result.start == remaining.start and @allows(result)
  claim result.size() <= @max_size()

  size = @size_from(remaining.start)
  Span { start: remaining.start, end: min(remaining.start + size, remaining.end) }
}

fn Planner.size_from(self, start: Size) -> BatchSize {
  search = @search else return @sizer.size()

  size = if @trusts_hints and search.hinted is some(hinted) {
    // The items before the hinted one go first, and then that one alone.
    hinted - start
  } else {
    // If this half is accepted, the culprit is in the other, which is halved without being tried.
    (search.end - start) / 2
  }

  // The search may have begun in a run that allowed larger batches.
  size.clamp(1, @sizer.max_size)
}

// `remaining` is what's left after the batch.
pub fn Planner.note_accepted(edit self, batch: Span, remaining: Span?) {
  require @sizer.accepted_since_failure + batch.size() <= 1 << 56

  @sizer.note_accepted(batch.size())
  edit search = @search else return
  if search.hinted is some(hinted) and batch.start <= hinted < batch.end {
    search.hinted = none
    @trusts_hints = false
  }

  // A batch can be rejected with no item to blame, as when it's too large. That's a failure too.
  if not (remaining is some(span) and span.start < search.end) { @end_search() }
}

// The hint is an index into the batch, and is ignored if it's outside it.
pub fn Planner.note_rejected(edit self, batch: Span, hint: Int?) {
  claim if batch.size() > 1 and (old self).allows(batch) {
    @calls_to_settle(batch.start) < (old self).calls_to_settle(batch.start)
  }

  is_outside_search = @search is some(search) and not (search.start <= batch.start < search.end)
  if not is_outside_search and @search is some(search) and search.hinted is some(hinted) {
    if hinted >= batch.end {
      @trusts_hints = false
    } else if batch.size() == 1 and batch.start == hinted {
      @trusts_hints = true
    }
  }

  if batch.size() == 1 {
    if is_outside_search { @sizer.note_failure() } else { @end_search() }
  } else {
    hinted: Size? = if hint is some(index) and 0 <= index < batch.size() {
      batch.start + index
    } else {
      none
    }

    @search = Search { start: batch.start, end: batch.end, hinted }
  }
}

// Nothing is known about the items after a culprit, so they start a fresh batch.
fn Planner.end_search(edit self) {
  @search = none
  @sizer.note_failure()
}

pub spec fn Planner.accepted_since_failure(self) -> Int { @sizer.accepted_since_failure }

pub spec fn Planner.max_size(self) -> Int { @sizer.max_size }

// The most calls that it can take to settle the item at `start`. Each rejection halves the batch,
// except for the first whose hint is followed.
pub spec fn Planner.calls_to_settle(self, start: Size) -> Int {
  is_following_hint =
    @search is some(search) and search.hinted is not none and search.start <= start
  halvings(@size_from(start)) + if @trusts_hints and not is_following_hint { 2 } else { 1 }
}

pub spec fn Planner.allows(self, batch: Span) -> Bool {
  batch.end - batch.start <= @size_from(batch.start)
}

// The base 2 logarithm, rounded down.
pub spec fn halvings(size: Int) -> Int {
  claim result >= 0

  if size <= 1 { 0 } else { 1 + halvings(size / 2) }
}

pub proof fn smaller_takes_no_more_halvings(smaller: Int, larger: Int) {
  about halvings(smaller), halvings(larger)
  claim if smaller <= larger { halvings(smaller) <= halvings(larger) }

  if 1 < smaller <= larger { smaller_takes_no_more_halvings(smaller / 2, larger / 2) }
}
