// Keeps the outcome of each item, and hands out batches of the items that are still open.

import ./report { Outcome }

// The positions of a batch's items, from `start` up to but not including `end`.
pub data Span { start: Size, end: Size } where start < end

pub fn Span.size(self) -> Size { @end - @start }

// An item is open while it's unsettled and not applied.
pub type Ledger<Output: Owned, Cause: Owned> {
  pub readonly outcomes: List<Outcome<Output, Cause>>,
  // No item before this position is open.
  first_open: Size,
  // The positions of the items that have been blamed since a batch was last accepted.
  streak: List<Size> = [],
}

pub fn Ledger.new(item_count: Size) -> Ledger<Output, Cause> {
  Ledger { outcomes: List.filled_by(item_count, _ => :unsettled(:not_applied)), first_open: 0 }
}

// Returns the span from the first open item to the last, or none if no item is open.
pub fn Ledger.remaining(self) -> Span? {
  if @first_open == @outcomes.size { return none }
  Span { start: @first_open, end: @outcomes.size }
}

pub fn Ledger.accept(edit self, batch: Span, take outputs: List<Output>) {
  require outputs.size == batch.size()

  for offset, output in take outputs { @outcomes[batch.start + offset] = :succeeded(output) }
  @streak.clear()
  @first_open = batch.end
}

// Blames the batch's item if it was alone. Otherwise they all stay open.
pub fn Ledger.reject(edit self, batch: Span, take cause: Cause) {
  if batch.size() > 1 { return }
  @outcomes[batch.start] = :failed(cause)
  @streak.push(batch.start)
  @first_open = batch.end
}

pub fn Ledger.mark_maybe_applied(edit self, batch: Span) {
  for position in batch.start..batch.end { @outcomes[position] = :unsettled(:maybe_applied) }
  @first_open = batch.end
}

pub fn Ledger.failures_in_a_row(self) -> Size { @streak.size }

// Opens the items of the current streak again, and returns the last one's cause.
pub fn Ledger.withdraw_blame(edit self) -> Cause? {
  var last_cause: Cause? = none
  for position in @streak {
    :failed(cause) = replace(edit @outcomes[position], :unsettled(:not_applied))
      else panic("an item in the streak has failed")
    last_cause = cause
    @first_open = min(@first_open, position)
  }

  @streak.clear()
  last_cause
}

pub fn Ledger.into_outcomes(take self) -> List<Outcome<Output, Cause>> { take @outcomes }
