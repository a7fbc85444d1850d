// Keeps the outcome of each item, and hands out batches of the items that are still open.

import ./report { Outcome }

// The positions of a batch's items, from `start` up to but not including `end`.
pub data Span { start: Size, end: Size } where start < end

pub fn Span.size(self) -> Size { @end - @start }

// An item is open while it's unsettled and not applied.
pub type Ledger<Output: Owned, Cause: Owned> {
  pub readonly outcomes: List<Outcome<Output, Cause>>,
  // The span from the first open item to the last, or none if no item is open.
  pub readonly remaining: Span?,
  // The positions of the items that have been blamed since a batch was last accepted.
  streak: List<Size> = [],
}

pub fn Ledger.new(item_count: Size) -> Ledger<Output, Cause> {
  Ledger {
    outcomes: List.filled_by(item_count, _ => :unsettled(:not_applied)),
    remaining: if item_count > 0 { Span { start: 0, end: item_count } } else { none },
  }
}

fn Ledger.is_open(self, position: Size) -> Bool { @outcomes[position] is :unsettled(:not_applied) }

// Returns a batch of open items that's no larger than the proposal, and as near to it as possible.
// The proposal has to start within what remains.
pub fn Ledger.open_batch(self, proposal: Span) -> Span {
  var start = proposal.start
  while not @is_open(start) { start += 1 }

  limit = min(start + proposal.size(), @outcomes.size)
  var end = start + 1
  while end < limit and @is_open(end) { end += 1 }
  Span { start, end }
}

pub fn Ledger.accept(edit self, batch: Span, take outputs: List<Output>) {
  require outputs.size == batch.size()

  for offset, output in take outputs { @outcomes[batch.start + offset] = :succeeded(output) }
  @streak.clear()
  @trim_remaining()
}

// Blames the batch's item if it was alone. Otherwise they all stay open.
pub fn Ledger.reject(edit self, batch: Span, take cause: Cause) {
  if batch.size() > 1 { return }
  @outcomes[batch.start] = :failed(cause)
  @streak.push(batch.start)
  @trim_remaining()
}

pub fn Ledger.mark_maybe_applied(edit self, batch: Span) {
  for position in batch.start..batch.end { @outcomes[position] = :unsettled(:maybe_applied) }
  @trim_remaining()
}

fn Ledger.trim_remaining(edit self) {
  remaining = @remaining else return
  var start = remaining.start, end = remaining.end
  while start < end and not @is_open(start) { start += 1 }
  while start < end and not @is_open(end - 1) { end -= 1 }
  @remaining = if start < end { Span { start, end } } else { none }
}

pub fn Ledger.failures_in_a_row(self) -> Size { @streak.size }

// Returns the cause of the current streak's last failure, or none if there's no streak.
pub fn Ledger.last_cause<Output: Owned, Cause: Owned + Copy>(self) -> Cause? {
  :failed(cause) = @outcomes[try @streak.last()] else panic("an item in the streak has failed")
  cause
}

// Returns the final outcomes. If the current streak is excused, its items are unsettled again.
pub fn Ledger.close(take self, excuse_streak: Bool) -> List<Outcome<Output, Cause>> {
  var outcomes = take @outcomes
  if excuse_streak {
    for position in @streak { outcomes[position] = :unsettled(:not_applied) }
  }

  outcomes
}
