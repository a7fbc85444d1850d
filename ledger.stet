// Keeps the outcome of each item, and hands out batches of the items that are still open.

part bookmark

import ./batches { Outcome }

// The positions of a batch's items, from `start` up to but not including `end`.
pub data Span { start: Size, end: Size } where start < end

pub fn Span.size(self) -> Size { @end - @start }

pub spec fn Span.has(self, position: Int) -> Bool { @start <= position < @end }

pub type Ledger<Output: Owned, Cause: Owned> {
  pub readonly outcomes: List<Outcome<Output, Cause>>,
  // The span from the first open item to the last, or none if no item is open.
  pub readonly remaining: Span?,
  // The positions of the items that have been blamed since a batch was last accepted.
  pub readonly streak: List<Size> = [],
  // The batch that may have been applied.
  pub readonly in_doubt: Span? = none,
  // Each leads from a settled item to a later position, and skips no open item. Probes can land on
  // the same settled stretch all through a run, and walking it each time would take quadratic time.
  shortcuts: Map<Size, Size> = Map(),
}
  claim if @remaining is some(span) {
    span.end <= @outcomes.size
      and is_open(@outcomes[span.start])
      and is_open(@outcomes[span.end - 1])
  }
  claim every position, outcome in @outcomes {
    if is_open(outcome) { @remaining is some(span) and span.has(position) }
  }
  claim every position in @streak {
    position < @outcomes.size and @outcomes[position] is :failed(_)
  }
  claim is_just_in_doubt(@in_doubt, @outcomes)
  claim every from, to in @shortcuts {
    0 <= from < to <= @outcomes.size
      and every position in from..to { not is_open(@outcomes[position]) }
  }

// Only an open item may be submitted.
pub fn is_open<Output: Owned, Cause: Owned>(outcome: Outcome<Output, Cause>) -> Bool {
  outcome is :unsettled(:not_applied)
}

// Whether the items that may have been applied are just those of this batch.
spec fn is_just_in_doubt<Output: Owned, Cause: Owned>(
  batch: Span?,
  outcomes: [Outcome<Output, Cause>],
) -> Bool {
  (if batch is some(span) { span.end <= outcomes.size }) and every position, outcome in outcomes {
    (outcome is :unsettled(:maybe_applied)) == (batch is some(span) and span.has(position))
  }
}

pub spec fn Ledger.is_all_open(self, batch: Span) -> Bool {
  batch.end <= @outcomes.size
    and every position in batch.start..batch.end { is_open(@outcomes[position]) }
}

pub spec fn Ledger.open_count(self) -> Int { @outcomes.count(outcome => is_open(outcome)) }

pub spec fn count_succeeded<Output: Owned, Cause: Owned>(
  outcomes: [Outcome<Output, Cause>],
) -> Int {
  claim result <= outcomes.size

  outcomes.count(outcome => outcome is :succeeded(_))
}

pub fn Ledger.new(item_count: Size) -> Ledger<Output, Cause> {
  claim result.outcomes.size == item_count and every outcome in result.outcomes { is_open(outcome) }
  claim result.streak.is_empty() and result.in_doubt is none

  Ledger {
    outcomes: List.filled_by(item_count, _ => :unsettled(:not_applied)),
    remaining: whole_list(item_count),
  }
}

fn whole_list(item_count: Size) -> Span? {
  if item_count > 0 { Span { start: 0, end: item_count } } else { none }
}

// Returns a batch of open items that's no larger than the proposal, and as near to it as possible.
pub fn Ledger.open_batch(edit self, proposal: Span) -> Span {
  proved require @remaining is some(span) and span.has(proposal.start)
  claim @is_all_open(result) and result.size() <= proposal.size()
  claim if is_open(@outcomes[proposal.start]) { result.start == proposal.start }

  start = @first_open_from(proposal.start)
  limit = min(start + proposal.size(), @outcomes.size)
  var end = start + 1
  while end < limit and is_open(@outcomes[end]) { end += 1 }
  Span { start, end }
}

// Leaves a shortcut at each settled item that it passes, for the next search.
fn Ledger.first_open_from(edit self, from: Size) -> Size {
  proved require @remaining is some(span) and span.has(from)
  claim from <= result < @outcomes.size and is_open(@outcomes[result])
  claim every position in from..result { not is_open(@outcomes[position]) }

  var position = from, passed = List<Size>()
  while not is_open(@outcomes[position]) {
    invariant every settled in passed { from <= settled < position }
    invariant every before in from..position { not is_open(@outcomes[before]) }

    passed.push(position)
    position = @shortcuts.get(position) else position + 1
  }

  for settled in passed { @shortcuts[settled] = position }

  position
}

pub fn Ledger.accept(edit self, batch: Span, take outputs: List<Output>) {
  proved require @is_all_open(batch) and outputs.size == batch.size()
  claim @outcomes.size == old @outcomes.size and @streak.is_empty()
  claim @open_count() == (old self).open_count() - batch.size()
  claim count_succeeded(@outcomes) == count_succeeded(old @outcomes) + batch.size()
  claim every position, outcome in @outcomes {
    if batch.has(position) {
      outcome is :succeeded(output) and identical(output, (old outputs)[position - batch.start])
    } else {
      identical(outcome, (old @outcomes)[position])
    }
  }

  for offset, output in take outputs {
    invariant @outcomes.count(outcome => is_open(outcome)) == (old self).open_count() - offset
    invariant count_succeeded(@outcomes) == count_succeeded(old @outcomes) + offset

    @outcomes[batch.start + offset] = :succeeded(output)
  }

  @streak.clear()
  @remaining = trimmed(@remaining, @outcomes)
}

// Blames the batch's item if it was alone. Otherwise they all stay open.
pub fn Ledger.reject(edit self, batch: Span, take cause: Cause) {
  proved require @is_all_open(batch)
  claim @outcomes.size == old @outcomes.size and @in_doubt == old @in_doubt

  if batch.size() > 1 { return }
  @outcomes[batch.start] = :failed(cause)
  @streak.push(batch.start)
  @remaining = trimmed(@remaining, @outcomes)
}

pub fn Ledger.mark_maybe_applied(edit self, batch: Span) {
  proved require @is_all_open(batch) and @in_doubt is none
  claim @outcomes.size == old @outcomes.size
  claim every position, outcome in @outcomes {
    if batch.has(position) {
      outcome is :unsettled(:maybe_applied)
    } else {
      identical(outcome, (old @outcomes)[position])
    }
  }

  for position in batch.start..batch.end { @outcomes[position] = :unsettled(:maybe_applied) }
  @in_doubt = batch
  @remaining = trimmed(@remaining, @outcomes)
}

// Opens the batch in doubt again.
pub fn Ledger.mark_not_applied(edit self, batch: Span) {
  proved require @in_doubt == batch
  claim @outcomes.size == old @outcomes.size and @is_all_open(batch) and @in_doubt is none
  claim count_succeeded(@outcomes) == count_succeeded(old @outcomes)
  claim every position, outcome in @outcomes {
    batch.has(position) or identical(outcome, (old @outcomes)[position])
  }

  open_again(batch, edit @outcomes, edit @remaining, edit @shortcuts)
  @in_doubt = none
}

// Ends the streak, and leaves its items blamed for good.
pub fn Ledger.confirm_streak(edit self) { @streak.clear() }

// Ends the streak, and opens its items again.
pub fn Ledger.retry_streak(edit self) {
  claim @outcomes.size == old @outcomes.size and @streak.is_empty()
  claim count_succeeded(@outcomes) == count_succeeded(old @outcomes)
  claim every position, outcome in @outcomes {
    if (old @streak).has(position) {
      is_open(outcome)
    } else {
      identical(outcome, (old @outcomes)[position])
    }
  }

  streak = replace(edit @streak, [])
  @retry(streak)
}

// Opens these items again, and takes them out of the streak.
pub fn Ledger.retry(edit self, positions: [Int]) {
  proved require every position in positions {
    0 <= position < @outcomes.size and @outcomes[position] is :failed(_) | :unsettled(:not_applied)
  }

  claim @outcomes.size == old @outcomes.size
  claim count_succeeded(@outcomes) == count_succeeded(old @outcomes)
  claim @streak == (old @streak).filter(position => not positions.has(position))
  claim if (old self).has_distinct_streak() { @has_distinct_streak() }
  claim every position, outcome in @outcomes {
    if positions.has(position) {
      is_open(outcome)
    } else {
      identical(outcome, (old @outcomes)[position])
    }
  }

  // Most runs name nothing, and mustn't pay for a walk over the streak.
  if positions.is_empty() { return }

  for position in positions {
    alone = Span { start: position, end: position + 1 }
    open_again(alone, edit @outcomes, edit @remaining, edit @shortcuts)
  }

  prove every position in @streak {
    (@outcomes[position] is :failed(_)) == not positions.has(position)
  }

  @streak.retain(position => @outcomes[position] is :failed(_))
}

// This is the one way that items are opened again. It can't take the whole ledger, whose claims
// don't hold until the caller has taken them out of the streak, or out of doubt.
inline fn open_again<Output: Owned, Cause: Owned>(
  items: Span,
  edit outcomes: List<Outcome<Output, Cause>>,
  edit remaining: Span?,
  edit shortcuts: Map<Size, Size>,
) {
  for position in items.start..items.end { outcomes[position] = :unsettled(:not_applied) }

  before = remaining else items
  remaining = Span { start: min(before.start, items.start), end: max(before.end, items.end) }

  // A shortcut could now skip an open item.
  if not shortcuts.is_empty() { shortcuts.clear() }
}

// Drops the items that aren't open from both ends of a span.
fn trimmed<Output: Owned, Cause: Owned>(
  remaining: Span?,
  outcomes: [Outcome<Output, Cause>],
) -> Span? {
  proved require if remaining is some(span) { span.end <= outcomes.size }
  claim if result is some(span) {
    span.end <= outcomes.size and is_open(outcomes[span.start]) and is_open(outcomes[span.end - 1])
  }

  claim if result is some(span) { remaining is some(before) and before.start <= span.start }
  claim every position, outcome in outcomes {
    if is_open(outcome) and remaining is some(before) and before.has(position) {
      result is some(span) and span.has(position)
    }
  }

  span = try remaining
  var start = span.start, end = span.end
  while start < end and not is_open(outcomes[start]) { start += 1 }
  while start < end and not is_open(outcomes[end - 1]) { end -= 1 }
  if start < end { Span { start, end } } else { none }
}

// Whether no item is in the streak twice. As a claim of the type, each importer would have to prove
// it.
pub spec fn Ledger.has_distinct_streak(self) -> Bool {
  opaque

  claim if result {
    range_list(0, @outcomes.size).count(position => @streak.has(position)) == @streak.size
  } by {
    distinct_positions_are_each_counted(@streak, @outcomes.size)
  }

  @streak.all_distinct(position => position)
}

proof fn distinct_positions_are_each_counted(positions: [Int], item_count: Int) {
  require positions.all_distinct(position => position),
    every position in positions { 0 <= position < item_count }
  claim range_list(0, item_count).count(position => positions.has(position)) == positions.size

  if positions.last() is some(newest) {
    others = positions[..positions.size - 1]
    distinct_positions_are_each_counted(others, item_count)
    count_differs_at(
      range_list(0, item_count),
      newest,
      position => positions.has(position),
      position => others.has(position),
    )
  }
}

pub fn Ledger.failures_in_a_row(self) -> Size { @streak.size }

// Returns the cause of the current streak's last failure, or none if there's no streak.
pub fn Ledger.last_cause<Output: Owned, Cause: Owned + Copy>(self) -> Cause? {
  :failed(cause) = @outcomes[try @streak.last()] else panic("an item in the streak has failed")
  cause
}
