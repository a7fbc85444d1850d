// What a run tells its caller.

part of batches

// How one item ended.
pub type Outcome<Output: Owned, Cause: Owned> =
  | succeeded(Output)
  | failed(Cause)
  | unsettled(Effect)

// What the batch function did with an unsettled item. Only `not_applied` is safe to submit again.
pub type Effect = not_applied | maybe_applied

// Why a run ended. Some items are unsettled unless it's `finished`.
pub type Stop<Cause: Owned> =
  | finished
  | out_of_calls
  // Too many items in a row failed alone. This holds the last one's cause.
  | general_failure(Cause)
  // The batch function gave the answer of the same name.
  | unavailable(Cause)
  | unknown(Cause)
  // The batch function accepted a batch, but didn't return one result for each item.
  | wrong_result_count(ResultCount)

pub data ResultCount { expected: Size, returned: Size }

Stop<Cause: Owned + Shown> is Shown {
  fn text(self) -> Text {
    match self {
      :finished => "every item is settled"
      :out_of_calls => "the budget of calls ran out"
      :general_failure(cause) => "the failures look general: {cause}"
      :unavailable(cause) => "the service is unavailable: {cause}"
      :unknown(cause) => "a batch may or may not have been applied: {cause}"
      :wrong_result_count(count) => "a batch of {count.expected} was accepted with {count.returned.with_noun("result", "results")}"
    }
  }
}

// How a job stands. A job is a run and the runs that resume it.
pub type Report<Output: Owned, Cause: Owned> {
  // One for each item, in input order.
  pub readonly outcomes: List<Outcome<Output, Cause>>,
  // How many times the batch function was called in the latest run, and in the whole job.
  pub readonly calls: Size,
  pub readonly total_calls: Int,
  pub readonly stop: Stop<Cause>,
  // The rest is what the next run carries on from.
  bookmark: Bookmark<Cause>,
  planner: Planner,
  has_kept_order: Bool,
  key_digest: Digest?,
}
  claim @bookmark.fits(@outcomes) and @bookmark.streak.all_distinct(position => position)
  claim @planner.accepted_since_failure() <= count_succeeded(@outcomes)

Report is Equal

// An item's outcome, except that a suspect still has the failure that it was given.
internal spec fn Report.recorded(self, position: Int) -> Outcome<Output, Cause> {
  @bookmark.recorded(position, @outcomes[position])
}

internal spec fn Report.has_key_digest(self, digest: Digest?) -> Bool { @key_digest == digest }

// The positions of the items that a run never settled, in input order.
pub data Unsettled { not_applied: List<Int>, maybe_applied: List<Int> }

// Gives up the report for its outcomes, which is how to take results that can't be copied.
pub fn Report.into_outcomes(take self) -> List<Outcome<Output, Cause>> { take @outcomes }

// Returns the position and the result of each item that succeeded, in input order.
pub fn Report.results<Output: Owned + Copy, Cause: Owned>(self) -> List<(Int, Output)> {
  claim every entry in result {
    0 <= entry.0 < @outcomes.size
      and @outcomes[entry.0] is :succeeded(output)
      and identical(output, entry.1)
  }

  claim result.size == @outcomes.count(outcome => outcome is :succeeded(_))
  claim every i in 1..result.size { result[i - 1].0 < result[i].0 }

  var results = List<(Int, Output)>()
  for position, outcome in @outcomes {
    if outcome is :succeeded(output) { results.push((position, output)) }
  }

  results
}

// Returns the positions of the failed items for each cause. The positions are in input order, and
// the causes are in the order of their first items.
pub fn Report.failures<Output: Owned, Cause: Owned + Copy + Key>(self) -> Map<Cause, List<Int>> {
  claim every position, outcome in @outcomes {
    if outcome is :failed(cause) { result.get(cause) is some(group) and group.has(position) }
  }

  claim every cause, group in result {
    every position in group {
      0 <= position < @outcomes.size and @outcomes[position] is :failed(given) and given == cause
    }
  }

  claim every _, group in result {
    group.size > 0 and every i in 1..group.size { group[i - 1] < group[i] }
  }

  var groups = Map<Cause, List<Int>>()
  for position, outcome in @outcomes {
    if outcome is :failed(cause) { groups.get_or_insert(cause, []).push(position) }
  }

  groups
}

// Returns the items that were rejected alone, and are only `not_applied` because their streak looks
// general. They're grouped and ordered as in `failures`.
pub fn Report.suspects<Output: Owned, Cause: Owned + Copy + Key>(self) -> Map<Cause, List<Int>> {
  claim every position, outcome in @outcomes {
    if outcome is :unsettled(_) and @recorded(position) is :failed(cause) {
      result.get(cause) is some(group) and group.has(position)
    }
  }

  claim every cause, group in result {
    every position in group {
      0 <= position < @outcomes.size
        and @outcomes[position] is :unsettled(:not_applied)
        and @recorded(position) is :failed(given)
        and given == cause
    }
  }

  claim every _, group in result {
    group.size > 0 and every i in 1..group.size { group[i - 1] < group[i] }
  }

  var groups = Map<Cause, List<Int>>()
  for position in 0..@outcomes.size {
    invariant every _, group in groups {
      group.size > 0
        and group[group.size - 1] < position
        and every i in 1..group.size { group[i - 1] < group[i] }
    }

    if @bookmark.suspects.get(position) is some(cause) {
      groups.get_or_insert(cause, []).push(position)
    }
  }

  groups
}

pub fn Report.unsettled(self) -> Unsettled {
  claim result.not_applied == range_list(0, @outcomes.size)
    .filter(position => @outcomes[position] is :unsettled(:not_applied))
  claim result.maybe_applied == range_list(0, @outcomes.size)
    .filter(position => @outcomes[position] is :unsettled(:maybe_applied))

  var not_applied = List<Int>(), maybe_applied = List<Int>()
  for position, outcome in @outcomes {
    match outcome {
      :unsettled(:not_applied) => not_applied.push(position)
      :unsettled(:maybe_applied) => maybe_applied.push(position)
      :succeeded(_) | :failed(_) => {}
    }
  }

  Unsettled { not_applied, maybe_applied }
}
