// Carries a job on from the report of its last run.

part of batches

// What the caller found on looking up a batch that may have been applied.
pub type Finding<Output: Owned> =
  // Every item was applied, and there's a result for each, in the batch's order.
  | applied(List<Output>)
  | not_applied

// Why a job can't be resumed as it was asked to be.
pub type Refusal =
  // The list isn't as long as the one that the report is on.
  | wrong_item_count(Mismatch)
  // The keys aren't those that the job started with, or are in another order.
  | wrong_keys
  // The job started with keys, and none were given.
  | keys_needed
  // Keys were given, and the job started without them.
  | unexpected_keys
  // `keep_order` is set, but an earlier run of the job went without it.
  | order_not_kept
  // A batch is in doubt, and no finding was given.
  | finding_needed
  // A finding was given, and no batch is in doubt.
  | nothing_in_doubt
  // The finding doesn't have one result for each item in doubt.
  | wrong_result_count(Mismatch)
  // This position was named to be tried again, and is outside the list.
  | no_such_position(Int)
  // Items were named with `keep_order` set, and could be applied after later ones.
  | retry_breaks_order
  // The item at this position was named, and it has succeeded or the finding says it was applied.
  | already_applied(Int)

pub data Mismatch { expected: Size, given: Size }

Refusal is Shown {
  fn text(self) -> Text {
    match self {
      :wrong_item_count(count) => "the report is on {count.expected.with_noun("item", "items")}, but the list has {count.given}"
      :wrong_keys => "the list's keys aren't the job's, or are in another order"
      :keys_needed => "the job has keys, but none were given"
      :unexpected_keys => "keys were given, but the job has none"
      :order_not_kept => "the order can't be kept, since an earlier run went without it"
      :finding_needed => "a batch is in doubt, and needs a finding"
      :nothing_in_doubt => "a finding was given, but no batch is in doubt"
      :wrong_result_count(count) => "a batch of {count.expected} was found applied with {count.given.with_noun("result", "results")}"
      :no_such_position(position) => "position {position} is outside the list"
      :retry_breaks_order => "items can't be tried again in a run that keeps the order"
      :already_applied(position) => "item {position} was applied, and can't be tried again"
    }
  }
}

// Carries on from where `report` stopped, with all that its job has learned, and puts the new
// report in its place. `items` has to be the same whole list, with any corrected items in their old
// places. `retry` names the positions to try again, in any order, and their causes are forgotten.
// `key_of` has to give the keys that the job started with, if it had any. A refusal leaves the
// report as it was.
pub fn resume<Item, Output: Owned, Cause: Owned + Copy>(
  items: [Item],
  edit report: Report<Output, Cause>,
  options: Options,
  apply: fn([Item]) -> Answer<Output, Cause>,
  take finding: Finding<Output>? = none,
  retry: [Int] = [],
  key_of: (fn(Item) -> Text)? = none,
) fails Refusal {
  spec earlier = old report
  spec found = old finding

  // It refuses just what it has to, and then makes no call and changes nothing.
  claim succeeds
    == (items.size == earlier.outcomes.size
      and digest_of(items, key_of) == earlier.key_digest
      and (earlier.has_kept_order or not options.keep_order)
      and earlier.calls_for(found)
      and earlier.can_retry(retry, found)
      and (retry.is_empty() or not options.keep_order))
  claim if fails { submit.calls.size == 0 and identical(report, earlier) }

  // It keeps the rules of every run. The budget is its own, and the new options hold from its first
  // call, even for the streak that it carries over.
  spec carried = earlier.streak_to_carry(found, retry)
  claim terminates
  claim submit.calls.size <= options.max_calls
  claim before submit<Item, Output, Cause>(given, _) { identical(given, items) }
  claim before submit(_, batch) {
    may_submit<Item, Output, Cause>(batch, items.size, options, carried)
  }

  claim if succeeds {
    is_true_report<Item, Output, Cause>(report, items.size, options, carried)
  }

  // A job keeps its length, its keys and its count of calls. A list with other keys gets no call.
  claim report.outcomes.size == earlier.outcomes.size and report.key_digest == earlier.key_digest
  claim if succeeds { report.total_calls == earlier.total_calls + report.calls }
  claim before submit(_, _) { digest_of(items, key_of) == earlier.key_digest }

  // Only what was left to do or named is submitted.
  claim before submit(_, batch) {
    batch.end <= earlier.outcomes.size
      and every position in batch.start..batch.end { earlier.leaves_to_do(position, found, retry) }
  }

  // This run's calls bear out what became of those items. Each one that was found applied gets its
  // own result, and all the others are remembered as they were.
  claim if succeeds {
    every position in 0..items.size {
      if earlier.leaves_to_do(position, found, retry) {
        is_borne_out<Item, Output, Cause>(position, report.recorded(position))
      } else {
        earlier.settles_as(position, report.recorded(position), found)
      }
    }
  }

  // A named item is only blamed for a rejection in this run.
  claim if succeeds {
    every position in retry {
      if report.outcomes[position] is :failed(_) {
        is_borne_out<Item, Output, Cause>(position, report.outcomes[position])
      }
    }
  }

  // A finished job stays as it is, unless an item is named.
  spec is_over = earlier.is_finished() and retry.is_empty()
  claim before submit(_, _) { not is_over }
  claim every position, outcome in earlier.outcomes {
    if is_over { identical(report.outcomes[position], outcome) }
  }

  key_digest = digest_of(items, key_of)
  if report.refusal(items.size, key_digest, options, finding) is some(refusal) { fail refusal }
  if report.retry_refusal(retry, options, finding) is some(refusal) { fail refusal }

  // The outcomes are moved and not copied, so a short run of a long job does little work.
  earlier_calls = report.total_calls
  (ledger, planner) = replace(edit report, Report.empty()).reopen(options, finding, retry)
  prove if is_over {
    ledger.remaining is none
      and ledger.streak.is_empty()
      and every position, outcome in earlier.outcomes {
        identical(ledger.outcomes[position], outcome)
      }
  }

  report = carry_on(items, key_digest, ledger, planner, options, apply)
  report.total_calls += earlier_calls
}

// Whether there's a finding just if a batch is in doubt, with any results being one for each item.
spec fn Report.calls_for(self, finding: Finding<Output>?) -> Bool {
  batch = @bookmark.in_doubt else return finding is none
  finding is some(:not_applied)
    or (finding is some(:applied(outputs)) and outputs.size == batch.end - batch.start)
}

// Whether each named item is in the list, and is known not to have been applied.
spec fn Report.can_retry(self, retry: [Int], finding: Finding<Output>?) -> Bool {
  every position in retry {
    0 <= position < @outcomes.size
      and (@outcomes[position] is :failed(_) | :unsettled(:not_applied)
        or (@outcomes[position] is :unsettled(:maybe_applied) and finding is some(:not_applied)))
  }
}

// Whether a run that resumes this report may submit an item.
spec fn Report.leaves_to_do(self, position: Int, finding: Finding<Output>?, retry: [Int]) -> Bool {
  match @recorded(position) {
    :succeeded(_) => false
    :failed(_) =>
      retry.has(position) or (@stop is :general_failure(_) and @bookmark.streak.has(position))
    :unsettled(:maybe_applied) => finding is some(:not_applied)
    :unsettled(:not_applied) => true
  }
}

// Whether this is the outcome of an item that isn't left to do.
spec fn Report.settles_as(
  self,
  position: Int,
  outcome: Outcome<Output, Cause>,
  finding: Finding<Output>?,
) -> Bool {
  if @bookmark.in_doubt is some(batch) and batch.has(position) {
    finding is some(:applied(outputs))
      and outputs.size == batch.end - batch.start
      and outcome is :succeeded(output)
      and identical(output, outputs[position - batch.start])
  } else {
    identical(outcome, @recorded(position))
  }
}

spec fn Report.is_finished(self) -> Bool {
  @stop is :finished and every outcome in @outcomes { outcome is not :unsettled(_) }
}

spec fn Report.streak_to_carry(self, finding: Finding<Output>?, retry: [Int]) -> [Int] {
  is_over = @stop is :finished | :general_failure(_) or finding is some(:applied(_))
  if is_over { [] } else { @bookmark.streak.filter(position => not retry.has(position)) }
}

// Returns what the next run starts from.
fn Report.reopen<Output: Owned, Cause: Owned + Copy>(
  take self,
  options: Options,
  take finding: Finding<Output>?,
  retry: [Int],
) -> (Ledger<Output, Cause>, Planner) {
  proved require @calls_for(finding) and @can_retry(retry, finding)

  claim never panics
  claim result.0.outcomes.size == old @outcomes.size and is_ready(result.0, result.1, options)
  claim result.0.streak == (old self).streak_to_carry(old finding, retry)
  claim every position, outcome in result.0.outcomes {
    if (old self).leaves_to_do(position, old finding, retry) {
      is_open(outcome)
    } else {
      not is_open(outcome) and (old self).settles_as(position, outcome, old finding)
    }
  }

  var ledger = Ledger.reopen(take @outcomes, take @bookmark), planner = @planner
  match @stop {
    :finished => ledger.confirm_streak()
    :general_failure(_) => ledger.retry_streak()
    :out_of_calls | :unavailable(_) | :unknown(_) | :wrong_result_count(_) => {}
  }

  prove ledger.has_distinct_streak() and ledger.in_doubt == (old self).bookmark.in_doubt
  prove planner.accepted_since_failure() <= count_succeeded(ledger.outcomes)
  prove every position, outcome in ledger.outcomes {
    if (old self).leaves_to_do(position, none, retry: []) {
      is_open(outcome)
    } else {
      identical(outcome, (old self).recorded(position))
    }
  }

  if ledger.in_doubt is some(batch) {
    ledger.mark_not_applied(batch)
    if take finding is some(:applied(outputs)) {
      ledger.accept(batch, outputs)
      planner.note_accepted(batch, ledger.remaining)
    }
  }

  ledger.retry(retry)
  planner.set_max_size(options.first_batch_size(ledger.outcomes.size))
  (ledger, planner)
}

fn Report.refusal(
  self,
  item_count: Size,
  key_digest: Digest?,
  options: Options,
  finding: Finding<Output>?,
) -> Refusal? {
  if item_count != @outcomes.size {
    return :wrong_item_count(Mismatch { expected: @outcomes.size, given: item_count })
  }

  if key_digest != @key_digest {
    if key_digest is none { return :keys_needed }
    return if @key_digest is none { :unexpected_keys } else { :wrong_keys }
  }

  if options.keep_order and not @has_kept_order { return :order_not_kept }

  batch = @bookmark.in_doubt else return if finding is none { none } else { :nothing_in_doubt }
  match finding else return :finding_needed {
    :applied(outputs) if outputs.size != batch.size() =>
      :wrong_result_count(Mismatch { expected: batch.size(), given: outputs.size })
    :applied(_) | :not_applied => none
  }
}

fn Report.retry_refusal(
  self,
  retry: [Int],
  options: Options,
  finding: Finding<Output>?,
) -> Refusal? {
  if retry.first_where(position => not (0 <= position < @outcomes.size)) is some(position) {
    return :no_such_position(position)
  }

  if options.keep_order and not retry.is_empty() { return :retry_breaks_order }

  // Submitting such an item would apply it twice.
  :already_applied(try retry.first_where(position => was_applied(@outcomes[position], finding)))
}

fn was_applied<Output: Owned, Cause: Owned>(
  outcome: Outcome<Output, Cause>,
  finding: Finding<Output>?,
) -> Bool {
  match outcome {
    :succeeded(_) => true
    :unsettled(:maybe_applied) => finding is not some(:not_applied)
    :failed(_) | :unsettled(:not_applied) => false
  }
}

// The report on an empty list.
fn Report.empty() -> Report<Output, Cause> {
  (outcomes, bookmark) = Ledger<Output, Cause>.new(0).close(looks_general: false)
  Report {
    outcomes,
    calls: 0,
    total_calls: 0,
    stop: :finished,
    bookmark,
    planner: Planner.new(1),
    has_kept_order: true,
    key_digest: none,
  }
}
