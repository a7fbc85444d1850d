// Carries a job on from the report of its last run.

part of batches

// What the caller found on looking up a batch that may have been applied.
pub type Finding<Output: Owned> =
  // Every item was applied, and there's a result for each, in the batch's order.
  | applied(List<Output>)
  | not_applied

// Carries on from where `report` stopped, with all that its job has learned, and puts the new
// report in its place. `items` has to be the same whole list, with any corrected items in their old
// places. `retry` names the positions to try again, in any order, and their causes are forgotten.
// `key_of` has to give the keys that the job started with, if it had any. A refusal leaves the
// report as it was.
pub fn resume<Item, Output: Owned, Cause: Owned + Copy>(
  items: [Item],
  edit report: Report<Output, Cause>,
  options: Options,
  apply: fn([Item]) -> Answer<Output, Cause>,
  take finding: Finding<Output>? = none,
  retry: [Int] = [],
  key_of: (fn(Item) -> Text)? = none,
) fails Refusal {
  spec earlier = old report
  spec found = old finding

  // It refuses just what it has to, and then makes no call and changes nothing.
  claim succeeds
    == (items.size == earlier.outcomes.size
      and digest_of(items, key_of) == earlier.key_digest
      and (earlier.has_kept_order or not options.keep_order)
      and earlier.calls_for(found)
      and earlier.can_retry(retry, found)
      and (retry.is_empty() or not options.keep_order))
  claim if fails { submit.calls.size == 0 and identical(report, earlier) }

  // It keeps the rules of every run. The budget is its own, and the new options hold from its first
  // call, even for the streak that it carries over.
  spec carried = earlier.streak_to_carry(found, retry)
  claim terminates
  claim submit.calls.size <= options.max_calls
  claim before submit<Item, Output, Cause>(given, _) { identical(given, items) }
  claim before submit(_, batch) {
    may_submit<Item, Output, Cause>(batch, items.size, options, carried)
  }

  claim if succeeds {
    is_true_report<Item, Output, Cause>(report, items.size, options, carried)
  }

  // A job keeps its length, its keys and its count of calls. A list with other keys gets no call.
  claim report.outcomes.size == earlier.outcomes.size and report.key_digest == earlier.key_digest
  claim if succeeds { report.total_calls == earlier.total_calls + report.calls }
  claim before submit(_, _) { digest_of(items, key_of) == earlier.key_digest }

  // Only what was left to do or named is submitted.
  claim before submit(_, batch) {
    batch.end <= earlier.outcomes.size
      and every position in batch.start..batch.end { earlier.leaves_to_do(position, found, retry) }
  }

  // This run's calls bear out what became of those items. Each one that was found applied gets its
  // own result, and all the others are remembered as they were.
  claim if succeeds {
    every position in 0..items.size {
      if earlier.leaves_to_do(position, found, retry) {
        is_borne_out<Item, Output, Cause>(position, report.recorded(position))
      } else {
        earlier.settles_as(position, report.recorded(position), found)
      }
    }
  }

  // A named item is only blamed for a rejection in this run.
  claim if succeeds {
    every position in retry {
      if report.outcomes[position] is :failed(_) {
        is_borne_out<Item, Output, Cause>(position, report.outcomes[position])
      }
    }
  }

  // A finished job stays as it is, unless an item is named.
  spec is_over = earlier.is_finished() and retry.is_empty()
  claim before submit(_, _) { not is_over }
  claim every position, outcome in earlier.outcomes {
    if is_over { identical(report.outcomes[position], outcome) }
  }

  key_digest = digest_of(items, key_of)
  if report.refusal(items.size, key_digest, options, finding, retry) is some(refusal) {
    fail refusal
  }

  // The outcomes are moved and not copied, so a short run of a long job does little work.
  job = replace(edit report, Report.empty()).reopen(options, finding, retry)
  prove if is_over {
    job.ledger.remaining is none
      and job.ledger.streak.is_empty()
      and every position, outcome in earlier.outcomes {
        identical(job.ledger.outcomes[position], outcome)
      }
  }

  report = carry_on(items, job, options, apply)
}

// Whether there's a finding just if a batch is in doubt, with any results being one for each item.
spec fn Report.calls_for(self, finding: Finding<Output>?) -> Bool {
  batch = @bookmark.in_doubt else return finding is none
  finding is some(:not_applied)
    or (finding is some(:applied(outputs)) and outputs.size == batch.end - batch.start)
}

// Whether each named item is in the list, and is known not to have been applied.
spec fn Report.can_retry(self, retry: [Int], finding: Finding<Output>?) -> Bool {
  every position in retry {
    0 <= position < @outcomes.size
      and (@outcomes[position] is :failed(_) | :unsettled(:not_applied)
        or (@outcomes[position] is :unsettled(:maybe_applied) and finding is some(:not_applied)))
  }
}

// Whether a run that resumes this report may submit an item.
spec fn Report.leaves_to_do(self, position: Int, finding: Finding<Output>?, retry: [Int]) -> Bool {
  match @recorded(position) {
    :succeeded(_) => false
    :failed(_) =>
      retry.has(position) or (@stop is :general_failure(_) and @bookmark.streak.has(position))
    :unsettled(:maybe_applied) => finding is some(:not_applied)
    :unsettled(:not_applied) => true
  }
}

// Whether this is the outcome of an item that isn't left to do.
spec fn Report.settles_as(
  self,
  position: Int,
  outcome: Outcome<Output, Cause>,
  finding: Finding<Output>?,
) -> Bool {
  if @bookmark.in_doubt is some(batch) and batch.has(position) {
    finding is some(:applied(outputs))
      and outputs.size == batch.end - batch.start
      and outcome is :succeeded(output)
      and identical(output, outputs[position - batch.start])
  } else {
    identical(outcome, @recorded(position))
  }
}

spec fn Report.is_finished(self) -> Bool {
  @stop is :finished and every outcome in @outcomes { outcome is not :unsettled(_) }
}

spec fn Report.streak_to_carry(self, finding: Finding<Output>?, retry: [Int]) -> [Int] {
  is_over = @stop is :finished | :general_failure(_) or finding is some(:applied(_))
  if is_over { [] } else { @bookmark.streak.filter(position => not retry.has(position)) }
}

// Returns what the next run starts from.
fn Report.reopen<Output: Owned, Cause: Owned + Copy>(
  take self,
  options: Options,
  take finding: Finding<Output>?,
  retry: [Int],
) -> Job<Output, Cause> {
  proved require @calls_for(finding) and @can_retry(retry, finding)

  claim never panics
  claim result.ledger.outcomes.size == old @outcomes.size and result.is_ready(options)
  claim result.earlier_calls == old @total_calls and result.key_digest == old @key_digest
  claim result.ledger.streak == (old self).streak_to_carry(old finding, retry)
  claim every position, outcome in result.ledger.outcomes {
    if (old self).leaves_to_do(position, old finding, retry) {
      is_open(outcome)
    } else {
      not is_open(outcome) and (old self).settles_as(position, outcome, old finding)
    }
  }

  var ledger = Ledger.reopen(take @outcomes, take @bookmark), planner = @planner
  match @stop {
    :finished => ledger.confirm_streak()
    :general_failure(_) => ledger.retry_streak()
    :out_of_calls | :unavailable(_) | :unknown(_) | :wrong_result_count(_) => {}
  }

  prove ledger.has_distinct_streak() and ledger.in_doubt == (old self).bookmark.in_doubt
  prove planner.accepted_since_failure() <= count_succeeded(ledger.outcomes)
  prove every position, outcome in ledger.outcomes {
    if (old self).leaves_to_do(position, none, retry: []) {
      is_open(outcome)
    } else {
      identical(outcome, (old self).recorded(position))
    }
  }

  if ledger.in_doubt is some(batch) {
    ledger.mark_not_applied(batch)
    if take finding is some(:applied(outputs)) {
      ledger.accept(batch, outputs)
      planner.note_accepted(batch, ledger.remaining)
    }
  }

  ledger.retry(retry)
  planner.set_max_size(options.first_batch_size(ledger.outcomes.size))
  Job { ledger, planner, earlier_calls: @total_calls, key_digest: @key_digest }
}

// The report on an empty list.
fn Report.empty() -> Report<Output, Cause> {
  (outcomes, bookmark) = Ledger<Output, Cause>.new(0).close(looks_general: false)
  Report {
    outcomes,
    calls: 0,
    total_calls: 0,
    stop: :finished,
    bookmark,
    planner: Planner.new(1),
    has_kept_order: true,
    key_digest: none,
  }
}
