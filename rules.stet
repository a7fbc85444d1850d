// The rules that every run keeps, whether it starts a job or resumes one. `carried` is the streak
// that the run began with. None of this is ever run.
//
// `run`, `resume` and `carry_on` each have the same five claims, and then those that follow from
// where they start. The five can't be one: a `before` has to be a whole claim, and the budget and
// `terminates` are also about a run that returns no report.

part of batches

// Whether a run may submit this batch, after the calls so far.
spec fn may_submit<Item, Output: Owned, Cause: Owned>(
  batch: Span,
  item_count: Int,
  options: Options,
  carried: [Int],
) -> Bool {
  // An item that was applied, may have been, or was rejected alone is never submitted again.
  applies_nothing_twice = every submit<Item, Output, Cause>(_, earlier) returned answer {
    if may_mean_applied(answer) { earlier.end <= batch.start or batch.end <= earlier.start }
  }

  has_no_known_culprit = every position in batch.start..batch.end {
    not was_rejected_alone<Item, Output, Cause>(position)
  }

  // No batch is too large. If the order is kept, none comes before one that was applied.
  is_within_limit = if options.max_batch_size is some(limit) { batch.end - batch.start <= limit }
  is_in_order = every submit<Item, Output, Cause>(_, earlier) returned answer {
    if options.keep_order and may_mean_applied(answer) { earlier.end <= batch.start }
  }

  // Nothing is submitted after an answer that ends the run, or once it's time to give up.
  is_still_going = every submit<Item, Output, Cause>(_, earlier) returned answer {
    not ends_run(earlier, answer)
  }

  applies_nothing_twice
    and has_no_known_culprit
    and is_within_limit
    and is_in_order
    and is_still_going
    and not has_long_streak<Item, Output, Cause>(item_count, options, options.probes(), carried)
}

// Whether a run may end with this report, after the calls that it made.
spec fn is_true_report<Item, Output: Owned, Cause: Owned>(
  report: Report<Output, Cause>,
  item_count: Size,
  options: Options,
  carried: [Int],
) -> Bool {
  report.outcomes.size == item_count
    and report.has_kept_order == options.keep_order
    and has_every_acceptance<Item, Output, Cause>(report.outcomes)
    and counts_its_calls(report, item_count, options)
    and says_why_it_stopped<Item, Output, Cause>(report)
    and blames_rightly<Item, Output, Cause>(report, item_count, options, carried)
    and gives_up_rightly<Item, Output, Cause>(report, item_count, options, carried)
}

// A run only says that it's out of calls when it is. Each call makes progress, so an ample budget
// never runs out.
spec fn counts_its_calls<Output: Owned, Cause: Owned>(
  report: Report<Output, Cause>,
  item_count: Size,
  options: Options,
) -> Bool {
  report.calls == submit.calls.size
    and report.calls <= options.ample_budget(item_count)
    and if report.stop is :out_of_calls {
      report.calls == options.max_calls and options.max_calls < options.ample_budget(item_count)
    }
}

// `stop` reports just the answers that end a run. A caller who reads nothing else never misses that
// an item is unsettled, or may have been applied.
spec fn says_why_it_stopped<Item, Output: Owned, Cause: Owned>(
  report: Report<Output, Cause>,
) -> Bool {
  is_all_settled = every outcome in report.outcomes { outcome is not :unsettled(_) }
  is_in_doubt = any outcome in report.outcomes { outcome is :unsettled(:maybe_applied) }
  agrees_with_answers<Item, Output, Cause>(report.stop)
    and (report.stop is :finished) == is_all_settled
    and (report.stop is :unknown(_) | :wrong_result_count(_)) == is_in_doubt
}

// Each item that was rejected alone has a failure on record. Those that have one are blamed, except
// for a streak that looks general.
spec fn blames_rightly<Item, Output: Owned, Cause: Owned>(
  report: Report<Output, Cause>,
  item_count: Int,
  options: Options,
  carried: [Int],
) -> Bool {
  is_each_recorded = every position in 0..item_count {
    if was_rejected_alone<Item, Output, Cause>(position) { report.recorded(position) is :failed(_) }
  }

  is_each_recorded and every position, outcome in report.outcomes {
    (outcome is :failed(_))
      == (report.recorded(position) is :failed(_)
        and not (is_in_streak<Item, Output, Cause>(position, carried)
          and has_long_streak<Item, Output, Cause>(item_count, options, extra: 0, carried)))
  }
}

// A run gives up if its probes have failed too. Otherwise it only does so if its streak looks
// general and there's nothing left to probe.
spec fn gives_up_rightly<Item, Output: Owned, Cause: Owned>(
  report: Report<Output, Cause>,
  item_count: Int,
  options: Options,
  carried: [Int],
) -> Bool {
  looks_general = has_long_streak<Item, Output, Cause>(item_count, options, extra: 0, carried)
  have_probes_failed =
    has_long_streak<Item, Output, Cause>(item_count, options, extra: options.probes(), carried)
  is_nothing_left = every position, outcome in report.outcomes {
    outcome is :succeeded(_) or report.recorded(position) is :failed(_)
  }

  if report.stop is :general_failure(cause) {
    was_last_rejected_for<Item, Output, Cause>(cause)
      and looks_general
      and (have_probes_failed or is_nothing_left)
  } else {
    not have_probes_failed
  }
}

// How many items README.md says are tried before a run gives up.
spec fn Options.probes(self) -> Int {
  if @keep_order { 0 } else { 8 }
}

// A budget that's enough whatever the answers are.
internal spec fn Options.ample_budget(self, item_count: Size) -> Int {
  item_count * (halvings(min(item_count, @max_batch_size else item_count)) + 2)
}
