// The loop that every run of a job goes through.

part of batches

// Submits the job's open items until there's a reason to stop.
fn carry_on<Item, Output: Owned, Cause: Owned + Copy>(
  items: [Item],
  take job: Job<Output, Cause>,
  options: Options,
  apply: fn([Item]) -> Answer<Output, Cause>,
) -> Report<Output, Cause> {
  proved require job.ledger.outcomes.size == items.size and job.is_ready(options)
  require job.earlier_calls <= Int.max_value() - options.max_calls  // The total has to fit.

  spec at_start = (old job).ledger.outcomes
  spec carried = (old job).ledger.streak

  // It keeps the rules of every run.
  claim terminates
  claim submit.calls.size <= options.max_calls
  claim before submit<Item, Output, Cause>(given, _) { identical(given, items) }
  claim before submit(_, batch) {
    may_submit<Item, Output, Cause>(batch, items.size, options, carried)
  }

  claim is_true_report<Item, Output, Cause>(result, items.size, options, carried)

  // Only open items are submitted. If the order is kept, none of them is passed over.
  claim before submit(_, batch) {
    batch.end <= items.size
      and every position in batch.start..batch.end { is_open(at_start[position]) }
  }

  claim before submit(_, batch) {
    if options.keep_order {
      batch.end <= items.size and every position in 0..batch.start {
        not is_open(at_start[position]) or was_settled<Item, Output, Cause>(position)
      }
    }
  }

  // What was settled is remembered, and the calls bear out the rest.
  claim every position, before in at_start {
    if is_open(before) {
      is_borne_out<Item, Output, Cause>(position, result.recorded(position))
        and is_borne_out<Item, Output, Cause>(position, result.outcomes[position])
    } else {
      identical(result.recorded(position), before)
    }
  }

  claim result.total_calls == (old job).earlier_calls + result.calls
  claim result.key_digest == (old job).key_digest

  // With nothing open, it makes no call, and can only make suspects of a streak.
  claim before submit(_, _) { (old job).ledger.remaining is not none }
  claim if (old job).ledger.remaining is none and carried.is_empty() {
    every position, before in at_start { identical(result.outcomes[position], before) }
  }

  edit ledger = job.ledger
  edit planner = job.planner
  var calls = 0, stop: Stop<Cause>? = none

  while stop is none and ledger.remaining is some(remaining) {
    decreases options.max_calls - calls + if stop is none { 1 } else { 0 }
    invariant calls == submit.calls.size and calls <= options.max_calls
    invariant if (old job).ledger.remaining is none {
      ledger.remaining is none and ledger.streak == carried
    }

    // The reason to stop is true, and it says whether any item is in doubt.
    invariant stop is not some(:finished | :general_failure(_))
      and if stop is some(:out_of_calls) { calls == options.max_calls }
    invariant if stop is some(:out_of_calls | :unavailable(_)) { ledger.remaining is not none }
    invariant agrees_with_answers<Item, Output, Cause>(stop else :finished)
    invariant (stop is some(:unknown(_) | :wrong_result_count(_)))
      == any outcome in ledger.outcomes { outcome is :unsettled(:maybe_applied) }

    // The ledger agrees with the calls so far.
    invariant ledger.outcomes.size == items.size
      and has_every_acceptance<Item, Output, Cause>(ledger.outcomes)
      and every position, outcome in ledger.outcomes {
        if is_open(at_start[position]) {
          is_borne_out<Item, Output, Cause>(position, outcome)
        } else {
          identical(outcome, at_start[position])
        }
      }

    invariant every position, outcome in ledger.outcomes {
      (outcome is :failed(_))
        == (at_start[position] is :failed(_) or was_rejected_alone<Item, Output, Cause>(position))
    }

    // So does its streak, and only the last call can have made that long enough to give up.
    invariant ledger.has_distinct_streak()
    invariant every position in 0..items.size {
      ledger.streak.has(position) == is_in_streak<Item, Output, Cause>(position, carried)
    }

    invariant if stop is not none { options.next_move(ledger.streak.size) is not :give_up }
    invariant if stop is none and options.next_move(ledger.streak.size) is not :carry_on {
      ledger.streak.last() is some(position)
        and ledger.outcomes[position] is :failed(cause)
        and was_last_rejected_for<Item, Output, Cause>(cause)
    }

    // What may have been applied is never open again.
    invariant every submit<Item, Output, Cause>(_, earlier) returned answer {
      if may_mean_applied(answer) {
        earlier.end <= items.size and every position in earlier.start..earlier.end {
          ledger.outcomes[position] is :succeeded(_) | :unsettled(:maybe_applied)
        }
      }
    }

    // If the order is kept, it's before all that's open.
    invariant if options.keep_order and ledger.remaining is some(span) {
      every submit<Item, Output, Cause>(_, earlier) returned answer {
        if may_mean_applied(answer) { earlier.end <= span.start }
      }
    }

    invariant planner.max_size() == options.first_batch_size(items.size)

    // The planner only counts items that succeeded, so its count can't overflow.
    invariant planner.accepted_since_failure() <= count_succeeded(ledger.outcomes)

    // What's left of an ample budget is enough for the open items.
    invariant calls <= options.ample_budget(items.size)
    invariant if stop is none {
      calls + most_calls_left(ledger, planner) <= options.ample_budget(items.size)
    }

    invariant if stop is some(:out_of_calls) { calls < options.ample_budget(items.size) }

    prove streak_length<Item, Output, Cause>(items.size, carried)
      == range_list(0, items.size).count(position => ledger.streak.has(position))

    proposal = match options.next_move(ledger.failures_in_a_row()) {
      :carry_on => planner.propose(remaining)
      :probe(number) => probing.propose(remaining, number)
      :give_up => break
    }

    if calls == options.max_calls {
      stop = :out_of_calls
    } else {
      batch = ledger.open_batch(proposal)

      // Only a probe is taken from further on.
      prove batch.start == remaining.start or (batch.size() == 1 and not options.keep_order)

      // If two spans overlap, one of them has the other's start.
      prove every submit<Item, Output, Cause>(_, earlier) returned answer {
        if may_mean_applied(answer) {
          not batch.has(earlier.start) and not earlier.has(batch.start)
        }
      }

      prove batch.end <= items.size
      calls += 1
      stop = record(edit ledger, edit planner, batch, submit(items, batch, apply))
    }
  }

  prove streak_length<Item, Output, Cause>(items.size, carried)
    == range_list(0, items.size).count(position => ledger.streak.has(position))

  // A long streak isn't blamed even if something else stopped the run before its probes were done.
  looks_general = options.next_move(ledger.failures_in_a_row()) is not :carry_on
  if stop is none and looks_general and ledger.last_cause() is some(cause) {
    stop = :general_failure(cause)
  }

  job.close(calls, stop else :finished, looks_general, has_kept_order: options.keep_order)
}

// The most calls that it can take to settle every open item.
spec fn most_calls_left<Output: Owned, Cause: Owned>(
  ledger: Ledger<Output, Cause>,
  planner: Planner,
) -> Int {
  opaque

  claim result >= if ledger.remaining is none { 0 } else { 1 }

  span = ledger.remaining else return 0
  planner.calls_to_settle(span.start)
    + (ledger.open_count() - 1) * (halvings(planner.max_size()) + 2)
}

// This is the only call of `apply`. The claims of a run are about the calls of this function, and
// proved.stet ties those to the calls of `apply`.
internal fn submit<Item, Output: Owned, Cause: Owned>(
  items: [Item],
  batch: Span,
  apply: fn([Item]) -> Answer<Output, Cause>,
) -> Answer<Output, Cause> {
  require batch.end <= items.size

  apply(items[batch.start..batch.end])
}

// Acts on the answer to a batch, and returns the reason to stop if there is one.
fn record<Output: Owned, Cause: Owned>(
  edit ledger: Ledger<Output, Cause>,
  edit planner: Planner,
  batch: Span,
  take answer: Answer<Output, Cause>,
) -> Stop<Cause>? {
  proved require ledger.is_all_open(batch) and ledger.in_doubt is none
  proved require planner.accepted_since_failure() <= count_succeeded(ledger.outcomes)
  proved require batch.size() == 1
    or (ledger.remaining is some(span) and batch.start == span.start and planner.allows(batch))

  claim never panics
  claim (result is not none) == ends_run(batch, old answer)
  claim if result is some(stop) { reports(stop, batch, old answer) }

  claim ledger.outcomes.size == old ledger.outcomes.size
  claim every position, outcome in ledger.outcomes {
    if batch.has(position) {
      follows_from(outcome, position, batch, old answer)
    } else {
      identical(outcome, (old ledger.outcomes)[position])
    }
  }

  claim if ledger.remaining is some(span) {
    (old ledger.remaining) is some(before)
      and before.start <= span.start
      and if may_mean_applied(old answer) and batch.start == before.start {
        batch.end <= span.start
      }
  }

  claim if (old ledger).has_distinct_streak() { ledger.has_distinct_streak() }
  claim if is_success(batch, old answer) {
    ledger.streak.is_empty()
  } else if is_lone_rejection(batch, old answer) {
    ledger.streak == old ledger.streak + [batch.start]
  } else {
    ledger.streak == old ledger.streak
  }

  claim planner.max_size() == (old planner).max_size()
  claim count_succeeded(ledger.outcomes) - planner.accepted_since_failure()
    >= count_succeeded(old ledger.outcomes) - (old planner).accepted_since_failure()
  claim if result is none {
    most_calls_left(ledger, planner) < most_calls_left(old ledger, old planner)
  }

  match take answer {
    :accepted(outputs) => {
      if outputs.size != batch.size() {
        // No result can be matched to its item, and yet the items mustn't be submitted again.
        ledger.mark_maybe_applied(batch)
        return :wrong_result_count(ResultCount { expected: batch.size(), returned: outputs.size })
      }

      ledger.accept(batch, outputs)
      prove planner.accepted_since_failure() + batch.size() <= ledger.outcomes.size
      planner.note_accepted(batch, ledger.remaining)
    }
    :rejected(cause) => {
      ledger.reject(batch, cause)
      planner.note_rejected(batch, hint: none)
    }
    :rejected_at(hint, cause) => {
      ledger.reject(batch, cause)
      planner.note_rejected(batch, hint)
    }
    :unavailable(cause) => return :unavailable(cause)
    :unknown(cause) => {
      ledger.mark_maybe_applied(batch)
      return :unknown(cause)
    }
  }

  none
}
