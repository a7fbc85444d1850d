// The terms in which the claims of a run speak of the calls so far. None of this is ever run.

part of batches

// Whether the batch that got this answer was applied, or may have been.
spec fn may_mean_applied<Output: Owned, Cause: Owned>(answer: Answer<Output, Cause>) -> Bool {
  answer is :accepted(_) | :unknown(_)
}

spec fn is_success<Output: Owned, Cause: Owned>(
  batch: Span,
  answer: Answer<Output, Cause>,
) -> Bool {
  answer is :accepted(outputs) and outputs.size == batch.end - batch.start
}

spec fn is_lone_rejection<Output: Owned, Cause: Owned>(
  batch: Span,
  answer: Answer<Output, Cause>,
) -> Bool {
  batch.end == batch.start + 1 and answer is :rejected(_) | :rejected_at(_, _)
}

// Whether this is the outcome that an answer gives the item at a position in its batch.
spec fn follows_from<Output: Owned, Cause: Owned>(
  outcome: Outcome<Output, Cause>,
  position: Int,
  batch: Span,
  answer: Answer<Output, Cause>,
) -> Bool {
  match outcome {
    :succeeded(output) => is_success(batch, answer)
      and batch.has(position)
      and answer is :accepted(outputs)
      and identical(outputs[position - batch.start], output)
    :failed(cause) => is_lone_rejection(batch, answer)
      and answer is :rejected(given) | :rejected_at(_, given)
      and identical(given, cause)
    :unsettled(:maybe_applied) => may_mean_applied(answer) and not is_success(batch, answer)
    :unsettled(:not_applied) =>
      not may_mean_applied(answer) and not is_lone_rejection(batch, answer)
  }
}

spec fn ends_run<Output: Owned, Cause: Owned>(batch: Span, answer: Answer<Output, Cause>) -> Bool {
  match answer {
    :accepted(outputs) => outputs.size != batch.end - batch.start
    :rejected(_) | :rejected_at(_, _) => false
    :unavailable(_) | :unknown(_) => true
  }
}

// Whether `stop` passes on an answer that ended the run.
spec fn reports<Output: Owned, Cause: Owned>(
  stop: Stop<Cause>,
  batch: Span,
  answer: Answer<Output, Cause>,
) -> Bool {
  match stop {
    :unavailable(cause) => answer is :unavailable(given) and identical(given, cause)
    :unknown(cause) => answer is :unknown(given) and identical(given, cause)
    :wrong_result_count(count) => answer is :accepted(outputs)
      and count.returned == outputs.size
      and count.expected == batch.end - batch.start
    :finished | :out_of_calls | :general_failure(_) => false
  }
}

// Whether `stop` reports any answer so far that ends the run, and makes none up.
spec fn agrees_with_answers<Item, Output: Owned, Cause: Owned>(stop: Stop<Cause>) -> Bool {
  is_each_reported = every submit<Item, Output, Cause>(_, batch) returned answer {
    if ends_run(batch, answer) { reports(stop, batch, answer) }
  }

  was_ended = any submit<Item, Output, Cause>(_, batch) returned answer { ends_run(batch, answer) }
  is_each_reported and (was_ended or stop is :finished | :out_of_calls | :general_failure(_))
}

// Whether the calls so far justify an item's outcome.
internal spec fn is_borne_out<Item, Output: Owned, Cause: Owned>(
  position: Int,
  outcome: Outcome<Output, Cause>,
) -> Bool {
  match outcome {
    // A batch with the item was accepted, and this is the result in the item's place.
    :succeeded(output) => any submit<Item, Output, Cause>(_, batch) returned answer {
      batch.has(position)
        and answer is :accepted(outputs)
        and outputs.size == batch.end - batch.start
        and identical(outputs[position - batch.start], output)
    }
    // The item was rejected alone, for this cause.
    :failed(cause) => any submit<Item, Output, Cause>(_, batch) returned answer {
      batch.start == position
        and batch.end == position + 1
        and answer is :rejected(given) | :rejected_at(_, given)
        and identical(given, cause)
    }
    :unsettled(:maybe_applied) => any submit<Item, Output, Cause>(_, batch) returned answer {
      batch.has(position) and may_mean_applied(answer)
    }
    :unsettled(:not_applied) => every submit<Item, Output, Cause>(_, batch) returned answer {
      not (batch.has(position) and may_mean_applied(answer))
    }
  }
}

// Whether each item has succeeded that was in a batch that was accepted with a result for each.
spec fn has_every_acceptance<Item, Output: Owned, Cause: Owned>(
  outcomes: [Outcome<Output, Cause>],
) -> Bool {
  every submit<Item, Output, Cause>(_, batch) returned answer {
    if is_success(batch, answer) {
      batch.end <= outcomes.size
        and every position in batch.start..batch.end { outcomes[position] is :succeeded(_) }
    }
  }
}

internal spec fn was_rejected_alone<Item, Output: Owned, Cause: Owned>(position: Int) -> Bool {
  any submit<Item, Output, Cause>(_, batch) returned answer {
    batch.start == position and is_lone_rejection(batch, answer)
  }
}

// Whether an item was rejected alone, or was in a batch that succeeded.
spec fn was_settled<Item, Output: Owned, Cause: Owned>(position: Int) -> Bool {
  was_rejected_alone<Item, Output, Cause>(position)
    or any submit<Item, Output, Cause>(_, batch) returned answer {
      batch.has(position) and is_success(batch, answer)
    }
}

// Whether the call that has no other after it was rejected for this cause.
spec fn was_last_rejected_for<Item, Output: Owned, Cause: Owned>(cause: Cause) -> Bool {
  after submit<Item, Output, Cause>(_, _) returned answer {
    submit<Item, Output, Cause> called
      or (answer is :rejected(given) | :rejected_at(_, given) and identical(given, cause))
  }
}

// Whether an item was rejected alone, and that came after every batch that succeeded. `carried` is
// the streak that the run began with.
internal spec fn is_in_streak<Item, Output: Owned, Cause: Owned>(
  position: Int,
  carried: [Int],
) -> Bool {
  is_new = was_rejected_alone<Item, Output, Cause>(position)
    and after submit<Item, Output, Cause>(_, batch) returned answer {
      if is_success(batch, answer) { was_rejected_alone<Item, Output, Cause>(position) }
    }

  is_carried = carried.has(position)
    and every submit<Item, Output, Cause>(_, batch) returned answer {
      not is_success(batch, answer)
    }

  is_new or is_carried
}

internal spec fn streak_length<Item, Output: Owned, Cause: Owned>(
  item_count: Int,
  carried: [Int],
) -> Int {
  range_list(0, item_count).count(position => is_in_streak<Item, Output, Cause>(position, carried))
}

// Whether the streak looks general, with `extra` failures to spare.
spec fn has_long_streak<Item, Output: Owned, Cause: Owned>(
  item_count: Int,
  options: Options,
  extra: Int,
  carried: [Int],
) -> Bool {
  options.give_up_after is some(limit)
    and streak_length<Item, Output, Cause>(item_count, carried) >= limit + extra
}
