// The terms in which the claims of `run` speak of the calls so far. None of this is ever run.

part of batches

spec fn may_have_applied<Output: Owned, Cause: Owned>(answer: Answer<Output, Cause>) -> Bool {
  answer is :accepted(_) | :unknown(_)
}

spec fn ends_run<Output: Owned, Cause: Owned>(batch: Span, answer: Answer<Output, Cause>) -> Bool {
  match answer {
    :accepted(outputs) => outputs.size != batch.end - batch.start
    :rejected(_) | :rejected_at(_, _) => false
    :unavailable(_) | :unknown(_) => true
  }
}

// Whether `stop` passes on an answer that ended the run.
spec fn reports<Output: Owned, Cause: Owned>(
  stop: Stop<Cause>,
  batch: Span,
  answer: Answer<Output, Cause>,
) -> Bool {
  match stop {
    :unavailable(cause) => answer is :unavailable(given) and identical(given, cause)
    :unknown(cause) => answer is :unknown(given) and identical(given, cause)
    :wrong_result_count(count) => answer is :accepted(outputs)
      and count.returned == outputs.size
      and count.expected == batch.end - batch.start
    :finished | :out_of_calls | :general_failure(_) => false
  }
}

// Whether `stop` reports any answer so far that ends the run, and makes none up.
spec fn agrees_with_answers<Item, Output: Owned, Cause: Owned>(stop: Stop<Cause>) -> Bool {
  is_each_reported = every submit<Item, Output, Cause>(_, batch) returned answer {
    if ends_run(batch, answer) { reports(stop, batch, answer) }
  }

  was_ended = any submit<Item, Output, Cause>(_, batch) returned answer { ends_run(batch, answer) }
  is_each_reported and (was_ended or stop is :finished | :out_of_calls | :general_failure(_))
}

// Whether the calls so far justify an item's outcome.
spec fn is_borne_out<Item, Output: Owned, Cause: Owned>(
  position: Int,
  outcome: Outcome<Output, Cause>,
) -> Bool {
  match outcome {
    // A batch with the item was accepted, and this is the result in the item's place.
    :succeeded(output) => any submit<Item, Output, Cause>(_, batch) returned answer {
      batch.has(position)
        and answer is :accepted(outputs)
        and outputs.size == batch.end - batch.start
        and identical(outputs[position - batch.start], output)
    }
    // The item was rejected alone, for this cause.
    :failed(cause) => any submit<Item, Output, Cause>(_, batch) returned answer {
      batch.start == position
        and batch.end == position + 1
        and answer is :rejected(given) | :rejected_at(_, given)
        and identical(given, cause)
    }
    :unsettled(:maybe_applied) => any submit<Item, Output, Cause>(_, batch) returned answer {
      batch.has(position) and may_have_applied(answer)
    }
    :unsettled(:not_applied) => every submit<Item, Output, Cause>(_, batch) returned answer {
      not (batch.has(position) and may_have_applied(answer))
    }
  }
}

// Whether each item has succeeded that was in a batch that was accepted with a result for each.
spec fn has_every_acceptance<Item, Output: Owned, Cause: Owned>(
  outcomes: [Outcome<Output, Cause>],
) -> Bool {
  every submit<Item, Output, Cause>(_, batch) returned answer {
    if answer is :accepted(outputs) and outputs.size == batch.end - batch.start {
      batch.end <= outcomes.size
        and every position in batch.start..batch.end { outcomes[position] is :succeeded(_) }
    }
  }
}
