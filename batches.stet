// Applies an all-or-nothing batch function to a list. It splits the batches that are rejected to
// find the bad items, and accounts for every item within a budget of calls.

pub module

part history, report, resuming, running, saving

import json { Json }
import ./keys { Digest, digest_of }
import ./ledger { Bookmark, Ledger, Span, count_succeeded, is_open }
import ./planner { Planner, halvings }
import ./probing
import ./sizing

pub type BatchSize = sizing.BatchSize

pub data Options {
  // The most times that the batch function may be called.
  max_calls: Size,
  // Whether items have to be applied in input order, as when a later row overwrites an earlier one.
  // If not, a few items from further on are tried before giving up, so that a stretch of bad items
  // isn't taken for an outage. There's no default, since either would surprise some callers.
  keep_order: Bool,
  // The most items in one batch. Without a limit, the first batch is the whole list.
  max_batch_size: BatchSize? = none,
  // Failures look general once this many items in a row have failed alone, with nothing accepted in
  // between. The run then stops, and leaves those items unsettled. With none, it never gives up.
  give_up_after: StreakLength? = 20,
}

pub type StreakLength = Size where it >= 1

// Later sizes are worked out from this one, so it mustn't be larger than the list.
fn Options.first_batch_size(self, item_count: Size) -> BatchSize {
  whole_list = max(item_count, 1)
  min(whole_list, @max_batch_size else whole_list)
}

type Move = carry_on | probe(probing.ProbeNumber) | give_up

fn Options.next_move(self, failures_in_a_row: Size) -> Move {
  limit = @give_up_after else return :carry_on
  if failures_in_a_row < limit { return :carry_on }
  if @keep_order { return :give_up }

  // Each probe that fails makes the streak one longer.
  :probe(probing.ProbeNumber.of(failures_in_a_row - limit) else return :give_up)
}

// What the batch function did with a batch.
pub type Answer<Output: Owned, Cause: Owned> =
  // It applied every item, and has a result for each, in the batch's order.
  | accepted(List<Output>)
  // It applied nothing, because of something in the batch.
  | rejected(Cause)
  // The same, with a hint: the index in this batch of the item that seems to be at fault. A right
  // hint saves calls, and a wrong one can't get an item blamed.
  | rejected_at(Int, Cause)
  // It applied nothing, and the items aren't at fault, as when a connection is refused. This stops
  // the run.
  | unavailable(Cause)
  // It may have applied the batch, as when a request times out. This stops the run.
  | unknown(Cause)

// Submits the items to `apply`, one batch at a time, and reports how each of them ended.
//
// `apply` can't fail, since the caller would then lose the record of what had been applied. It
// catches its own failures, and answers with what they mean for the batch.
//
// `key_of` gives each item a key, such as its row's id. The job can then only be resumed with the
// same keys in the same order.
pub fn run<Item, Output: Owned, Cause: Owned + Copy>(
  items: [Item],
  options: Options,
  apply: fn([Item]) -> Answer<Output, Cause>,
  key_of: (fn(Item) -> Text)? = none,
) -> Report<Output, Cause> {
  // The budget is never exceeded, and a run only says that it's out of calls when it is.
  claim submit.calls.size <= options.max_calls
  claim result.calls == submit.calls.size
  claim if result.stop is :out_of_calls { result.calls == options.max_calls }

  // A batch's positions are positions in the caller's list.
  claim before submit<Item, Output, Cause>(given, _) { identical(given, items) }

  // An item that was applied, or may have been, is never submitted again.
  claim before submit(_, batch) {
    every submit<Item, Output, Cause>(_, earlier) returned answer {
      if may_have_applied(answer) { earlier.end <= batch.start or batch.end <= earlier.start }
    }
  }

  // Nor is one that was rejected alone.
  claim before submit(_, batch) {
    every position in batch.start..batch.end {
      not was_rejected_alone<Item, Output, Cause>(position)
    }
  }

  // Each item has one outcome, which the calls bear out, and no accepted item is left out.
  claim result.outcomes.size == items.size
  claim every position, outcome in result.outcomes {
    is_borne_out<Item, Output, Cause>(position, outcome)
  }

  claim has_every_acceptance<Item, Output, Cause>(result.outcomes)
  claim (result.stop is :finished)
    == every outcome in result.outcomes { outcome is not :unsettled(_) }

  // The calls also bear out what the report remembers for the next run.
  claim every position in 0..items.size {
    is_borne_out<Item, Output, Cause>(position, result.recorded(position))
  }

  claim result.total_calls == result.calls and result.has_kept_order == options.keep_order
  claim result.key_digest == digest_of(items, key_of)

  // Nothing is submitted after an answer that ends the run, and `stop` reports just those answers.
  claim before submit(_, _) {
    every submit<Item, Output, Cause>(_, earlier) returned answer { not ends_run(earlier, answer) }
  }

  claim agrees_with_answers<Item, Output, Cause>(result.stop)

  // A caller who only reads `stop` never misses that an item may have been applied.
  claim (result.stop is :unknown(_) | :wrong_result_count(_))
    == any outcome in result.outcomes { outcome is :unsettled(:maybe_applied) }

  // The items that were rejected alone are blamed, except those of a streak that looks general.
  claim every position, outcome in result.outcomes {
    (outcome is :failed(_))
      == (was_rejected_alone<Item, Output, Cause>(position)
        and not (is_in_streak<Item, Output, Cause>(position, carried: [])
          and has_long_streak<Item, Output, Cause>(items.size, options, extra: 0, carried: [])))
  }

  // The run gives up as soon as its probes have failed too, or there's nothing left to probe.
  claim before submit(_, _) {
    not has_long_streak<Item, Output, Cause>(
      items.size,
      options,
      extra: options.probes(),
      carried: [],
    )
  }

  claim if has_long_streak<Item, Output, Cause>(
    items.size,
    options,
    extra: options.probes(),
    carried: [],
  ) {
    result.stop is :general_failure(_)
  }

  claim if result.stop is :general_failure(cause) {
    was_last_rejected_for<Item, Output, Cause>(cause)
      and has_long_streak<Item, Output, Cause>(items.size, options, extra: 0, carried: [])
      and (has_long_streak<Item, Output, Cause>(
        items.size,
        options,
        extra: options.probes(),
        carried: [],
      )
        or every position, outcome in result.outcomes {
          outcome is :succeeded(_) or was_rejected_alone<Item, Output, Cause>(position)
        })
  }

  // No batch is too large. If the order is kept, none comes before one that was applied.
  claim before submit(_, batch) {
    if options.max_batch_size is some(limit) { batch.end - batch.start <= limit }
  }

  claim before submit(_, batch) {
    every submit<Item, Output, Cause>(_, earlier) returned answer {
      if options.keep_order and may_have_applied(answer) { earlier.end <= batch.start }
    }
  }

  // Nor is any item passed over, since a later run would then apply it out of order.
  claim before submit(_, batch) {
    if options.keep_order {
      every position in 0..batch.start { was_settled<Item, Output, Cause>(position) }
    }
  }

  // Each call makes progress, so a large enough budget never runs out.
  claim result.calls <= options.ample_budget(items.size)
  claim if result.stop is :out_of_calls { options.max_calls < options.ample_budget(items.size) }
  claim terminates

  ledger = Ledger<Output, Cause>.new(items.size)
  planner = Planner.new(options.first_batch_size(items.size))
  carry_on(items, digest_of(items, key_of), ledger, planner, options, apply)
}
