// Applies an all-or-nothing batch function to a list. It splits the batches that are rejected to
// find the bad items, and accounts for every item within a budget of calls.

pub module

part history, job, refusals, report, resuming, rules, running, saving

import json { Json }
import ./keys { Digest, digest_of }
import ./ledger { Bookmark, Ledger, Span, count_succeeded, is_open }
import ./planner { Planner, halvings }
import ./probing
import ./sizing

pub type BatchSize = sizing.BatchSize

pub data Options {
  // The most times that the batch function may be called.
  max_calls: Size,
  // Whether items have to be applied in input order, as when a later row overwrites an earlier one.
  // If not, a few items from further on are tried before giving up, so that a stretch of bad items
  // isn't taken for an outage. There's no default, since either would surprise some callers.
  keep_order: Bool,
  // The most items in one batch. Without a limit, the first batch is the whole list.
  max_batch_size: BatchSize? = none,
  // Failures look general once this many items in a row have failed alone, with nothing accepted in
  // between. The run then stops, and leaves those items unsettled. With none, it never gives up.
  give_up_after: StreakLength? = 20,
}

pub type StreakLength = Size where it >= 1

// Later sizes are worked out from this one, so it mustn't be larger than the list.
fn Options.first_batch_size(self, item_count: Size) -> BatchSize {
  whole_list = max(item_count, 1)
  min(whole_list, @max_batch_size else whole_list)
}

type Move = carry_on | probe(probing.ProbeNumber) | give_up

fn Options.next_move(self, failures_in_a_row: Size) -> Move {
  limit = @give_up_after else return :carry_on
  if failures_in_a_row < limit { return :carry_on }
  if @keep_order { return :give_up }

  // Each probe that fails makes the streak one longer.
  :probe(probing.ProbeNumber.of(failures_in_a_row - limit) else return :give_up)
}

// What the batch function did with a batch.
pub type Answer<Output: Owned, Cause: Owned> =
  // It applied every item, and has a result for each, in the batch's order.
  | accepted(List<Output>)
  // It applied nothing, because of something in the batch.
  | rejected(Cause)
  // The same, with a hint: the index in this batch of the item that seems to be at fault. A right
  // hint saves calls, and a wrong one can't get an item blamed.
  | rejected_at(Int, Cause)
  // It applied nothing, and the items aren't at fault, as when a connection is refused. This stops
  // the run.
  | unavailable(Cause)
  // It may have applied the batch, as when a request times out. This stops the run.
  | unknown(Cause)

// Submits the items to `apply`, one batch at a time, and reports how each of them ended.
//
// `apply` can't fail, since the caller would then lose the record of what had been applied. It
// catches its own failures, and answers with what they mean for the batch.
//
// `key_of` gives each item a key, such as its row's id. The job can then only be resumed with the
// same keys in the same order.
pub fn run<Item, Output: Owned, Cause: Owned + Copy>(
  items: [Item],
  options: Options,
  apply: fn([Item]) -> Answer<Output, Cause>,
  key_of: (fn(Item) -> Text)? = none,
) -> Report<Output, Cause> {
  // It keeps the rules of every run, and begins with no streak.
  claim terminates
  claim submit.calls.size <= options.max_calls
  claim before submit<Item, Output, Cause>(given, _) { identical(given, items) }
  claim before submit(_, batch) {
    may_submit<Item, Output, Cause>(batch, items.size, options, carried: [])
  }

  claim is_true_report<Item, Output, Cause>(result, items.size, options, carried: [])

  // No item is passed over, since a later run would then apply it out of order.
  claim before submit(_, batch) {
    if options.keep_order {
      every position in 0..batch.start { was_settled<Item, Output, Cause>(position) }
    }
  }

  // Its own calls bear out each outcome, and what the report remembers for the next run.
  claim every position, outcome in result.outcomes {
    is_borne_out<Item, Output, Cause>(position, outcome)
      and is_borne_out<Item, Output, Cause>(position, result.recorded(position))
  }

  claim result.total_calls == result.calls and result.key_digest == digest_of(items, key_of)

  batch_size = options.first_batch_size(items.size)
  job = Job<Output, Cause>.new(items.size, batch_size, digest_of(items, key_of))
  carry_on(items, job, options, apply)
}
