// What a run tells its caller.

// How one item ended.
pub type Outcome<Output: Owned, Cause: Owned> =
  | succeeded(Output)
  | failed(Cause)
  | unsettled(Effect)

// What the batch function did with an unsettled item. Only `not_applied` is safe to submit again.
pub type Effect = not_applied | maybe_applied

// Why a run ended. Some items are unsettled unless it's `finished`.
pub type Stop =
  | finished
  | out_of_calls
  // The batch function accepted a batch, but didn't return one result for each item.
  | wrong_result_count(ResultCount)

pub data ResultCount { expected: Size, returned: Size }

pub data Report<Output: Owned, Cause: Owned> {
  // One for each item, in input order.
  outcomes: List<Outcome<Output, Cause>>,
  // How many times the batch function was called.
  calls: Size,
  stop: Stop,
}
