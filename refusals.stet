// The reasons that a job can't be resumed, in the order in which they're given.

part of batches

// Why a job can't be resumed as it was asked to be.
pub type Refusal =
  // The list isn't as long as the one that the report is on.
  | wrong_item_count(Mismatch)
  // The keys aren't those that the job started with, or are in another order.
  | wrong_keys
  // The job started with keys, and none were given.
  | keys_needed
  // Keys were given, and the job started without them.
  | unexpected_keys
  // `keep_order` is set, but an earlier run of the job went without it.
  | order_not_kept
  // A batch is in doubt, and no finding was given.
  | finding_needed
  // A finding was given, and no batch is in doubt.
  | nothing_in_doubt
  // The finding doesn't have one result for each item in doubt.
  | wrong_result_count(Mismatch)
  // This position was named to be tried again, and is outside the list.
  | no_such_position(Int)
  // Items were named with `keep_order` set, and could be applied after later ones.
  | retry_breaks_order
  // The item at this position was named, and it has succeeded or the finding says it was applied.
  | already_applied(Int)

pub data Mismatch { expected: Size, given: Size }

Refusal is Shown {
  fn text(self) -> Text {
    match self {
      :wrong_item_count(count) => "the report is on {count.expected.with_noun("item", "items")}, but the list has {count.given}"
      :wrong_keys => "the list's keys aren't the job's, or are in another order"
      :keys_needed => "the job has keys, but none were given"
      :unexpected_keys => "keys were given, but the job has none"
      :order_not_kept => "the order can't be kept, since an earlier run went without it"
      :finding_needed => "a batch is in doubt, and needs a finding"
      :nothing_in_doubt => "a finding was given, but no batch is in doubt"
      :wrong_result_count(count) => "a batch of {count.expected} was found applied with {count.given.with_noun("result", "results")}"
      :no_such_position(position) => "position {position} is outside the list"
      :retry_breaks_order => "items can't be tried again in a run that keeps the order"
      :already_applied(position) => "item {position} was applied, and can't be tried again"
    }
  }
}

// Returns the first reason to refuse, or none if the job can be resumed as it was asked to be.
fn Report.refusal(
  self,
  item_count: Size,
  key_digest: Digest?,
  options: Options,
  finding: Finding<Output>?,
  retry: [Int],
) -> Refusal? {
  if item_count != @outcomes.size {
    return :wrong_item_count(Mismatch { expected: @outcomes.size, given: item_count })
  }

  if key_digest != @key_digest {
    if key_digest is none { return :keys_needed }
    return if @key_digest is none { :unexpected_keys } else { :wrong_keys }
  }

  if options.keep_order and not @has_kept_order { return :order_not_kept }

  if @bookmark.in_doubt is some(batch) {
    if finding is none { return :finding_needed }
    if finding is some(:applied(outputs)) and outputs.size != batch.size() {
      return :wrong_result_count(Mismatch { expected: batch.size(), given: outputs.size })
    }
  } else if finding is not none {
    return :nothing_in_doubt
  }

  if retry.first_where(position => not (0 <= position < @outcomes.size)) is some(position) {
    return :no_such_position(position)
  }

  if options.keep_order and not retry.is_empty() { return :retry_breaks_order }

  // Submitting such an item would apply it twice.
  if retry.first_where(position => was_applied(@outcomes[position], finding)) is some(position) {
    return :already_applied(position)
  }

  none
}

fn was_applied<Output: Owned, Cause: Owned>(
  outcome: Outcome<Output, Cause>,
  finding: Finding<Output>?,
) -> Bool {
  match outcome {
    :succeeded(_) => true
    :unsettled(:maybe_applied) => finding is not some(:not_applied)
    :failed(_) | :unsettled(:not_applied) => false
  }
}
