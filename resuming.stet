// Carries a job on from the report of its last run.

part of batches

// What the caller found on looking up a batch that may have been applied.
pub type Finding<Output: Owned> =
  // Every item was applied, and there's a result for each, in the batch's order.
  | applied(List<Output>)
  | not_applied

// Why a job can't be resumed as it was asked to be.
pub type Refusal =
  // The list isn't as long as the one that the report is on.
  | wrong_item_count(Mismatch)
  // `keep_order` is set, but an earlier run of the job went without it.
  | order_not_kept
  // A batch is in doubt, and no finding was given.
  | finding_needed
  // A finding was given, and no batch is in doubt.
  | nothing_in_doubt
  // The finding doesn't have one result for each item in doubt.
  | wrong_result_count(Mismatch)

pub data Mismatch { expected: Size, given: Size }

Refusal is Shown {
  fn text(self) -> Text {
    match self {
      :wrong_item_count(count) => "the report is on {count.expected.with_noun("item", "items")}, but the list has {count.given}"
      :order_not_kept => "the order can't be kept, since an earlier run went without it"
      :finding_needed => "a batch is in doubt, and needs a finding"
      :nothing_in_doubt => "a finding was given, but no batch is in doubt"
      :wrong_result_count(count) => "a batch of {count.expected} was found applied with {count.given.with_noun("result", "results")}"
    }
  }
}

// Carries on from where `report` stopped, with all that its job has learned, and puts the new
// report in its place. `items` has to be the same whole list. A refusal leaves the report as it
// was.
pub fn resume<Item, Output: Owned, Cause: Owned + Copy>(
  items: [Item],
  edit report: Report<Output, Cause>,
  options: Options,
  apply: fn([Item]) -> Answer<Output, Cause>,
  take finding: Finding<Output>? = none,
) fails Refusal {
  if report.refusal(items.size, options, finding) is some(refusal) { fail refusal }

  // The outcomes are moved and not copied, so a short run of a long job does little work.
  last = replace(edit report, Report.empty())
  var ledger = Ledger.reopen(take last.outcomes, take last.bookmark), planner = last.planner
  match last.stop {
    :finished => ledger.confirm_streak()
    :general_failure(_) => ledger.retry_streak()
    :out_of_calls | :unavailable(_) | :unknown(_) | :wrong_result_count(_) => {}
  }

  if ledger.in_doubt is some(batch) {
    ledger.mark_not_applied(batch)
    if take finding is some(:applied(outputs)) { accept(edit ledger, edit planner, batch, outputs) }
  }

  planner.set_max_size(options.first_batch_size(items.size))
  report = carry_on(items, ledger, planner, earlier_calls: last.total_calls, options, apply)
}

fn Report.refusal(self, item_count: Size, options: Options, finding: Finding<Output>?) -> Refusal? {
  if item_count != @outcomes.size {
    return :wrong_item_count(Mismatch { expected: @outcomes.size, given: item_count })
  }

  if options.keep_order and not @has_kept_order { return :order_not_kept }

  batch = @bookmark.in_doubt else return if finding is none { none } else { :nothing_in_doubt }
  match finding else return :finding_needed {
    :applied(outputs) if outputs.size != batch.size() =>
      :wrong_result_count(Mismatch { expected: batch.size(), given: outputs.size })
    :applied(_) | :not_applied => none
  }
}

// The report on an empty list.
fn Report.empty() -> Report<Output, Cause> {
  (outcomes, bookmark) = Ledger<Output, Cause>.new(0).close(excuse_streak: false)
  Report {
    outcomes,
    calls: 0,
    total_calls: 0,
    stop: :finished,
    bookmark,
    planner: Planner.new(1),
    has_kept_order: true,
  }
}
