// A job as it stands during a run. Closing it gives the report, which the next run opens again.

part of batches

type Job<Output: Owned, Cause: Owned> {
  ledger: Ledger<Output, Cause>,
  planner: Planner,
  // How many calls the runs before this one made.
  earlier_calls: Int,
  key_digest: Digest?,
}

fn Job.new(item_count: Size, batch_size: BatchSize, key_digest: Digest?) -> Job<Output, Cause> {
  Job {
    ledger: Ledger.new(item_count),
    planner: Planner.new(batch_size),
    earlier_calls: 0,
    key_digest,
  }
}

// Whether a run with these options can start from here.
spec fn Job.is_ready(self, options: Options) -> Bool {
  @ledger.has_distinct_streak()
    and @ledger.in_doubt is none
    and @planner.max_size() == options.first_batch_size(@ledger.outcomes.size)
    and @planner.accepted_since_failure() <= count_succeeded(@ledger.outcomes)
}

// Ends a run that made `calls` calls.
inline fn Job.close(
  take self,
  calls: Size,
  take stop: Stop<Cause>,
  looks_general: Bool,
  has_kept_order: Bool,
) -> Report<Output, Cause> {
  proved require @ledger.has_distinct_streak()
  proved require @planner.accepted_since_failure() <= count_succeeded(@ledger.outcomes)

  (outcomes, bookmark) = (take @ledger).close(looks_general)
  Report {
    outcomes,
    calls,
    total_calls: @earlier_calls + calls,
    stop,
    bookmark,
    planner: @planner,
    has_kept_order,
    key_digest: @key_digest,
  }
}
