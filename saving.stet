// Writes a report as JSON, and reads one back unless it contradicts itself.

part of batches

// All that's needed to resume a job, except for its items.
data SavedReport<Output: Owned, Cause: Owned> {
  stop: Stop<Cause>,
  calls: Size,
  total_calls: Int,
  has_kept_order: Bool,
  key_digest: Digest?,
  planner: Planner,
  in_doubt: Span?,
  streak: List<Size>,
  // The suspects. These fields are the names in the saved text, so this one keeps its old name.
  excused: Map<Size, Cause>,
  outcomes: List<Outcome<Output, Cause>>,
}

pub Report<Output: Owned + Copy + Json, Cause: Owned + Copy + Json> is Json
pub Stop<Cause: Owned + Json> is Json

pub Report<Output: Owned + Copy + Json, Cause: Owned + Copy + Json> is StandIn {
  fn stand_in(self) -> SavedReport<Output, Cause> {
    SavedReport {
      stop: @stop,
      calls: @calls,
      total_calls: @total_calls,
      has_kept_order: @has_kept_order,
      key_digest: @key_digest,
      planner: @planner,
      in_doubt: @bookmark.in_doubt,
      streak: @bookmark.streak,
      excused: @bookmark.suspects,
      outcomes: @outcomes,
    }
  }

  rejection = "must be a report that doesn't contradict itself"

  fn from_stand_in(take saved: SavedReport<Output, Cause>) -> Report<Output, Cause>? {
    claim if result is some(read) { 0 <= read.total_calls <= 1 << 56 }

    // No job has made more calls than a Size holds, and adding to such a total could overflow.
    if Size.of(saved.total_calls) is none { return none }

    bookmark =
      try Bookmark.of(saved.outcomes, take saved.streak, take saved.excused, saved.in_doubt)
    if not could_have_planned(saved.planner, saved.outcomes) { return none }

    report = Report {
      outcomes: take saved.outcomes,
      calls: saved.calls,
      total_calls: saved.total_calls,
      stop: take saved.stop,
      bookmark,
      planner: saved.planner,
      has_kept_order: saved.has_kept_order,
      key_digest: saved.key_digest,
    }

    is_consistent =
      report.has_true_stop() and report.has_enough_calls() and report.has_possible_order()
    if is_consistent { report } else { none }
  }
}

fn could_have_planned<Output: Owned, Cause: Owned>(
  planner: Planner,
  outcomes: [Outcome<Output, Cause>],
) -> Bool {
  sizer = planner.sizer
  if max(sizer.max_size, sizer.typical_gap) > max(outcomes.size, 1) { return false }
  if sizer.accepted_since_failure > outcomes.count(outcome => outcome is :succeeded(_)) {
    return false
  }

  // A search is of several items. It ends when one fails, and drops a hint whose item succeeds.
  search = planner.search else return true
  if not (search.start + 1 < search.end <= outcomes.size) { return false }
  if outcomes[search.start..search.end].any(outcome => outcome is :failed(_)) { return false }
  hinted = search.hinted else return true
  hinted >= search.start and outcomes[hinted] is :unsettled(_)
}

fn Report.has_true_stop<Output: Owned, Cause: Owned + Json>(self) -> Bool {
  if @bookmark.in_doubt is some(batch) {
    return batch.size() <= @planner.sizer.max_size and match @stop {
      :unknown(_) => true
      :wrong_result_count(count) =>
        count.expected == batch.size() and count.returned != batch.size()
      :finished | :out_of_calls | :general_failure(_) | :unavailable(_) => false
    }
  }

  unsettled = @outcomes.count(outcome => outcome is :unsettled(_))
  match @stop {
    :finished => unsettled == 0
    :out_of_calls | :unavailable(_) => unsettled > @bookmark.suspects.size
    // Causes may have no `==`, so their texts are compared.
    :general_failure(cause) => @bookmark.streak.last() is some(position)
      and @bookmark.suspects.get(position) is some(last_cause)
      and json.encode(cause) == json.encode(last_cause)
    :unknown(_) | :wrong_result_count(_) => false
  }
}

fn Report.has_enough_calls(self) -> Bool {
  Int(@was_ended_by_answer()) <= @calls <= @total_calls and @fewest_calls() <= @total_calls
}

fn Report.was_ended_by_answer(self) -> Bool {
  @stop is :unavailable(_) | :unknown(_) | :wrong_result_count(_)
}

// No job reaches this report in fewer calls. It adds up the four kinds of call that leave a trace,
// and no call is of two kinds.
fn Report.fewest_calls(self) -> Int {
  // One batch could have had every item that succeeded.
  has_success = @outcomes.any(outcome => outcome is :succeeded(_))
  successes = Int(has_success)

  // A search begins with a batch of several items that's rejected.
  rejections_of_several = Int(@planner.search is not none)

  // An answer that ended the latest run was no rejection, and hasn't led to a success yet.
  endings = Int(@was_ended_by_answer())

  successes + rejections_of_several + endings + @fewest_lone_rejections(has_success)
}

fn Report.fewest_lone_rejections(self, has_success: Bool) -> Int {
  // Each item with a cause was rejected alone, and joined the streak then.
  with_cause = @outcomes.count(outcome => outcome is :failed(_)) + @bookmark.suspects.size
  in_streak = @bookmark.streak.size
  if has_success or with_cause <= in_streak { return with_cause }

  // Some item has left the streak and kept its cause, which takes a success or a finished job. So
  // this job once finished with no success, when every item had been rejected alone. Its streak
  // then started from nothing, so each item in it now was rejected again after that.
  @outcomes.size + in_streak
}

// Whether the items could have been settled in an order that leaves this streak.
fn Report.has_possible_order(self) -> Bool {
  streak = @bookmark.streak
  if not @has_kept_order or (@stop is :finished and streak.is_empty()) { return true }

  // The streak comes right after the last success, then any batch in doubt, and then the rest.
  last_success = @outcomes.find_last_where(outcome => outcome is :succeeded(_))
  streak_start = (last_success else -1) + 1
  streak_end = streak_start + streak.size
  if @bookmark.in_doubt is some(batch) and batch.start != streak_end { return false }

  (@bookmark.suspects.is_empty() or @stop is :general_failure(_))
    and (every index, position in streak { position == streak_start + index })
    and every position, outcome in @outcomes {
      if outcome is :unsettled(_) { position >= streak_start } else { position < streak_end }
    }
}
