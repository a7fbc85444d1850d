// Items that are named to be tried again.

import batches { Answer, Options, Unsettled }
import ./importer {
  Import, accept, any_order, hint_at_culprit, import_rejecting, import_with, positions, read_back,
  refusal_of, reject_if_any, singly_in_any_order, singly_in_order,
}

fn reject_as_still_bad(_batch: [Int]) -> Answer<Int, Text> { :rejected("still bad") }

// Ten items, of which 2 and 7 have failed.
fn finished_job() -> Import {
  job = import_rejecting(10, singly_in_order, item => item == 2 or item == 7)
  expect job.report.stop is :finished and job.report.calls == 10
  job
}

// Ten items, of which 1 has failed and 3 is in doubt.
fn job_in_doubt() -> Import {
  import_with(10, singly_in_any_order, batch => if batch == [3] {
    :unknown("late")
  } else {
    reject_if_any(batch, item => item == 1)
  })
}

test "corrected items are submitted once each, in input order" {
  var job = finished_job()
  job.resume(singly_in_any_order, accept, retry: [7, 2, 7])
  expect job.submitted == [[2], [7]] and job.isolated(_ => false)
  expect job.report.calls == 2 and job.report.total_calls == 12
}

test "an item that's still bad gets its new cause, and the others keep theirs" {
  var job = finished_job()
  job.resume(singly_in_any_order, reject_as_still_bad, retry: [2])
  expect job.submitted == [[2]]
  expect job.report.failures().into_list() == [("still bad", [2]), ("bad", [7])]
  expect job.report.stop is :finished and job.report.total_calls == 11
}

test "naming is recorded with a budget of zero, and survives saving" {
  var job = finished_job()
  job.resume(Options { ..singly_in_any_order, max_calls: 0 }, accept, retry: [2, 7])
  expect job.report.unsettled() == Unsettled { not_applied: [2, 7], maybe_applied: [] }
  expect job.report.failures().is_empty() and job.report.stop is :out_of_calls
  expect job.report.calls == 0 and job.report.total_calls == 10

  job.report = read_back(job.report)
  job.resume(singly_in_any_order, accept)
  expect job.submitted == [[2], [7]] and job.isolated(_ => false)
}

test "a job whose items all failed is read back after some are named" {
  var job = import_rejecting(3, each(singly_in_order, singly_in_any_order), _ => true)
  job.resume(
    Options { ..singly_in_any_order, max_calls: each(0..=2) },
    reject_as_still_bad,
    retry: [0, 2],
  )
  job.report = read_back(job.report)
  job.resume(singly_in_any_order, reject_as_still_bad)
  expect job.report.failures().into_list() == [("still bad", [0, 2]), ("bad", [1])]
}

test "a position outside the list is refused, and so is naming any with the order kept" {
  var job = finished_job()
  outside = each(10, -1, Int.max_value(), Int.min_value())
  expect job.refusal(singly_in_any_order, retry: [2, outside]) == :no_such_position(outside)
  expect job.refusal(singly_in_order, retry: [2]) == :retry_breaks_order

  job.resume(singly_in_order, accept, retry: [])
  expect job.report.stop is :finished and job.report.calls == 0
}

test "a named item leaves a streak that looked general" {
  options = Options { ..singly_in_any_order, give_up_after: 2 }
  var job = import_rejecting(6, Options { ..options, max_calls: 2 }, item => item < 2)
  expect job.report.unsettled().not_applied == positions(6) and job.report.stop is :out_of_calls

  job.resume(options, accept, retry: [0])
  expect job.submitted == [[0], [2], [3], [4], [5]] and job.isolated(item => item == 1)
  expect job.report.total_calls == 7
}

test "a job that had finished starts its streak from nothing" {
  options = Options { ..singly_in_any_order, give_up_after: 3 }
  var job = import_rejecting(5, options, item => item is 0 | 3 | 4)
  expect job.report.stop is :finished and job.report.calls == 5

  job.resume(options, _ => :rejected("bad"), retry: [0])
  expect job.submitted == [[0]] and job.isolated(item => item is 0 | 3 | 4)
  expect job.report.total_calls == 6
}

test "the failures of named items can look general" {
  options = Options { ..singly_in_any_order, give_up_after: 2 }
  var job = import_rejecting(6, options, item => item % 2 == 0)
  expect job.report.stop is :finished and job.report.calls == 6

  job.resume(options, reject_as_still_bad, retry: [0, 2, 4])
  expect job.submitted == [[0], [2], [4]] and job.report.stop == :general_failure("still bad")
  expect job.report.unsettled().not_applied == [0, 2, 4]
  expect job.report.results() == [(1, 10), (3, 30), (5, 50)]
}

test "a batch in doubt still needs its finding" {
  var job = job_in_doubt()
  expect job.refusal(singly_in_any_order, retry: [1]) == :finding_needed

  job.resume(singly_in_any_order, accept, :applied([30]), retry: [1])
  expect job.submitted == [[1], [4], [5], [6], [7], [8], [9]] and job.isolated(_ => false)
  expect job.report.total_calls == 11
}

test "naming an item that succeeded, or is found applied, is refused" {
  var job = job_in_doubt()
  applied = each(0, 3)
  expect job.refusal(singly_in_any_order, :applied([30]), retry: [1, applied, 2])
    == :already_applied(applied)
}

test "naming an item that's left to do, or is found not applied, changes nothing" {
  var job = job_in_doubt(), plain = job_in_doubt()
  job.resume(singly_in_any_order, accept, :not_applied, retry: [8, 3])
  plain.resume(singly_in_any_order, accept, :not_applied)
  expect job == plain
}

test "the refusals for the list, the order and the finding come before those for named items" {
  var job = job_in_doubt()
  retry = [0, 11, 10]
  expect refusal_of(positions(9), edit job.report, key_of: none, singly_in_order, retry: retry)
    is some(:wrong_item_count(_))
  expect job.refusal(singly_in_order, retry: retry) == :order_not_kept
  expect job.refusal(singly_in_any_order, retry: retry) == :finding_needed
  expect job.refusal(singly_in_any_order, :applied([]), retry) is some(:wrong_result_count(_))

  job = finished_job()
  expect job.refusal(singly_in_order, :not_applied, retry) == :nothing_in_doubt
  expect job.refusal(singly_in_order, retry: retry) == :no_such_position(11)
  expect job.refusal(singly_in_order, retry: [0]) == :retry_breaks_order
}

test "neighboring corrections share a batch, and scattered ones take a call each" {
  var job = import_rejecting(1000, any_order, item => item is 10 | 11 | 12 | 50 | 90)
  job.resume(any_order, accept, retry: [90, 12, 50, 10, 11])
  expect job.submitted == [[10, 11, 12], [50], [90]] and job.isolated(_ => false)
}

test "a search goes on after a named item before it" {
  var job = import_with(100, Options { ..any_order, max_calls: 4 }, hint_at_culprit)
  expect job.submitted == [positions(100), [0], positions(10)[1..], [1, 2, 3]]

  is_corrected = each(true, false)
  job.resume(
    any_order,
    batch => if is_corrected and batch == [0] { accept(batch) } else { hint_at_culprit(batch) },
    retry: [0],
  )
  expect job.submitted[..2] == [[0], [4]] and job.report.stop is :finished
}

test "a batch of named items only ends a search if it's rejected" {
  var job = import_rejecting(16, Options { ..any_order, max_calls: 12 }, item => item is 0 | 1 | 15)
  expect job.report.failures().into_list() == [("bad", [0, 1])]
  expect job.submitted[11] == positions(16)[10..]

  var still_bad = copy job
  job.resume(any_order, batch => reject_if_any(batch, item => item == 15), retry: [0, 1])
  expect job.submitted == [[0, 1], [10, 11, 12], [13], [14], [15]] and job.report.total_calls == 17

  still_bad.resume(any_order, batch => reject_if_any(batch, item => item is 1 | 15), retry: [0, 1])
  expect still_bad.submitted == [[0, 1], [0], [1], [10, 11, 12], [13, 14, 15], [13], [14], [15]]
  expect still_bad.report.total_calls == 20
}
