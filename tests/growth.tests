// How batches grow when a job is resumed with a larger limit on their size.

import batches { BatchSize, Options }
import ./importer { Import, accept, import_with, plenty, read_back, reject_if_any }

fn limited(max_batch_size: BatchSize?, max_calls: Size) -> Options {
  Options { ..plenty, max_batch_size, max_calls }
}

fn sizes(job: Import) -> List<Int> { job.submitted.map(batch => batch.size) }

test "under a raised or lifted limit, batches double from the size that they had reached" {
  var job = import_with(100_000, limited(10, max_calls: each(1000, 1, 2)), accept)
  limit: BatchSize? = each(10_000, none)
  if each(false, true) {
    job.resume(limited(limit, max_calls: 0), accept)
    job.report = read_back(job.report)
  }

  job.resume(limited(limit, max_calls: 4), accept)
  expect sizes(job) == [10, 20, 40, 80]
}

test "a limit that was lowered and is lifted doesn't bring the old size back" {
  var job = import_with(10_000, limited(1000, max_calls: 1), accept)
  job.resume(limited(10, max_calls: 1), accept)
  job.resume(limited(none, max_calls: 4), accept)
  expect sizes(job) == [10, 20, 40, 80]
}

test "a finding doesn't change how batches grow under a larger limit" {
  var job = import_with(10_000, limited(10, max_calls: 100), accept)
  job.resume(limited(10, max_calls: 1), _ => :unknown("late"))
  job.resume(limited(none, max_calls: 4), accept, each(:not_applied, :applied(List.filled(10, 0))))
  expect sizes(job) == [10, 20, 40, 80]
}

test "a search goes on under a larger limit, and batches don't leap after it" {
  var job = import_with(100_000, limited(10, max_calls: 1000), accept)
  job.resume(limited(10, max_calls: 1), batch => reject_if_any(batch, item => item == 10_007))
  job.resume(limited(none, max_calls: 4), batch => reject_if_any(batch, item => item == 10_007))
  expect sizes(job) == [5, 2, 1, 13]
}

test "a search that began before the limit was lowered goes on halving once it's lifted" {
  var job = import_with(1000, limited(none, max_calls: 1), _ => :rejected("bad"))
  job.resume(limited(10, max_calls: 20), accept)
  job.resume(limited(none, max_calls: 3), accept)
  expect sizes(job) == [400, 200, 100]
}
