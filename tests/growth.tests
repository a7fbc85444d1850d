// How batches grow when a job is resumed with a larger limit on their size.

import batches { BatchSize, Options }
import random
import ./importer { Import, accept, import_with, plenty, read_back, reject_if_any }

fn limited(max_batch_size: BatchSize?, max_calls: Size) -> Options {
  Options { ..plenty, max_batch_size, max_calls }
}

fn sizes(job: Import) -> List<Int> { job.submitted.map(batch => batch.size) }

test "under a raised or lifted limit, batches double from the size that they had reached" {
  var job = import_with(100_000, limited(10, max_calls: each(1000, 1, 2)), accept)
  limit: BatchSize? = each(10_000, none)
  if each(false, true) {
    job.resume(limited(limit, max_calls: 0), accept)
    job.report = read_back(job.report)
  }

  job.resume(limited(limit, max_calls: 4), accept)
  expect sizes(job) == [10, 20, 40, 80]
}

test "a job that made one call in fours goes on with 4, 8 and 16 once its limit is lifted" {
  var job = import_with(32, limited(4, max_calls: 1), accept)
  job.resume(plenty, accept)
  expect sizes(job) == [4, 8, 16]
}

test "a limit that was lowered and is lifted doesn't bring the old size back" {
  var job = import_with(10_000, limited(1000, max_calls: 1), accept)
  job.resume(limited(10, max_calls: 1), accept)
  job.resume(limited(none, max_calls: 4), accept)
  expect sizes(job) == [10, 20, 40, 80]
}

test "a limit that was lowered in a run of no calls is the size that batches grow from" {
  var job = import_with(10_000, limited(100, max_calls: 3), accept)
  job.resume(limited(5, max_calls: 0), accept)
  job.report = read_back(job.report)
  job.resume(limited(none, max_calls: 4), accept)
  expect sizes(job) == [5, 10, 20, 40]
}

test "a finding doesn't change how batches grow under a larger limit" {
  var job = import_with(10_000, limited(10, max_calls: 100), accept)
  job.resume(limited(10, max_calls: 1), _ => :unknown("late"))
  job.resume(limited(none, max_calls: 4), accept, each(:not_applied, :applied(List.filled(10, 0))))
  expect sizes(job) == [10, 20, 40, 80]
}

test "a search goes on under a larger limit, and batches don't leap after it" {
  var job = import_with(100_000, limited(10, max_calls: 1000), accept)
  job.resume(limited(10, max_calls: 1), batch => reject_if_any(batch, item => item == 10_007))
  job.resume(limited(none, max_calls: 4), batch => reject_if_any(batch, item => item == 10_007))
  expect sizes(job) == [5, 2, 1, 13]
}

test "a search that began before the limit was lowered goes on halving once it's lifted" {
  var job = import_with(1000, limited(none, max_calls: 1), _ => :rejected("bad"))
  job.resume(limited(10, max_calls: 20), accept)
  job.resume(limited(none, max_calls: 3), accept)
  expect sizes(job) == [400, 200, 100]
}

fn draw_limit(edit rng: random.Rng) -> BatchSize? {
  if rng.below(4) == 0 { none } else { 1 + rng.below(1 << rng.below(8)) }
}

fn check_random_limits(seed: Int) {
  var rng = random.new(seed)
  count = 5000
  bad = List.filled_by(rng.below(2) * rng.below(30), _ => rng.below(count))
  var job = import_with(count, limited(1 + rng.below(20), max_calls: 1), accept)
  var previous = sizes(job)[0], largest = previous
  while job.report.stop is :out_of_calls {
    limit = draw_limit(edit rng)
    job.resume(
      limited(limit, max_calls: 1 + rng.below(1 << rng.below(7))),
      batch => reject_if_any(batch, item => bad.has(item)),
    )

    for batch in job.submitted {
      expect batch.size <= 2 * if bad.is_empty() { previous } else { largest }
      if bad.is_empty() {
        expect batch.size >= min(min(previous, limit else count), count - batch[0])
      }

      previous = batch.size
      largest = max(largest, batch.size)
    }
  }
}

test "batches at most double in 200 fixed jobs whose limits change" {
  for seed in 0..200 { check_random_limits(seed) }
}

test "batches at most double, however the limit changes and whichever items are bad" (seed: Int) {
  check_random_limits(seed)
}
