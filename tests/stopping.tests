import batches { Options, Unsettled }
import ./importer { accept, import_with, plenty }

const in_pairs = Options { ..plenty, max_batch_size: 2 }

test "a service that's unavailable stops the run, and nothing is blamed" {
  run = import_with(5, in_pairs, batch => if batch.has(2) {
    :unavailable("down")
  } else {
    accept(batch)
  })

  expect run.submitted == [[0, 1], [2, 3]] and run.report.stop == :unavailable("down")
  expect run.report.results() == [(0, 0), (1, 10)]
  expect run.report.unsettled() == Unsettled { not_applied: [2, 3, 4], maybe_applied: [] }
}

test "a batch whose fate is unknown is kept apart from the items that are safe to retry" {
  run = import_with(5, in_pairs, batch => if batch.has(2) {
    :unknown("late")
  } else {
    accept(batch)
  })

  expect run.submitted == [[0, 1], [2, 3]] and run.report.stop == :unknown("late")
  expect run.report.unsettled() == Unsettled { not_applied: [4], maybe_applied: [2, 3] }
}
