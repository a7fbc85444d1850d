import batches { Options, ResultCount }
import ./importer { accept, import_rejecting, import_with, plenty }

test "an empty list takes no calls" {
  run = import_with(0, Options { ..plenty, max_calls: each(0, 5) }, accept)
  expect run.submitted.is_empty() and run.report.outcomes.is_empty()
  expect run.report.stop is :finished
}

test "a list with no bad items takes one call" {
  run = import_with(3, Options { ..plenty, max_calls: 1 }, accept)
  expect run.report.outcomes == [:succeeded(0), :succeeded(10), :succeeded(20)]
  expect run.report.calls == 1 and run.report.stop is :finished
}

test "no batch is larger than the limit" {
  run = import_with(5, Options { ..plenty, max_batch_size: 2 }, accept)
  expect run.submitted == [[0, 1], [2, 3], [4]]
}

test "a half that must hold the culprit is split without being tried" {
  run = import_rejecting(8, plenty, item => item == 7)
  expect run.submitted == [[0, 1, 2, 3, 4, 5, 6, 7], [0, 1, 2, 3], [4, 5], [6], [7]]
  expect run.isolated(item => item == 7)
}

test "one bad item in a thousand is isolated within 20 calls, wherever it is" {
  for bad in 0..1000 {
    run = import_rejecting(1000, Options { ..plenty, max_calls: 20 }, item => item == bad)
    expect run.isolated(item => item == bad)
  }
}

test "every choice of bad items among ten is isolated" {
  for bits in 0..1024 {
    run = import_rejecting(10, plenty, item => (bits >> item) % 2 == 1)
    expect run.isolated(item => (bits >> item) % 2 == 1)
  }
}

test "nothing is blamed when batches are only rejected for their size" {
  run = import_with(100, plenty, batch => if batch.size > 7 {
    :rejected("big")
  } else {
    accept(batch)
  })

  expect run.isolated(_ => false)
}

test "a rejected batch whose parts are all accepted makes the next one smaller" {
  run = import_with(100, Options { ..plenty, max_batch_size: 16 }, batch => if batch.size > 2 {
    :rejected("big")
  } else {
    accept(batch)
  })

  expect run.submitted[..7].map(batch => batch.size) == [16, 8, 4, 2, 1, 1, 8]
}

test "a budget of nothing leaves everything unsettled" {
  run = import_with(2, Options { ..plenty, max_calls: 0 }, accept)
  expect run.submitted.is_empty() and run.report.stop is :out_of_calls
  expect run.report.outcomes == [:unsettled(:not_applied), :unsettled(:not_applied)]
}

test "the last item of a search isn't blamed if the budget ends before it's tried alone" {
  run = import_rejecting(2, Options { ..plenty, max_calls: 2 }, item => item == 1)
  expect run.report.outcomes == [:succeeded(0), :unsettled(:not_applied)]
  expect run.report.calls == 2 and run.report.stop is :out_of_calls
}

test "a batch that's accepted with the wrong number of results may have been applied" {
  returned = each(0, 1, 3)
  options = Options { ..plenty, max_batch_size: 2 }
  run = import_with(3, options, _ => :accepted(List.filled(returned, 7)))
  expect run.report.stop == :wrong_result_count(ResultCount { expected: 2, returned })
  expect run.report.outcomes
    == [:unsettled(:maybe_applied), :unsettled(:maybe_applied), :unsettled(:not_applied)]
}
