import batches { Answer, Options, ResultCount, Stop, Unsettled }
import ./importer { accept, import_with, plenty, positions, singly_in_any_order }

const in_pairs = Options { ..plenty, max_batch_size: 2 }

test "a service that's unavailable stops the run, and nothing is blamed" {
  run = import_with(5, in_pairs, batch => if batch.has(2) {
    :unavailable("down")
  } else {
    accept(batch)
  })

  expect run.submitted == [[0, 1], [2, 3]] and run.report.stop == :unavailable("down")
  expect run.report.results() == [(0, 0), (1, 10)]
  expect run.report.unsettled() == Unsettled { not_applied: [2, 3, 4], maybe_applied: [] }
}

test "a batch whose fate is unknown is kept apart from the items that are safe to retry" {
  run = import_with(5, in_pairs, batch => if batch.has(2) {
    :unknown("late")
  } else {
    accept(batch)
  })

  expect run.submitted == [[0, 1], [2, 3]] and run.report.stop == :unknown("late")
  expect run.report.unsettled() == Unsettled { not_applied: [4], maybe_applied: [2, 3] }
}

// An answer to a batch of one item that ends the run, and what the report then says.
data Ending { answer: Answer<Int, Text>, stop: Stop<Text>, is_in_doubt: Bool }

const endings: List<Ending> = [
  Ending { answer: :unavailable("down"), stop: :unavailable("down"), is_in_doubt: false },
  Ending { answer: :unknown("late"), stop: :unknown("late"), is_in_doubt: true },
  Ending {
    answer: :accepted([]),
    stop: :wrong_result_count(ResultCount { expected: 1, returned: 0 }),
    is_in_doubt: true,
  },
]

test "an item that was alone when the run was stopped isn't blamed, and the reason is kept" {
  ending = each(endings)
  run = import_with(1, plenty, _ => ending.answer)
  expect run.submitted == [[0]] and run.report.stop == ending.stop
  expect run.report.outcomes
    == [:unsettled(if ending.is_in_doubt { :maybe_applied } else { :not_applied })]
}

test "an answer that stops the run among the probes isn't reported as a general failure" {
  ending = each(endings)
  last_call = 20 + each(1..=8)
  var calls = 0
  run = import_with(100, singly_in_any_order, _ => {
    calls += 1
    if calls < last_call { :rejected("bad") } else { ending.answer }
  })

  expect calls == last_call and run.report.stop == ending.stop

  maybe_applied: List<Int> = if ending.is_in_doubt { run.submitted[last_call - 1] } else { [] }
  not_applied = positions(100).filter(item => not maybe_applied.has(item))
  expect run.report.unsettled() == Unsettled { not_applied, maybe_applied }
}
