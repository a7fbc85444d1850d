import batches { Answer, Mismatch, Options }
import ./importer {
  accept, any_order, hint_at_culprit, import_rejecting, import_with, plenty, positions, refusal_of,
  reject_if_any, singly_in_any_order, singly_in_order,
}

fn reject_by_position(batch: [Int]) -> Answer<Int, Text> { :rejected("bad at {batch[0]}") }

test "a job goes on from the batch that was unavailable, and then has nothing to do" {
  options = Options { ..plenty, max_batch_size: 4 }
  var job = import_with(10, options, batch => if batch.has(4) {
    :unavailable("down")
  } else {
    accept(batch)
  })

  job.resume(options, accept)
  expect job.submitted == [[4, 5, 6, 7], [8, 9]] and job.isolated(_ => false)
  expect job.report.calls == 2 and job.report.total_calls == 4

  job.resume(options, accept)
  expect job.submitted.is_empty() and job.isolated(_ => false)
  expect job.report.calls == 0 and job.report.total_calls == 4
}

test "a finished job keeps its outcomes, even if its last streak would now look general" {
  var job = import_rejecting(6, plenty, item => item >= 3)
  job.resume(
    Options { max_calls: each(0, 9), keep_order: each(true, false), give_up_after: 1 },
    accept,
  )
  expect job.submitted.is_empty() and job.isolated(item => item >= 3)
}

test "a streak carries over, and starts from nothing after a general failure" {
  options = Options { ..singly_in_order, max_calls: 2, give_up_after: 3 }
  var job = import_rejecting(6, options, _ => true)
  expect job.report.failures().into_list() == [("bad", [0, 1])]

  job.resume(options, reject_by_position)
  expect job.submitted == [[2]] and job.report.stop == :general_failure("bad at 2")
  expect job.report.unsettled().not_applied == positions(6)

  job.resume(Options { ..options, max_calls: 100 }, accept)
  expect job.submitted == [[0], [1], [2], [3], [4], [5]] and job.isolated(_ => false)
  expect job.report.total_calls == 9
}

test "ten short runs blame nothing for an outage that they've noticed" {
  options = Options { max_calls: 30, keep_order: each(true, false) }
  var job = import_with(10_000, options, reject_by_position)
  for _ in 1..10 {
    job.resume(options, reject_by_position)
    expect job.report.failures().is_empty()
  }

  expect job.report.stop is :general_failure(_)
}

test "suspects are blamed, and not sent again, once an item further on is accepted" {
  options = Options { ..singly_in_any_order, give_up_after: 2 }
  var job = import_with(6, Options { ..options, max_calls: 2 }, reject_by_position)
  expect job.report.unsettled().not_applied == positions(6) and job.report.stop is :out_of_calls

  expect refusal_of(positions(5), edit job.report, key_of: none, options)
    == :wrong_item_count(Mismatch { expected: 6, given: 5 })
  expect job.refusal(Options { ..options, keep_order: true }) == :order_not_kept

  job.resume(options, batch => reject_if_any(batch, item => item < 2))
  expect job.submitted == [[5], [2], [3], [4]] and job.report.stop is :finished
  expect job.report.failures().into_list() == [("bad at 0", [0]), ("bad at 1", [1])]
}

test "the order can be given up, but not taken up again" {
  var job = import_with(6, Options { ..singly_in_order, max_calls: 1 }, accept)
  job.resume(Options { ..singly_in_any_order, max_calls: each(0, 1, 9) }, accept)
  expect job.refusal(singly_in_order) == :order_not_kept
}

fn is_in_stretch(item: Int) -> Bool { 100 <= item < 125 }

test "a job that gave up on a bad stretch gets past it once it never gives up" {
  options = Options { ..plenty, max_batch_size: 1000 }
  var job = import_rejecting(10_000, options, is_in_stretch)
  expect job.report.stop is :general_failure(_) and job.report.results().size == 100

  job.resume(
    Options { ..options, give_up_after: none },
    batch => reject_if_any(batch, is_in_stretch),
  )
  expect job.isolated(is_in_stretch) and job.submitted.all(batch => batch[0] >= 100)
}

test "a smaller limit on batches holds for the search that's under way" {
  var job = import_with(
    1000,
    Options { ..plenty, max_calls: 1 },
    _ => each(:rejected("bad"), :rejected_at(999, "bad")),
  )
  expect job.submitted == [positions(1000)]

  job.resume(
    Options { ..plenty, max_batch_size: 10 },
    batch => reject_if_any(batch, item => item == 999),
  )
  expect job.submitted.all(batch => batch.size <= 10) and job.isolated(item => item == 999)
}

test "a streak that now looks general stops the run without a call" {
  var job = import_with(6, Options { ..singly_in_order, max_calls: 3 }, reject_by_position)
  job.resume(
    Options { ..singly_in_order, max_calls: each(0, 9), give_up_after: each(2, 3) },
    accept,
  )
  expect job.submitted.is_empty() and job.report.stop == :general_failure("bad at 2")
  expect job.report.unsettled().not_applied == positions(6)
}

test "suspects whose streak no longer looks general are blamed without being sent again" {
  options = Options { ..singly_in_any_order, max_calls: 2, give_up_after: 2 }
  var job = import_rejecting(6, options, _ => true)
  job.resume(Options { ..options, max_calls: each(0, 9), give_up_after: each(none, 3) }, accept)
  expect job.report.failures().into_list() == [("bad", [0, 1])]
  expect job.submitted.all(batch => batch[0] >= 2)
}

test "a search goes on after a smaller give_up_after has had an item further on tried" {
  var job = import_with(100, Options { ..any_order, max_calls: 3 }, hint_at_culprit)
  expect job.submitted == [positions(100), [0], positions(10)[1..]]

  job.resume(Options { ..any_order, give_up_after: 1 }, hint_at_culprit)
  expect job.submitted[..3] == [[99], [1, 2, 3], [4]]
  expect job.isolated(item => item == 0 or item == 4)
}
