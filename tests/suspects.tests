// Items that were rejected alone, and aren't blamed because their streak looks general.

import batches { Answer, Options }
import ./importer { Import, accept, import_rejecting, import_with, plenty, positions, read_back }

const any_order = Options { ..plenty, keep_order: false, max_batch_size: 1 }

const xs = positions(20).filter(item => item % 2 == 0)
const ys = positions(20).filter(item => item % 2 == 1)

// Of 100 items, the first 20 have been rejected, and that used up the budget.
fn job_with_suspects() -> Import {
  import_with(100, Options { ..any_order, max_calls: 20 }, batch => {
    if xs.has(batch[0]) {
      :rejected("x")
    } else if ys.has(batch[0]) {
      :rejected("y")
    } else {
      accept(batch)
    }
  })
}

test "a streak that looks general is listed by cause, and stays unsettled" {
  report = job_with_suspects().report
  expect report.unsettled().not_applied == positions(100) and report.failures().is_empty()
  expect report.suspects().into_list() == [("x", xs), ("y", ys)]
  expect read_back(report).suspects().into_list() == [("x", xs), ("y", ys)]
}

test "corrected suspects succeed if they're named" {
  var job = job_with_suspects()
  job.resume(any_order, accept, retry: job.report.suspects().values().flat_map(group => group))
  expect job.isolated(_ => false) and job.report.total_calls == 120
  expect job.report.suspects().is_empty()
}

test "corrected suspects that aren't named are blamed for their old faults" {
  var job = job_with_suspects()
  job.resume(any_order, accept)
  expect job.report.stop is :finished and job.report.suspects().is_empty()
  expect job.report.failures().into_list() == [("x", xs), ("y", ys)]
}

test "the suspects of a general failure include the items further on, in input order" {
  var job = import_rejecting(1000, any_order, _ => true)
  expect job.report.stop is :general_failure(_) and job.report.calls == 28
  expect job.report.suspects().into_list()
    == [("bad", positions(20) + [142, 264, 387, 509, 631, 754, 876, 999])]

  job.resume(Options { ..any_order, max_calls: 0 }, accept)
  expect job.report.suspects().is_empty()
}

test "a streak that's too short to look general has no suspects" {
  report = import_rejecting(1000, Options { ..any_order, max_calls: 19 }, _ => true).report
  expect report.failures().into_list() == [("bad", positions(19))] and report.suspects().is_empty()
}

fn reject_even(batch: [Int]) -> Answer<Int, Text> {
  match batch[0] {
    0 | 4 => :rejected("x")
    2 => :rejected("y")
    else => accept(batch)
  }
}

test "named items whose failures look general become suspects" {
  options = Options { ..any_order, give_up_after: 2 }
  var job = import_with(6, options, reject_even)
  expect job.report.stop is :finished and job.report.suspects().is_empty()
  expect job.report.failures().into_list() == [("x", [0, 4]), ("y", [2])]

  job.resume(options, reject_even, retry: [0, 2, 4])
  expect job.report.stop is :general_failure(_) and job.report.failures().is_empty()
  expect job.report.suspects().into_list() == [("x", [0, 4]), ("y", [2])]
}
