// Items that were rejected alone, and aren't blamed because their streak looks general.

import batches { Answer, Options }
import ./importer {
  Import, accept, import_rejecting, import_with, positions, read_back, singly_in_any_order,
}

const xs = positions(20).filter(item => item % 2 == 0)
const ys = positions(20).filter(item => item % 2 == 1)

// Of 100 items, the first 20 have been rejected, and that used up the budget.
fn job_with_suspects() -> Import {
  import_with(100, Options { ..singly_in_any_order, max_calls: 20 }, batch => {
    if xs.has(batch[0]) {
      :rejected("x")
    } else if ys.has(batch[0]) {
      :rejected("y")
    } else {
      accept(batch)
    }
  })
}

test "a streak that looks general is listed by cause, and stays unsettled" {
  report = job_with_suspects().report
  expect report.unsettled().not_applied == positions(100) and report.failures().is_empty()
  expect report.suspects().into_list() == [("x", xs), ("y", ys)]
  expect read_back(report).suspects().into_list() == [("x", xs), ("y", ys)]
}

test "corrected suspects succeed if they're named" {
  var job = job_with_suspects()
  job.resume(
    singly_in_any_order,
    accept,
    retry: job.report.suspects().values().flat_map(group => group),
  )
  expect job.isolated(_ => false) and job.report.total_calls == 120
  expect job.report.suspects().is_empty()
}

test "corrected suspects that aren't named are blamed for their old faults" {
  var job = job_with_suspects()
  job.resume(singly_in_any_order, accept)
  expect job.report.stop is :finished and job.report.suspects().is_empty()
  expect job.report.failures().into_list() == [("x", xs), ("y", ys)]
}

test "the suspects of a general failure include the items further on, in input order" {
  var job = import_rejecting(1000, singly_in_any_order, _ => true)
  expect job.report.stop is :general_failure(_) and job.report.calls == 28
  expect job.report.suspects().into_list()
    == [("bad", positions(20) + [142, 264, 387, 509, 631, 754, 876, 999])]

  job.resume(Options { ..singly_in_any_order, max_calls: 0 }, accept)
  expect job.report.suspects().is_empty()
}

test "a streak that's too short to look general has no suspects" {
  report =
    import_rejecting(1000, Options { ..singly_in_any_order, max_calls: 19 }, _ => true).report
  expect report.failures().into_list() == [("bad", positions(19))] and report.suspects().is_empty()
}

fn reject_even(batch: [Int]) -> Answer<Int, Text> {
  match batch[0] {
    0 | 4 => :rejected("x")
    2 => :rejected("y")
    else => accept(batch)
  }
}

test "named items whose failures look general become suspects" {
  options = Options { ..singly_in_any_order, give_up_after: 2 }
  var job = import_with(6, options, reject_even)
  expect job.report.stop is :finished and job.report.suspects().is_empty()
  expect job.report.failures().into_list() == [("x", [0, 4]), ("y", [2])]

  job.resume(options, reject_even, retry: [0, 2, 4])
  expect job.report.stop is :general_failure(_) and job.report.failures().is_empty()
  expect job.report.suspects().into_list() == [("x", [0, 4]), ("y", [2])]
}

// All 100 items are bad, and the job is resumed with a limit that its streak is already over.
fn job_over_new_limit(first_budget: Size) -> Import {
  patient = Options { ..singly_in_any_order, max_calls: first_budget, give_up_after: none }
  var job = import_rejecting(100, patient, _ => true)
  job.resume(Options { ..singly_in_any_order, give_up_after: 5 }, _ => :rejected("bad"))
  expect job.report.stop == :general_failure("bad")
  job
}

test "a streak that's five over a new limit gets three tries further on" {
  job = job_over_new_limit(first_budget: 10)
  expect job.submitted == [[43], [32], [21]]
  expect job.report.suspects().into_list() == [("bad", positions(10) + [21, 32, 43])]
}

test "a streak that's eight over a new limit gets no tries further on" {
  job = job_over_new_limit(first_budget: 13)
  expect job.submitted.is_empty() and job.report.suspects().into_list() == [("bad", positions(13))]
}

test "naming one suspect gets the others blamed, even with a budget of zero" {
  var job = import_rejecting(100, Options { ..singly_in_any_order, max_calls: 20 }, _ => true)
  expect job.report.suspects().into_list() == [("bad", positions(20))]

  job.resume(Options { ..singly_in_any_order, max_calls: 0 }, accept, retry: [0])
  expect job.report.failures().into_list() == [("bad", positions(20)[1..])]
  expect job.report.unsettled().not_applied == [0] + positions(100)[20..]
  expect job.report.suspects().is_empty()
  expect job.report.stop is :out_of_calls and job.report.total_calls == 20
}

test "suspects outlast a lost reply, and are only blamed if it's found applied" {
  options = Options { ..singly_in_any_order, give_up_after: 2 }
  var job =
    import_with(6, options, batch => if batch == [5] { :unknown("late") } else { :rejected("bad") })
  expect job.report.suspects().into_list() == [("bad", [0, 1])]
  expect job.report.unsettled().maybe_applied == [5]

  var applied = copy job
  job.resume(Options { ..options, max_calls: 0 }, accept, :not_applied)
  expect job.report.unsettled().not_applied == positions(6)
  expect job.report.suspects().into_list() == [("bad", [0, 1])]

  applied.resume(Options { ..options, max_calls: 0 }, accept, :applied([50]))
  expect applied.report.failures().into_list() == [("bad", [0, 1])]
  expect applied.report.unsettled().not_applied == [2, 3, 4]
  expect applied.report.results() == [(5, 50)] and applied.report.suspects().is_empty()
}
