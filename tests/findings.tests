import batches { Answer, Finding, Mismatch, Options, Unsettled }
import ./importer { Import, accept, import_with, plenty, positions, singly_in_any_order }

const in_fours = Options { ..plenty, max_batch_size: 4 }

// Items 4 to 7 of ten are in doubt, for either reason that there can be.
fn each_job_in_doubt() -> Import {
  answer: Answer<Int, Text> = each(:unknown("late"), :accepted([]))
  import_with(10, in_fours, batch => if batch.has(4) { answer } else { accept(batch) })
}

test "a batch in doubt needs a finding that fits it" {
  var job = each_job_in_doubt()
  expect job.refusal(in_fours) == :finding_needed

  given = each(0, 3, 5)
  expect job.refusal(in_fours, :applied(positions(given)))
    == :wrong_result_count(Mismatch { expected: 4, given })
}

test "a finding needs a batch in doubt" {
  var job = import_with(10, Options { ..in_fours, max_calls: each(1, 9) }, accept)
  finding: Finding<Int> = each(:not_applied, :applied([]))
  expect job.refusal(in_fours, finding) == :nothing_in_doubt
}

test "a batch that's found applied gets its results, and isn't sent again" {
  var job = each_job_in_doubt()
  job.resume(in_fours, accept, :applied([-1, -2, -3, -4]))
  expect job.submitted == [[8, 9]] and job.report.stop is :finished
  expect job.report.results()[4..8] == [(4, -1), (5, -2), (6, -3), (7, -4)]
  expect job.report.calls == 1 and job.report.total_calls == 3
}

test "a batch that's found not applied is sent again" {
  var job = each_job_in_doubt()
  job.resume(in_fours, accept, :not_applied)
  expect job.submitted == [[4, 5, 6, 7], [8, 9]] and job.isolated(_ => false)
}

test "a finding is recorded with a budget of zero" {
  var job = each_job_in_doubt()
  was_applied = each(true, false)
  finding: Finding<Int> = if was_applied { :applied([40, 50, 60, 70]) } else { :not_applied }
  job.resume(Options { ..in_fours, max_calls: 0 }, accept, finding)

  done = if was_applied { 8 } else { 4 }
  expect job.report.results() == positions(done).map(item => (item, item * 10))
  expect job.report.unsettled()
    == Unsettled { not_applied: positions(10)[done..], maybe_applied: [] }
  expect job.report.stop is :out_of_calls and job.report.calls == 0 and job.report.total_calls == 2
}

test "a finding can finish a job, and get the streak before it blamed" {
  options = Options { ..singly_in_any_order, give_up_after: 2 }
  var job =
    import_with(3, options, batch => if batch == [2] { :unknown("late") } else { :rejected("bad") })
  expect job.report.unsettled() == Unsettled { not_applied: [0, 1], maybe_applied: [2] }

  job.resume(Options { ..options, max_calls: 0 }, accept, :applied([20]))
  expect job.isolated(item => item < 2)
}
