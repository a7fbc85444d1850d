import ./tests/importer { positions }

type Problem = duplicate | too_long

// The streak and the planner play no part in the lists.
fn report_of<Output: Owned>(
  take outcomes: List<Outcome<Output, Problem>>,
) -> Report<Output, Problem> {
  (_, bookmark) = Ledger<Output, Problem>.new(outcomes.size).close(looks_general: false)
  Report {
    outcomes,
    calls: 0,
    total_calls: 0,
    stop: :out_of_calls,
    bookmark,
    planner: Planner.new(1),
    has_kept_order: false,
    key_digest: none,
  }
}

test "a report lists the results, the failures by cause and the unsettled items" {
  report = report_of<Text>([
    :failed(:too_long),
    :succeeded("b"),
    :failed(:duplicate),
    :unsettled(:not_applied),
    :failed(:too_long),
    :succeeded("a"),
    :unsettled(:maybe_applied),
    :unsettled(:not_applied),
  ])

  expect report.results() == [(1, "b"), (5, "a")]
  expect report.failures().into_list() == [(:too_long, [0, 4]), (:duplicate, [2])]
  expect report.unsettled() == Unsettled { not_applied: [3, 7], maybe_applied: [6] }
}

test "the lists hold each item once, in input order" (outcomes: List<Outcome<u8, Problem>>) {
  report = report_of(outcomes)
  var lists = report.failures().values()
  expect lists.map(group => group[0]).is_sorted()

  lists.push(report.results().map(((position, _)) => position))
  lists.push(report.unsettled().not_applied)
  lists.push(report.unsettled().maybe_applied)
  expect lists.all(list => list.is_sorted())
  expect lists.flat_map(list => list).sorted() == positions(outcomes.size)
}

fn describe(stop: Stop<Problem>) -> Text { "{stop}" }

test describe {
  :finished                   => "every item is settled"
  :out_of_calls               => "the budget of calls ran out"
  :general_failure(:too_long) => "the failures look general: too_long"
  :unavailable(:too_long)     => "the service is unavailable: too_long"
  :unknown(:duplicate)        => "a batch may or may not have been applied: duplicate"
  :wrong_result_count(ResultCount { expected: 2, returned: 1 }) => "a batch of 2 was accepted with 1 result"
}
