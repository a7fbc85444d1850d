import batches { BatchSize, Options, StreakLength }
import ./importer {
  accept, ample_budget, import_hinting, import_rejecting, import_with, plenty, positions,
}

test "an outage is noticed in a few calls, and nothing is blamed for it" {
  run = import_with(100_000, plenty, batch => :rejected("refused {batch[0]}"))
  expect run.report.stop == :general_failure("refused 19")
  expect run.report.unsettled().not_applied == positions(100_000)

  // The first search takes 17 halvings, and each later one about half as many as the last.
  expect run.report.calls <= 20 + 2 * 17
}

test "an outage partway through keeps what was settled before it" {
  var calls = 0
  run = import_with(100, Options { ..plenty, max_batch_size: 2 }, batch => {
    calls += 1
    if calls > 4 or batch.has(1) { :rejected("no") } else { accept(batch) }
  })

  expect run.report.stop == :general_failure("no")
  expect run.report.results() == [(0, 0), (2, 20)]
  expect run.report.failures().into_list() == [("no", [1])]
  expect run.report.unsettled().not_applied == positions(100)[3..]
}

test "streaks that are one short of the limit are blamed" {
  run = import_rejecting(100, plenty, item => item % 20 != 0)
  expect run.isolated(item => item % 20 != 0)
}

test "a streak that reaches the limit on the last item isn't blamed" {
  run = import_rejecting(5, Options { ..plenty, give_up_after: 3 }, item => item >= 2)
  expect run.report.stop == :general_failure("bad")
  expect run.report.unsettled().not_applied == [2, 3, 4]
}

// The next two tests show that real runs meet the conditions of the same claims in proved.stet.
fn each_ample_option(count: Size, give_up_after: StreakLength) -> Options {
  max_batch_size: BatchSize? = each(none, 1, 2, 3)
  Options {
    max_calls: ample_budget(count, max_batch_size),
    keep_order: each(true, false),
    max_batch_size,
    give_up_after,
  }
}

test "bad items that are one too few to look general are isolated, whatever the hints say" {
  bad = List.filled_by(5, _ => each(false, true))
  options = each_ample_option(5, give_up_after: bad.count(is_bad => is_bad) + 1)
  run = import_hinting(
    5,
    options,
    item => bad[item],
    batch => if batch.size == 1 { 0 } else { each(-1..batch.size) },
  )
  expect run.isolated(item => bad[item])
}

test "an outage gets nothing blamed in any list that's long enough to show it" {
  count = each(1..=14)
  run = import_rejecting(count, each_ample_option(count, give_up_after: each(1..=count)), _ => true)
  expect run.report.stop == :general_failure("bad")
  expect run.report.unsettled().not_applied == positions(count)
}
