import batches { Options }
import ./importer { any_order, import_rejecting, plenty, positions, singly_in_any_order }

fn is_in_stretch(item: Int) -> Bool { 100 <= item < 600 }

test "a long stretch of bad items doesn't keep out the good ones after it" {
  run = import_rejecting(1000, any_order, is_in_stretch)
  expect run.isolated(is_in_stretch)

  // There's a call for each bad item, a probe for each 20 of them, and the searches at either end.
  expect run.report.calls <= 500 + 25 + 40
}

test "a run that keeps the order gives up there instead" {
  run = import_rejecting(1000, Options { ..plenty, keep_order: true }, is_in_stretch)
  expect run.report.stop == :general_failure("bad")
  expect run.report.unsettled().not_applied == positions(1000)[100..]
}

fn is_at_an_end(item: Int) -> Bool { item < 30 or item >= 990 }

test "probes that fail are blamed once another is accepted" {
  run = import_rejecting(1000, any_order, is_at_an_end)
  expect run.isolated(is_at_an_end)
}

test "an outage takes eight more calls, spread over the list, and nothing is blamed" {
  in_order = import_rejecting(820, plenty, _ => true)
  run = import_rejecting(820, any_order, _ => true)
  expect run.submitted
    == in_order.submitted + [[819], [719], [619], [519], [419], [319], [219], [119]]
  expect run.report.outcomes == in_order.report.outcomes and run.report.stop == in_order.report.stop
  expect run.report.calls == in_order.report.calls + 8
}

test "nothing is blamed if the budget ends among the probes" {
  run = import_rejecting(100, Options { ..singly_in_any_order, max_calls: 23 }, _ => true)
  expect run.report.stop is :out_of_calls
  expect run.report.unsettled().not_applied == positions(100)
}

test "for every choice of bad items among ten, only a bad one is blamed" {
  options = Options { ..any_order, give_up_after: each(1, 2, 3) }
  for bits in 0..1024 {
    run = import_rejecting(10, options, item => (bits >> item) % 2 == 1)
    for item, outcome in run.report.outcomes {
      if outcome is :failed(_) { expect (bits >> item) % 2 == 1 }
    }

    if run.report.stop is not :general_failure(_) {
      expect run.isolated(item => (bits >> item) % 2 == 1)
    }
  }
}
