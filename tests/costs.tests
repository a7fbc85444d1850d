// How many calls a run takes.

import batches { Options }
import random
import ./importer { import_hinting, import_rejecting, plenty }

const count = 10_000
const patient = Options { ..plenty, give_up_after: none }

// Says which items are bad.
fn scatter(per_thousand: Int, seed: Int) -> List<Bool> {
  var rng = random.new(seed)
  List.filled_by(count, _ => rng.below(1000) < per_thousand)
}

// The calls that the usual method takes, which tries both halves of each rejected batch.
fn calls_by_halving(bad: [Bool]) -> Int {
  if bad.size == 1 or not bad.has(true) { return 1 }
  1 + calls_by_halving(bad[..bad.size / 2]) + calls_by_halving(bad[bad.size / 2..])
}

test "scattered failures take a fifth fewer calls than plain halving" {
  bad = scatter(each(1, 10, 50, 100, 300, 500), each(1, 2, 3))
  run = import_rejecting(count, plenty, item => bad[item])
  expect run.isolated(item => bad[item])
  expect run.report.calls <= calls_by_halving(bad) * 4 / 5
  expect run.report.calls < count * 6 / 5
}

test "a list that's all bad takes little more than a call for each item" {
  run = import_rejecting(count, patient, _ => true)
  expect run.isolated(_ => true) and run.report.calls <= count + 30
}

test "failures at a steady pace take little more than a call for each item, at worst" {
  period = each(2..12)
  run = import_rejecting(count, plenty, item => item % period == 0)
  expect run.isolated(item => item % period == 0) and run.report.calls <= count + 30
}

test "batches grow again after a bad stretch" {
  run = import_rejecting(count, patient, item => item < 100)
  expect run.isolated(item => item < 100) and run.report.calls <= 100 + 40
}

test "right hints take under five calls for each bad item" {
  bad = scatter(each(10, 50, 100), each(1, 2, 3))
  run = import_hinting(
    count,
    plenty,
    item => bad[item],
    batch => {
      batch.find_where(item => bad[item]) else panic("a rejected batch has a bad item")
    },
  )

  expect run.isolated(item => bad[item])
  expect run.report.calls < 5 * bad.count(is_bad => is_bad)
}

type PoorHint = first_item | last_item | middle_item | last_culprit | off_by_one

test "poor hints cost at most two more calls for each bad item" {
  bad = scatter(each(1, 10, 100), 1)
  kind = each(PoorHint.all)
  run = import_hinting(
    count,
    plenty,
    item => bad[item],
    batch => match kind {
      :first_item => 0
      :last_item => batch.size - 1
      :middle_item => batch.size / 2
      :last_culprit => batch.find_last_where(item => bad[item]) else 0
      :off_by_one => (batch.find_where(item => bad[item]) else 0) + 1
    },
  )

  unhinted = import_rejecting(count, plenty, item => bad[item])
  expect run.isolated(item => bad[item])
  expect run.report.calls <= unhinted.report.calls + 2 * bad.count(is_bad => is_bad)
}

test "a limit that's larger than the list changes nothing" {
  generous = Options { ..plenty, max_batch_size: 1_000_000_000 }
  expect import_rejecting(100, generous, item => item % 7 == 0)
    == import_rejecting(100, plenty, item => item % 7 == 0)
}
