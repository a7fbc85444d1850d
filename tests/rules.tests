// Holds the rules in NOTES.md against a log of the calls, for batch functions that answer anything.

import batches { Answer, Options, Report }
import random
import ./importer { positions }

data Call { batch: List<Int>, answer: Answer<Text, Int> }

// A result names its item and its call, and a cause is the number of its call.
fn random_answer(
  edit rng: random.Rng,
  batch: [Int],
  call: Int,
  percent_rejected: Int,
) -> Answer<Text, Int> {
  match rng.below(200) {
    0 => return :unavailable(call)
    1 => return :unknown(call)
    2 => return :accepted(List.filled(rng.below(3), "stray"))
    else => {}
  }

  if rng.below(100) >= percent_rejected { return :accepted(batch.map(item => "{item} in {call}")) }
  if rng.below(2) == 0 {
    :rejected(call)
  } else {
    :rejected_at(rng.below(batch.size + 2) - 1, call)
  }
}

fn may_have_applied(call: Call) -> Bool { call.answer is :accepted(_) | :unknown(_) }

fn check_item(item: Int, report: Report<Text, Int>, log: [Call]) {
  calls = log.filter(call => call.batch.has(item))
  for index, call in calls {
    if may_have_applied(call) or call.batch.size == 1 { expect index == calls.size - 1 }
  }

  match report.outcomes[item] {
    :succeeded(output) => {
      expect calls.last() is some(call)
        and call.answer is :accepted(outputs)
        and outputs.size == call.batch.size
        and outputs[item - call.batch[0]] == output
    }
    :failed(cause) => {
      expect calls.last() is some(call)
        and call.batch == [item]
        and call.answer is :rejected(given) | :rejected_at(_, given)
        and given == cause
    }
    :unsettled(effect) => {
      expect report.stop is not :finished
      expect (effect is :maybe_applied) == calls.any(may_have_applied)
      expect not calls.any(
        call => call.answer is :accepted(outputs) and outputs.size == call.batch.size
      )
    }
  }
}

// The items that were rejected alone are all blamed, unless they end the run in a long streak.
fn check_last_streak(report: Report<Text, Int>, options: Options, log: [Call]) {
  var blamed = List<Int>(), streak = List<Int>()
  for call in log {
    match call.answer {
      :accepted(outputs) if outputs.size == call.batch.size =>
        blamed.append(replace(edit streak, []))
      :rejected(_) | :rejected_at(_, _) if call.batch.size == 1 => streak.push(call.batch[0])
      else => {}
    }
  }

  is_long = options.give_up_after is some(limit) and streak.size >= limit
  if not is_long { blamed.append(streak) }
  if report.stop is :general_failure(_) { expect is_long }

  // Only while it's probing can a run with a long streak stop for another reason.
  if is_long and options.keep_order { expect report.stop is :general_failure(_) }
  if is_long { expect report.stop is not :finished }
  expect report.failures().values().flat_map(group => group).sorted() == blamed.sorted()
}

fn check_random_run(seed: Int) {
  var rng = random.new(seed), log = List<Call>()
  count = rng.below(60)
  percent_rejected = rng.below(101)
  options = Options {
    max_calls: rng.below(120),
    keep_order: rng.below(2) == 0,
    max_batch_size: 1 + rng.below(70),
    give_up_after: 1 + rng.below(12),
  }

  report = batches.run(positions(count), options, batch => {
    answer = random_answer(edit rng, batch, log.size, percent_rejected)
    log.push(Call { batch: copy batch, answer })
    answer
  })

  expect report.calls == log.size and log.size <= options.max_calls
  if report.stop is :out_of_calls { expect log.size == options.max_calls }
  if report.stop is not :finished {
    expect report.outcomes.any(outcome => outcome is :unsettled(_))
  }

  expect log.all(call => 1 <= call.batch.size <= (options.max_batch_size else count))
  if options.keep_order {
    expect log.filter(may_have_applied).flat_map(call => call.batch).is_sorted()
  }

  check_last_streak(report, options, log)

  expect report.outcomes.size == count
  for item in 0..count { check_item(item, report, log) }
}

test "the rules hold in 2,000 fixed runs" {
  for seed in 0..2000 { check_random_run(seed) }
}

test "the rules hold whatever the batch function answers" (seed: Int) { check_random_run(seed) }
