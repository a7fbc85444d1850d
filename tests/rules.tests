// Holds the rules in NOTES.md against a log of the calls, for batch functions that answer anything.

import batches { Answer, Options, Report, ResultCount, Stop }
import random
import ./importer { ample_budget, positions }

data Call { batch: List<Int>, answer: Answer<Text, Int> }

// A result names its item and its call, and a cause is the number of its call.
fn random_answer(
  edit rng: random.Rng,
  batch: [Int],
  call: Int,
  percent_rejected: Int,
) -> Answer<Text, Int> {
  match rng.below(200) {
    0 => return :unavailable(call)
    1 => return :unknown(call)
    2 => return :accepted(List.filled(rng.below(3), "stray"))
    else => {}
  }

  if rng.below(100) >= percent_rejected { return :accepted(batch.map(item => "{item} in {call}")) }
  if rng.below(2) == 0 {
    :rejected(call)
  } else {
    :rejected_at(rng.below(batch.size + 2) - 1, call)
  }
}

fn may_have_applied(call: Call) -> Bool { call.answer is :accepted(_) | :unknown(_) }

fn check_item(item: Int, report: Report<Text, Int>, log: [Call]) {
  calls = log.filter(call => call.batch.has(item))
  for index, call in calls {
    if may_have_applied(call) or call.batch.size == 1 { expect index == calls.size - 1 }
  }

  match report.outcomes[item] {
    :succeeded(output) => {
      expect calls.last() is some(call)
        and call.answer is :accepted(outputs)
        and outputs.size == call.batch.size
        and outputs[item - call.batch[0]] == output
    }
    :failed(cause) => {
      expect calls.last() is some(call)
        and call.batch == [item]
        and call.answer is :rejected(given) | :rejected_at(_, given)
        and given == cause
    }
    :unsettled(effect) => {
      expect report.stop is not :finished
      expect (effect is :maybe_applied) == calls.any(may_have_applied)
      expect not calls.any(
        call => call.answer is :accepted(outputs) and outputs.size == call.batch.size
      )
    }
  }
}

// The items that were rejected alone, and those of them that came after the last acceptance.
fn lone_rejections(log: [Call]) -> (List<Int>, List<Int>) {
  var rejected = List<Int>(), streak = List<Int>()
  for call in log {
    match call.answer {
      :accepted(outputs) if outputs.size == call.batch.size => streak.clear()
      :rejected(_) | :rejected_at(_, _) if call.batch.size == 1 => {
        rejected.push(call.batch[0])
        streak.push(call.batch[0])
      }
      else => {}
    }
  }

  (rejected, streak)
}

// The items that were rejected alone are all blamed, unless they end the run in a long streak.
fn check_blame(report: Report<Text, Int>, options: Options, log: [Call]) {
  (rejected, streak) = lone_rejections(log)
  is_long = options.give_up_after is some(limit) and streak.size >= limit
  blamed = rejected.filter(item => not (is_long and streak.has(item)))
  expect report.failures().values().flat_map(group => group).sorted() == blamed.sorted()
}

// Why a run has to stop after these calls, by README.md, or none if it has to make another.
fn reason_to_stop(count: Size, options: Options, log: [Call]) -> Stop<Int>? {
  (rejected, streak) = lone_rejections(log)
  is_done = rejected.size + log.filter(may_have_applied).sum(call => call.batch.size) == count
  probes = if options.keep_order or is_done { 0 } else { 8 }
  if log.last() is some(call) {
    match call.answer {
      :unavailable(cause) => return :unavailable(cause)
      :unknown(cause) => return :unknown(cause)
      :accepted(outputs) => if outputs.size != call.batch.size {
        return :wrong_result_count(ResultCount {
          expected: call.batch.size,
          returned: outputs.size,
        })
      }
      :rejected(cause) | :rejected_at(_, cause) => {
        if options.give_up_after is some(limit) and streak.size >= limit + probes {
          return :general_failure(cause)
        }
      }
    }
  }

  if is_done { :finished } else if log.size == options.max_calls { :out_of_calls } else { none }
}

// `answer_to` is given each batch and the number of its call.
fn check_run(count: Size, options: Options, answer_to: fn([Int], Int) -> Answer<Text, Int>) {
  var log = List<Call>()
  report = batches.run(positions(count), options, batch => {
    expect reason_to_stop(count, options, log) is none
    answer = answer_to(batch, log.size)
    log.push(Call { batch: copy batch, answer })
    answer
  })

  expect reason_to_stop(count, options, log) == report.stop
  expect report.calls == log.size and log.size <= options.max_calls
  expect report.total_calls == log.size
  expect log.size <= ample_budget(count, options.max_batch_size)
  if report.stop is not :finished {
    expect report.outcomes.any(outcome => outcome is :unsettled(_))
  }

  for call in log {
    expect 1 <= call.batch.size <= (options.max_batch_size else count)
    expect call.batch == List.filled_by(call.batch.size, offset => call.batch[0] + offset)
  }

  if options.keep_order {
    expect log.filter(may_have_applied).flat_map(call => call.batch).is_sorted()

    // Running the items that weren't applied again keeps the order too.
    if report.unsettled().not_applied.first() is some(first_left) {
      expect log.filter(may_have_applied).all(call => call.batch[0] < first_left)
    }
  }

  check_blame(report, options, log)

  expect report.outcomes.size == count
  for item in 0..count { check_item(item, report, log) }
}

fn check_random_run(seed: Int) {
  var rng = random.new(seed)
  count = rng.below(60)
  percent_rejected = rng.below(101)
  options = Options {
    max_calls: rng.below(120),
    keep_order: rng.below(2) == 0,
    max_batch_size: 1 + rng.below(70),
    give_up_after: 1 + rng.below(12),
  }

  check_run(count, options, (batch, call) => random_answer(edit rng, batch, call, percent_rejected))
}

test "the rules hold in 2,000 fixed runs" {
  for seed in 0..2000 { check_random_run(seed) }
}

test "the rules hold whatever the batch function answers" (seed: Int) { check_random_run(seed) }

// Random runs seldom end in a rare answer at a rare moment, such as the last call of the budget.
test "the rules hold for every series of answers about up to four items" {
  options = Options {
    max_calls: each(2, 3, 4, 100),
    keep_order: each(true, false),
    give_up_after: each(none, 1, 2),
  }

  check_run(
    each(0..=4),
    options,
    (batch, call) => each(
      :accepted(batch.map(item => "{item} in {call}")),
      :accepted([]),
      :rejected(call),
      :rejected_at(batch.size - 1, call),
      :unavailable(call),
      :unknown(call),
    ),
  )
}
