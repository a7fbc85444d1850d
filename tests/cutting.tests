// Cuts a job up in every way that there is, and holds it against one uncut run.

import batches { Answer, Finding, Options, Report }
import random
import ./importer { Import, accept, import_with, plenty, positions, read_back, reject_if_any }

type Mishap = no_mishap | unavailable | lost_request | lost_reply | garbled_reply

// A service that expects the uncut run's batches, and gives the same answers.
type Replay {
  uncut: Import,
  answers: List<Answer<Int, Text>>,
  answered: Size = 0,
  calls: Size = 0,
  // What the caller would find on looking up the last batch, if that's in doubt.
  finding: Finding<Int>? = none,
}

fn Replay.of_run(
  count: Size,
  options: Options,
  answer_to: fn([Int]) -> Answer<Int, Text>,
) -> Replay {
  var answers = List<Answer<Int, Text>>()
  uncut = import_with(count, options, batch => {
    answer = answer_to(batch)
    answers.push(answer)
    answer
  })

  Replay { uncut, answers }
}

fn Replay.answer(edit self, batch: [Int], mishap: Mishap) -> Answer<Int, Text> {
  expect batch == @uncut.submitted[@answered]
  @calls += 1
  answer = copy @answers[@answered]
  if mishap is :unavailable { return :unavailable("down") }
  if mishap is :no_mishap {
    @answered += 1
    return answer
  }

  if mishap is not :lost_request and answer is :accepted(results) {
    @answered += 1
    @finding = :applied(results)
    return if mishap is :garbled_reply { :accepted([]) } else { :unknown("late") }
  }

  @finding = :not_applied
  :unknown("late")
}

fn check_cuts(
  take replay: Replay,
  options: Options,
  is_saved: Bool,
  next_budget: fn() -> Size,
  next_mishap: fn() -> Mishap,
) {
  report = batches.run(
    positions(replay.uncut.report.outcomes.size),
    Options { ..options, max_calls: next_budget() },
    batch => replay.answer(batch, next_mishap()),
  )

  check_later_cuts(replay, report, options, is_saved, next_budget, next_mishap)
}

fn check_later_cuts(
  take replay: Replay,
  take report: Report<Int, Text>,
  options: Options,
  is_saved: Bool,
  next_budget: fn() -> Size,
  next_mishap: fn() -> Mishap,
) {
  items = positions(report.outcomes.size)
  while report.stop is not :finished | :general_failure(_) {
    if is_saved { report = read_back(report) }
    finding = replay.finding.take()
    batches.resume(
      items,
      edit report,
      Options { ..options, max_calls: next_budget() },
      batch => replay.answer(batch, next_mishap()),
      finding,
    )
  }

  expect replay.answered == replay.uncut.submitted.size and report.total_calls == replay.calls
  expect report.outcomes == replay.uncut.report.outcomes and report.stop == replay.uncut.report.stop
}

fn random_answer(edit rng: random.Rng, batch: [Int], percent_rejected: Int) -> Answer<Int, Text> {
  if rng.below(100) >= percent_rejected { return accept(batch) }

  cause = "cause {rng.below(1000)}"
  if rng.below(2) == 0 { :rejected(cause) } else { :rejected_at(rng.below(batch.size), cause) }
}

fn random_mishap(edit rng: random.Rng) -> Mishap {
  if rng.below(2) == 0 { :no_mishap } else { Mishap.all[rng.below(Mishap.all.size)] }
}

fn check_random_cuts(seed: Int) {
  var rng = random.new(seed)
  var budgets = random.new(rng.below(1000)), mishaps = random.new(rng.below(1000))
  count = rng.below(60)
  percent_rejected = rng.below(101)
  options = Options {
    ..plenty,
    keep_order: rng.below(2) == 0,
    max_batch_size: 1 + rng.below(70),
    give_up_after: 1 + rng.below(8),
  }

  check_cuts(
    Replay.of_run(count, options, batch => random_answer(edit rng, batch, percent_rejected)),
    options,
    is_saved: rng.below(2) == 0,
    () => budgets.below(5),
    () => random_mishap(edit mishaps),
  )
}

test "cuts change nothing in 1,000 fixed jobs" {
  for seed in 0..1000 { check_random_cuts(seed) }
}

test "cuts change nothing, whatever the batch function answers" (seed: Int) {
  check_random_cuts(seed)
}

// The first run may have finished, given up or run out of calls.
fn check_cuts_after_naming(seed: Int) {
  var rng = random.new(seed)
  var budgets = random.new(rng.below(1000)), mishaps = random.new(rng.below(1000))
  items = positions(rng.below(60))
  percent_rejected = rng.below(101)
  options = Options {
    ..plenty,
    keep_order: false,
    max_batch_size: 1 + rng.below(70),
    give_up_after: 1 + rng.below(8),
  }

  var uncut = import_with(
    items.size,
    Options { ..options, max_calls: rng.below(100) },
    batch => random_answer(edit rng, batch, percent_rejected),
  )
  var report = copy uncut.report, answers = List<Answer<Int, Text>>()
  retry = items.filter(item => report.outcomes[item] is not :succeeded(_) and rng.below(2) == 0)
  uncut.resume(options, batch => {
    answer = random_answer(edit rng, batch, percent_rejected)
    answers.push(answer)
    answer
  }, retry: retry)

  var replay = Replay { uncut, answers, calls: report.calls }
  batches.resume(
    items,
    edit report,
    Options { ..options, max_calls: budgets.below(5) },
    batch => replay.answer(batch, random_mishap(edit mishaps)),
    retry: retry,
  )

  check_later_cuts(
    replay,
    report,
    options,
    is_saved: rng.below(2) == 0,
    () => budgets.below(5),
    () => random_mishap(edit mishaps),
  )
}

test "cuts change nothing after items are named in 1,000 fixed jobs" {
  for seed in 0..1000 { check_cuts_after_naming(seed) }
}

test "cuts change nothing after items are named, whatever the batch function answers" (seed: Int) {
  check_cuts_after_naming(seed)
}

test "one mishap at any call changes nothing, for every series of answers about up to four items" {
  options = Options { ..plenty, keep_order: each(true, false), give_up_after: each(none, 1, 2) }
  replay = Replay.of_run(each(0..=4), options, batch => {
    each(accept(batch), :rejected("{batch}"), :rejected_at(batch.size - 1, "{batch}"))
  })

  is_saved = each(true, false)

  // These are loops, since `each` would take minutes over so many cases.
  budgets: List<Size> = [1, 100]
  for budget in budgets {
    for mishap in Mishap.all {
      for unlucky_call in 0..=replay.answers.size {
        var calls = 0
        check_cuts(
          replay,
          options,
          is_saved,
          () => budget,
          () => {
            calls += 1
            if calls == unlucky_call { mishap } else { :no_mishap }
          },
        )
      }
    }
  }
}

test "with 1% of 10,000 items bad, short runs take no more calls than one long one" {
  var rng = random.new(1)
  bad = List.filled_by(10_000, _ => rng.below(100) == 0)
  replay = Replay.of_run(10_000, plenty, batch => reject_if_any(batch, item => bad[item]))
  budget: Size = each(10, 30)
  check_cuts(replay, plenty, is_saved: false, () => budget, () => :no_mishap)
}
