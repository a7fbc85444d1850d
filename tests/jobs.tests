// Holds jobs whose options change from run to run against a plain model of the rules for resuming.

import batches { Answer, Finding, Options, Outcome, Report, Stop }
import random
import ./importer { accept, ample_budget, positions, read_back }

type Model {
  // An item in the streak is failed here, whether or not the streak looks general.
  items: List<Outcome<Int, Text>>,
  streak: List<Int> = [],
  in_doubt: List<Int> = [],
  // What the last answer makes the run say, if it ends the run.
  ending: Stop<Text>? = none,
  calls: Int = 0,
  total_calls: Int = 0,
}

fn Model.accept(edit self, batch: [Int]) {
  for item in batch { @items[item] = :succeeded(item * 10) }
  @streak.clear()
}

fn Model.has_streak(self, options: Options, extra: Int) -> Bool {
  options.give_up_after is some(limit) and @streak.size >= limit + extra
}

fn Model.cause_of(self, item: Int) -> Text {
  :failed(cause) = @items[item] else panic("the streak's items have failed")
  cause
}

// Why the run has to stop now, or none if it has to make another call.
fn Model.reason_to_stop(self, options: Options) -> Stop<Text>? {
  if @ending is some(stop) { return stop }

  is_done = not @items.has(:unsettled(:not_applied))
  if @has_streak(options, extra: if options.keep_order or is_done { 0 } else { 8 }) {
    return :general_failure(@cause_of(@streak[@streak.size - 1]))
  }

  if is_done { :finished } else if @calls == options.max_calls { :out_of_calls } else { none }
}

fn Model.answer(
  edit self,
  edit rng: random.Rng,
  batch: [Int],
  options: Options,
  percent_rejected: Int,
) -> Answer<Int, Text> {
  expect @reason_to_stop(options) is none
  expect batch.all(item => @items[item] is :unsettled(:not_applied))
  expect batch.size <= (options.max_batch_size else @items.size)
  if options.keep_order {
    expect not @items[..batch[0]].has(:unsettled(:not_applied))
    expect not @items[batch[0]..].any(outcome => outcome is :succeeded(_))
  }

  @calls += 1
  @total_calls += 1
  cause = "call {@total_calls}"
  match rng.below(20) {
    0 => {
      @ending = :unavailable(cause)
      return :unavailable(cause)
    }
    1 => {
      @ending = :unknown(cause)
      @in_doubt = copy batch
      return :unknown(cause)
    }
    else => {}
  }

  if rng.below(100) >= percent_rejected {
    @accept(batch)
    return accept(batch)
  }

  if batch is [item] {
    @items[item] = :failed(cause)
    @streak.push(item)
  }

  :rejected_at(rng.below(2 * batch.size), cause)
}

fn Model.check(self, report: Report<Int, Text>, options: Options) {
  var outcomes = copy @items
  for item in @in_doubt { outcomes[item] = :unsettled(:maybe_applied) }
  suspects: List<Int> = if @has_streak(options, extra: 0) { @streak.sorted() } else { [] }
  for item in suspects { outcomes[item] = :unsettled(:not_applied) }

  // No two calls give the same cause.
  expect report.suspects().keys() == suspects.map(item => @cause_of(item))
  expect report.suspects().values().flat_map(group => group) == suspects
  expect report.outcomes == outcomes and report.stop == @reason_to_stop(options)
  expect report.calls == @calls and report.total_calls == @total_calls
  expect @calls <= ample_budget(@items.size, options.max_batch_size)
}

// Returns the finding that the run needs, if any.
fn Model.begin_next_run(edit self, last_stop: Stop<Text>, was_applied: Bool) -> Finding<Int>? {
  @calls = 0
  @ending = none
  if last_stop is :general_failure(_) {
    for item in @streak { @items[item] = :unsettled(:not_applied) }
  }

  if last_stop is :general_failure(_) | :finished { @streak.clear() }

  batch = replace(edit @in_doubt, [])
  if batch.is_empty() { return none }
  if not was_applied { return :not_applied }
  @accept(batch)
  :applied(batch.map(item => item * 10))
}

fn Model.retry(edit self, named: [Int]) {
  for item in named { @items[item] = :unsettled(:not_applied) }
  @streak.retain(item => not named.has(item))
}

// Draws items that haven't been applied, in any order and with repeats.
fn Model.draw_retry(self, edit rng: random.Rng) -> List<Int> {
  candidates = positions(@items.size).filter(item => @items[item] is not :succeeded(_))
  if candidates.is_empty() or rng.below(2) == 0 { return [] }
  List.filled_by(1 + rng.below(candidates.size), _ => candidates[rng.below(candidates.size)])
}

fn draw_options(edit rng: random.Rng, may_keep_order: Bool) -> Options {
  Options {
    max_calls: rng.below(12),
    keep_order: may_keep_order and rng.below(10) > 0,
    max_batch_size: if rng.below(3) == 0 { none } else { 1 + rng.below(12) },
    give_up_after: if rng.below(3) == 0 { none } else { 1 + rng.below(4) },
  }
}

fn check_random_job(seed: Int, names_items: Bool) {
  var rng = random.new(seed)
  items = positions(rng.below(60))
  percent_rejected = rng.below(101)
  may_keep_order = rng.below(2) == 0
  var model = Model { items: items.map(_ => :unsettled(:not_applied)) }
  var options = draw_options(edit rng, may_keep_order)
  var report =
    batches.run(items, options, batch => model.answer(edit rng, batch, options, percent_rejected))
  model.check(report, options)

  for _ in 0..15 {
    if rng.below(2) == 0 { report = read_back(report) }
    finding = model.begin_next_run(report.stop, was_applied: rng.below(2) == 0)
    options = draw_options(edit rng, may_keep_order: options.keep_order)
    retry: List<Int> = if names_items and not options.keep_order {
      model.draw_retry(edit rng)
    } else {
      []
    }

    model.retry(retry)
    batches.resume(
      items,
      edit report,
      options,
      batch => model.answer(edit rng, batch, options, percent_rejected),
      finding,
      retry,
    )
    model.check(report, options)
  }
}

test "1,000 fixed jobs match the model" {
  for seed in 0..1000 { check_random_job(seed, names_items: false) }
}

test "1,000 fixed jobs that name items match the model" {
  for seed in 0..1000 { check_random_job(seed, names_items: true) }
}

test "a job matches the model, whatever its options and answers" (seed: Int) {
  check_random_job(seed, names_items: each(false, true))
}
