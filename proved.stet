// This file is only here for its proofs. A generic function is proved for the types and the
// function that it's given, so this gives `run` and `resume` a port, which may answer anything.
//
// The claims of `run` can't name the caller's function, so they speak of `submit`. The claims here
// are about the calls that the caller's function really gets. They're spread over several
// functions, since that keeps each proof small.

import json
import ./batches { Answer, Finding, Options, Outcome, Report, Unsettled }
import ./keys { Digest, digest_of }
import ./ledger { Span }

pub port Service {
  apply(batch: [Int]) -> Answer<Int, Text>
  look_up(in_doubt: [Int]) -> Finding<Int>?
  choose_retry() -> List<Int>
  read_again() -> List<Int>
}

pub fn submit_to_any_service(items: [Int], batch: Span) -> Answer<Int, Text> {
  // Each `submit` is one call, with the items at those positions, and its answer is passed on.
  claim Service.apply.calls.size == 1
  claim before Service.apply(sent) {
    batch.end <= items.size and sent == items[batch.start..batch.end]
  }

  claim last Service.apply returned answer and identical(answer, result)

  batches.submit(items, batch, sent => Service.apply(sent))
}

pub data CountedRun { report: Report<Int, Text>, calls_received: Int }

pub fn run_keeps_to_budget(items: [Int], options: Options) -> CountedRun {
  // The report also counts the calls of `submit`, so no call goes round that.
  claim result.calls_received <= options.max_calls
  claim result.calls_received == result.report.calls

  var calls_received = 0
  report = batches.run(items, options, batch => {
    calls_received += 1
    Service.apply(batch)
  })

  CountedRun { report, calls_received }
}

pub fn run_applies_nothing_twice(items: [Int], options: Options) -> Report<Int, Text> {
  claim before Service.apply(_) { is_each_call_a_submit(items) }

  // What may have been applied is never sent again. The service can't tell equal items apart, so
  // for those see the claims of `run`, which go by position.
  claim before Service.apply(sent) {
    if are_distinct(items) {
      every item in sent { not may_have_been_applied(item) }
    }
  }

  report = batches.run(items, options, batch => Service.apply(batch))
  report
}

pub fn run_reports_what_happened(items: [Int], options: Options) -> Report<Int, Text> {
  // What may have been applied is never reported as safe to send again.
  claim every position, outcome in result.outcomes {
    if are_distinct(items) and outcome is :unsettled(:not_applied) | :failed(_) {
      position < items.size and not may_have_been_applied(items[position])
    }
  }

  // A result is one that the service gave for that very item.
  claim every position, outcome in result.outcomes {
    if outcome is :succeeded(output) {
      position < items.size
        and any Service.apply(sent) returned answer {
          answer is :accepted(outputs) and outputs.size == sent.size and any index in 0..sent.size {
            sent[index] == items[position] and outputs[index] == output
          }
        }
    }
  }

  // An item is only blamed if the service got it alone, and rejected it.
  claim every position, outcome in result.outcomes {
    if outcome is :failed(cause) {
      position < items.size
        and any Service.apply(sent) returned answer {
          sent == [items[position]]
            and answer is :rejected(given) | :rejected_at(_, given)
            and given == cause
        }
    }
  }

  report = batches.run(items, options, batch => Service.apply(batch))
  prove is_each_call_a_submit(items)
  prove is_each_submit_a_call(items)
  report
}

pub fn run_gets_good_items_through(
  items: [Int],
  options: Options,
  bad: [Int],
) -> Report<Int, Text> {
  // If the bad items are too few to look general, just those fail, whatever the hints say.
  claim if rejects_just(bad)
      and are_few(bad, items, options)
      and options.max_calls >= options.ample_budget(items.size) {
    result.stop is :finished
      and result.outcomes.size == items.size
      and every position, item in items {
        if bad.has(item) {
          result.outcomes[position] is :failed(_)
        } else {
          result.outcomes[position] is :succeeded(_)
        }
      }
  }

  report = batches.run(items, options, batch => Service.apply(batch))
  prove is_each_submit_a_call(items)
  prove if rejects_just(bad) {
    every position, item in items {
      if batches.was_rejected_alone<Int, Int, Text>(position) { bad.has(item) }
    }
  }

  prove if rejects_just(bad) {
    batches.streak_length<Int, Int, Text>(items.size, carried: [])
      <= range_list(0, items.size).count(position => bad.has(items[position]))
  }

  prove range_list(0, items.size).count(position => bad.has(items[position]))
    == items.count(item => bad.has(item))
  report
}

// Whether the service has rejected each batch with a bad item, and accepted all the others.
spec fn rejects_just(bad: [Int]) -> Bool {
  every Service.apply(sent) returned answer {
    if any item in sent { bad.has(item) } {
      answer is :rejected(_) | :rejected_at(_, _)
    } else {
      answer is :accepted(outputs) and outputs.size == sent.size
    }
  }
}

spec fn are_few(bad: [Int], items: [Int], options: Options) -> Bool {
  if options.give_up_after is some(limit) { items.count(item => bad.has(item)) < limit }
}

pub fn run_blames_nothing_for_an_outage(items: [Int], options: Options) -> Report<Int, Text> {
  // If every batch is rejected, the run says that it's general, and it's safe to try them all
  // again.
  claim if rejects_everything()
      and options.give_up_after is some(limit)
      and items.size >= limit
      and options.max_calls >= options.ample_budget(items.size) {
    result.stop is :general_failure(_)
      and every outcome in result.outcomes { outcome is :unsettled(:not_applied) }
  }

  report = batches.run(items, options, batch => Service.apply(batch))
  prove is_each_submit_a_call(items)
  prove if rejects_everything() {
    every position in 0..items.size {
      batches.is_in_streak<Int, Int, Text>(position, carried: [])
        == batches.was_rejected_alone<Int, Int, Text>(position)
    }
  }

  prove if rejects_everything() and report.stop is :finished {
    batches.streak_length<Int, Int, Text>(items.size, carried: []) == items.size
  }

  report
}

spec fn rejects_everything() -> Bool {
  every Service.apply(_) returned answer { answer is :rejected(_) | :rejected_at(_, _) }
}

spec fn is_each_call_a_submit(items: [Int]) -> Bool {
  not any Service.apply(sent) returned answer {
    not any batches.submit<Int, Int, Text>(_, batch) returned given {
      batch.end <= items.size and sent == items[batch.start..batch.end] and identical(given, answer)
    }
  }
}

spec fn is_each_submit_a_call(items: [Int]) -> Bool {
  not any batches.submit<Int, Int, Text>(_, batch) returned given {
    not any Service.apply(sent) returned answer {
      batch.end <= items.size and sent == items[batch.start..batch.end] and identical(given, answer)
    }
  }
}

spec fn are_distinct(items: [Int]) -> Bool {
  every i in 0..items.size {
    every j in 0..i { items[i] != items[j] }
  }
}

spec fn may_have_been_applied(item: Int) -> Bool {
  any Service.apply(sent) returned answer {
    sent.has(item) and answer is :accepted(_) | :unknown(_)
  }
}

pub fn list_outcomes(
  report: Report<Int, Text>,
) -> (List<(Int, Int)>, Map<Text, List<Int>>, Map<Text, List<Int>>, Unsettled) {
  claim never panics

  (report.results(), report.failures(), report.suspects(), report.unsettled())
}

fn keys_if(has_keys: Bool) -> (fn(Int) -> Text)? {
  if has_keys { key_of } else { none }
}

fn key_of(item: Int) -> Text { "{item}" }

// A panic would cost the caller the record of what had been applied.
pub fn run_never_panics(items: [Int], options: Options, has_keys: Bool) -> Report<Int, Text> {
  claim never panics

  batches.run(items, options, batch => Service.apply(batch), keys_if(has_keys))
}

pub fn resume_never_panics(
  items: [Int],
  edit report: Report<Int, Text>,
  options: Options,
  finding: Finding<Int>?,
  retry: [Int],
  has_keys: Bool,
) {
  require 0 <= report.total_calls <= 1 << 62
  claim never panics

  batches.resume(
    items,
    edit report,
    options,
    batch => Service.apply(batch),
    finding,
    retry,
    keys_if(has_keys),
  )
}

// No text causes a panic, either as it's read or when its job is resumed.
pub fn text_never_causes_a_panic(
  text: Str,
  items: [Int],
  options: Options,
  finding: Finding<Int>?,
  retry: [Int],
  has_keys: Bool,
) {
  claim never panics

  var report = json.decode_saved<Report<Int, Text>>(text)
  resume_never_panics(items, edit report, options, finding, retry, has_keys)
}

pub fn saving_loses_nothing(report: Report<Int, Text>) -> Report<Int, Text>? {
  // Writing these parts as JSON is only tested, and so is that a real report is never refused.
  claim if result is some(restored) { restored == report }

  Report<Int, Text>.from_stand_in(report.stand_in())
}

// A whole job, of any number of runs, with any options, findings and named items. It ends at a
// refusal.
pub fn job_keeps_the_rules(
  items: [Int],
  first: Options,
  later: [Options],
  has_keys: Bool,
) -> Report<Int, Text> {
  // An item that succeeded is never submitted again.
  claim before batches.submit(_, batch) {
    every position in batch.start..batch.end { not was_accepted(position) }
  }

  // Nor is one that was in doubt, unless it was found not applied.
  claim before batches.submit(_, batch) {
    every position in batch.start..batch.end { not may_have_been_found_applied(position) }
  }

  // An item is only blamed if it was rejected alone, for that cause.
  claim every position, outcome in result.outcomes {
    if outcome is :failed(_) { batches.is_borne_out<Int, Int, Text>(position, outcome) }
  }

  var report = batches.run(items, first, batch => Service.apply(batch), keys_if(has_keys))
  for options in later {
    invariant report.outcomes.size == items.size
    invariant every position in 0..items.size {
      if was_accepted(position) or may_have_been_found_applied(position) {
        report.outcomes[position] is :succeeded(_)
      }
    }

    invariant every position in 0..items.size {
      if report.recorded(position) is :failed(_) {
        batches.is_borne_out<Int, Int, Text>(position, report.recorded(position))
      }
    }

    // This repeats `resume_in_any_way`. Through that call, the prover loses what a refusal leaves
    // alone, and reaches its limit on the invariant about findings.
    spec before = report
    finding = Service.look_up(report.unsettled().maybe_applied)
    retry = Service.choose_retry()

    batches.resume(
      items,
      edit report,
      options,
      batch => Service.apply(batch),
      finding,
      retry,
      keys_if(has_keys),
    ) catch _ {
      break
    }

    prove every position in 0..items.size {
      if before.recorded(position) is :succeeded(_) { report.recorded(position) is :succeeded(_) }
    }

    prove every position in 0..items.size {
      if before.outcomes[position] is :succeeded(_) { report.outcomes[position] is :succeeded(_) }
    }
  }

  report
}

// One more run of a job, with any finding and any named items. Each job has its own loop over the
// runs, since each needs its own invariant.
fn resume_in_any_way(
  items: [Int],
  edit report: Report<Int, Text>,
  options: Options,
  keys: (fn(Int) -> Text)?,
) {
  finding = Service.look_up(report.unsettled().maybe_applied)
  retry = Service.choose_retry()
  batches.resume(items, edit report, options, batch => Service.apply(batch), finding, retry, keys)
}

// A whole job in which no run is refused. A refusal names nothing.
pub fn job_forgets_old_rejections(
  items: [Int],
  first: Options,
  later: [Options],
  has_keys: Bool,
) -> Report<Int, Text> {
  // However many runs ago an item was named, it's only blamed for a rejection since then.
  claim if succeeds {
    every position, outcome in result.outcomes {
      if outcome is :failed(_) { is_borne_out_since_named(position, outcome) }
    }
  }

  var report = batches.run(items, first, batch => Service.apply(batch), keys_if(has_keys))
  for options in later {
    invariant report.outcomes.size == items.size
    invariant every position in 0..items.size {
      if report.recorded(position) is :failed(_) {
        is_borne_out_since_named(position, report.recorded(position))
      }
    }

    resume_in_any_way(items, edit report, options, keys_if(has_keys))
  }

  report
}

// A job with keys, whose list may come back changed in any way before each run.
pub fn job_checks_its_keys(items: [Int], first: Options, later: [Options]) -> Report<Int, Text> {
  // Only a list whose keys have the first one's digest gets a call.
  claim before batches.submit<Int, Int, Text>(given, _) { key_digest(given) == key_digest(items) }

  var report = batches.run(items, first, batch => Service.apply(batch), key_of)
  for options in later {
    invariant report.has_key_digest(key_digest(items))

    resume_in_any_way(Service.read_again(), edit report, options, key_of) catch _ {}
  }

  report
}

fn key_digest(items: [Int]) -> Digest? { digest_of(items, key_of) }

// The rest of a job, from any report. An item that the report shows as not applied is only blamed
// if it's sent again, or the report listed it as a suspect.
pub fn report_hides_no_rejection(
  items: [Int],
  shown: Report<Int, Text>,
  later: [Options],
  has_keys: Bool,
) -> Report<Int, Text> {
  claim if succeeds {
    every position, outcome in shown.outcomes {
      if outcome is :unsettled(:not_applied) and result.outcomes[position] is :failed(cause) {
        batches.is_borne_out<Int, Int, Text>(position, result.outcomes[position])
          or (shown.suspects().get(cause) is some(group) and group.has(position))
      }
    }
  }

  var report = copy shown
  for options in later {
    invariant report.outcomes.size == shown.outcomes.size
    invariant every position in 0..shown.outcomes.size {
      if report.recorded(position) is :failed(_) {
        batches.is_borne_out<Int, Int, Text>(position, report.recorded(position))
          or identical(report.recorded(position), shown.recorded(position))
      }
    }

    resume_in_any_way(items, edit report, options, keys_if(has_keys))
  }

  report
}

spec fn is_borne_out_since_named(position: Int, outcome: Outcome<Int, Text>) -> Bool {
  after Service.choose_retry() returned retry {
    if retry.has(position) { batches.is_borne_out<Int, Int, Text>(position, outcome) }
  }
}

spec fn was_accepted(position: Int) -> Bool {
  any batches.submit<Int, Int, Text>(_, batch) returned answer {
    batch.has(position) and answer is :accepted(outputs) and outputs.size == batch.end - batch.start
  }
}

spec fn may_have_been_found_applied(position: Int) -> Bool {
  any Service.look_up(in_doubt) returned finding {
    in_doubt.has(position) and finding is not some(:not_applied)
  }
}
