// Saved text that has been cut short or changed.

import batches { Finding, Options, Report }
import json
import random
import ./importer { accept, ample_budget, plenty, positions, reject_if_any }

// Later versions have to go on reading these. In the first, items 3 to 6 are being searched. In the
// second, the reply to a probe was lost. The third has given up.
const searching = `{"stop":"out_of_calls","calls":4,"total_calls":4,"has_kept_order":true,"planner":{"sizer":{"max_size":8,"typical_gap":4,"accepted_since_failure":0},"search":{"start":3,"end":7,"suspect":4},"trusts_hints":true},"streak":[2],"excused":[],"outcomes":[{"succeeded":0},{"succeeded":10},{"failed":"bad"},{"unsettled":"not_applied"},{"unsettled":"not_applied"},{"unsettled":"not_applied"},{"unsettled":"not_applied"},{"unsettled":"not_applied"}]}`
const probing = `{"stop":{"unknown":"late"},"calls":4,"total_calls":4,"has_kept_order":false,"planner":{"sizer":{"max_size":1,"typical_gap":1,"accepted_since_failure":0},"trusts_hints":true},"in_doubt":{"start":4,"end":5},"streak":[1,2],"excused":[[1,"one"],[2,"two"]],"outcomes":[{"succeeded":0},{"unsettled":"not_applied"},{"unsettled":"not_applied"},{"unsettled":"not_applied"},{"unsettled":"maybe_applied"}]}`
const given_up = `{"stop":{"general_failure":"one"},"calls":2,"total_calls":2,"has_kept_order":true,"planner":{"sizer":{"max_size":1,"typical_gap":1,"accepted_since_failure":0},"trusts_hints":true},"streak":[0,1],"excused":[[0,"zero"],[1,"one"]],"outcomes":[{"unsettled":"not_applied"},{"unsettled":"not_applied"}]}`

// Both items failed, and then the first was named and failed again.
const retried = `{"stop":"finished","calls":1,"total_calls":3,"has_kept_order":false,"planner":{"sizer":{"max_size":1,"typical_gap":1,"accepted_since_failure":0},"trusts_hints":true},"streak":[0],"excused":[],"outcomes":[{"failed":"again"},{"failed":"one"}]}`

// The keys are "0" and "1". Their digest was worked out by another program.
const keyed = `{"stop":"out_of_calls","calls":1,"total_calls":1,"has_kept_order":true,"key_digest":"KdSx7WUpM56JfaG2IxqQdl/YqGI6Ctz8LhLZzcFpfBk=","planner":{"sizer":{"max_size":1,"typical_gap":1,"accepted_since_failure":1},"trusts_hints":true},"streak":[],"excused":[],"outcomes":[{"succeeded":0},{"unsettled":"not_applied"}]}`

fn read(text: Str) -> Report<Int, Text> { json.decode_saved<Report<Int, Text>>(text) }

test "a job goes on from saved text in which a probe is in doubt" {
  var report = read(probing)
  batches.resume(
    positions(5),
    edit report,
    Options { max_calls: 1, keep_order: false },
    accept,
    :applied([7]),
  )
  expect report.outcomes
    == [:succeeded(0), :failed("one"), :failed("two"), :succeeded(30), :succeeded(7)]
  expect report.total_calls == 5
}

fn key_of(item: Int) -> Text { "{item}" }

test "a job with keys goes on from saved text that has their digest" {
  var report = read(keyed)
  batches.resume(positions(2), edit report, plenty, accept, key_of: key_of)
  expect report.results() == [(0, 0), (1, 10)]
}

test "text with no digest opens as a job without keys" {
  var report = read(each(searching, probing, given_up, retried))
  items = positions(report.outcomes.size)
  expect batches.resume(items, edit report, plenty, accept, key_of: key_of) fails :unexpected_keys
}

test "the items that saved text calls excused are its suspects" {
  expect read(probing).suspects().into_list() == [("one", [1]), ("two", [2])]
  expect read(given_up).suspects().into_list() == [("zero", [0]), ("one", [1])]
  expect read(searching).suspects().is_empty()
}

test "text that's cut short anywhere is refused" {
  text = each(searching, probing, given_up, retried, keyed)
  expect json.encode(read(text)) == text
  for size in 0..text.size { expect read(text[..size]) fails json.Error { .. } }
}

test "text that isn't a report is refused" {
  text: Text = each(
    "hello",
    "null",
    "[]",
    `{}`,
    "[".repeat(10_000),
    searching + searching,
    searching.replace(`,"trusts_hints":true`, ""),
    searching.replace(`"search"`, `"research"`),
    searching.replace(`"succeeded":10`, `"succeeded":"ten"`),
    searching.replace(`"max_size":8`, `"max_size":0`),
    searching.replace(`"streak":[2]`, `"streak":[-1]`),
    keyed.replace("KdSx", ""),
  )

  expect read(text) fails json.Error { .. }
}

fn check_contradiction(text: Str, part: Str, changed: Str) {
  expect read(text.replace(part, changed)) fails problem
    and "{problem}".contains("contradict itself")
}

test "a reason to stop that doesn't fit the outcomes is refused" {
  check_contradiction(searching, `"out_of_calls"`, `"finished"`)
  check_contradiction(searching, `"out_of_calls"`, `{"unknown":"late"}`)
  check_contradiction(searching, `"out_of_calls"`, `{"general_failure":"bad"}`)
  check_contradiction(probing, `"unknown"`, `"unavailable"`)
  check_contradiction(
    probing,
    `"unknown":"late"`,
    `"wrong_result_count":{"expected":2,"returned":0}`,
  )
  check_contradiction(
    probing,
    `"unknown":"late"`,
    `"wrong_result_count":{"expected":1,"returned":1}`,
  )
  check_contradiction(probing, `"start":4,"end":5`, `"start":3,"end":4`)
  check_contradiction(probing, `"end":5`, `"end":6`)
  check_contradiction(given_up, `{"general_failure":"one"}`, `{"general_failure":"zero"}`)
  check_contradiction(given_up, `{"general_failure":"one"}`, `"out_of_calls"`)
}

test "counts of calls that can't be true are refused" {
  check_contradiction(searching, `"calls":4`, `"calls":5`)
  check_contradiction(searching, `calls":4`, `calls":2`)
  check_contradiction(searching, `"total_calls":4`, `"total_calls":9223372036854775807`)
  check_contradiction(probing, `"calls":4`, `"calls":0`)
  check_contradiction(retried, `"total_calls":3`, `"total_calls":2`)
}

test "a report is read with the fewest calls that could have led to it, and not with one less" {
  // The first needs a success, a lone rejection and the rejection that began its search. The second
  // needs a success, two lone rejections and the lost reply. The last needs a lone rejection of
  // each item, and another of the one that was named.
  (text, fewest) = each((searching, 3), (probing, 4), (given_up, 2), (retried, 3))
  report = read(text)
  counts = "\"calls\":{report.calls},\"total_calls\":{report.total_calls}"
  expect read(text.replace(counts, "\"calls\":1,\"total_calls\":{fewest}")).total_calls == fewest
  check_contradiction(text, counts, "\"calls\":1,\"total_calls\":{fewest - 1}")
}

test "a streak or an order that doesn't fit the outcomes is refused" {
  for streak in ["[]", "[1]", "[3]", "[8]", "[2,2]"] {
    check_contradiction(searching, "[2]", streak)
  }

  check_contradiction(searching, `"excused":[]`, `"excused":[[2,"bad"]]`)
  check_contradiction(searching, `{"succeeded":0}`, `{"unsettled":"not_applied"}`)
  check_contradiction(probing, `[1,"one"],`, "")
  check_contradiction(probing, `[1,"one"],`, `[0,"zero"],[1,"one"],`)
  check_contradiction(probing, `{"succeeded":0}`, `{"failed":"bad"}`)
  check_contradiction(probing, `"has_kept_order":false`, `"has_kept_order":true`)
  check_contradiction(retried, `"has_kept_order":false`, `"has_kept_order":true`)
}

test "a search or a size that doesn't fit the outcomes is refused" {
  check_contradiction(searching, `"end":7`, `"end":9`)
  check_contradiction(searching, `"start":3`, `"start":2`)
  check_contradiction(searching, `"start":3`, `"start":8`)
  check_contradiction(searching, `"suspect":4`, `"suspect":1`)
  check_contradiction(searching, `"typical_gap":4`, `"typical_gap":9`)
  check_contradiction(searching, `"accepted_since_failure":0`, `"accepted_since_failure":3`)
}

test "a hint outside its search is refused in the words of the saved text" {
  expect read(searching.replace(`"suspect":4`, `"suspect":7`)) fails problem
    and "{problem}" == `"planner.search": breaks a rule on "end" and "suspect"`
}

fn with_digits_changed(text: Str, edit rng: random.Rng) -> Text {
  var changed = ""
  for char in text.chars {
    if char.is_digit() and rng.below(8) == 0 {
      changed.add_int(if rng.below(10) == 0 { 1 << 56 } else { rng.below(10) })
    } else {
      changed.push_char(char)
    }
  }

  changed
}

test "whatever numbers are changed, a report that's read can be resumed to its end" (seed: Int) {
  var rng = random.new(seed)
  for text in [searching, probing, given_up, retried] {
    var report = read(with_digits_changed(text, edit rng)) catch _ { continue }
    before = copy report.outcomes
    finding: Finding<Int>? = if report.stop is :unknown(_) { :not_applied } else { none }
    options = Options { max_calls: ample_budget(before.size, none), keep_order: false }
    batches.resume(positions(before.size), edit report, options, batch => {
      expect batch.all(item => before[item] is :unsettled(_))
      reject_if_any(batch, item => item == 4)
    }, finding)

    expect report.stop is :finished
  }
}
