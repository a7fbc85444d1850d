// Jobs whose items have keys.

import batches { Answer, Finding, Mismatch, Options, Report }
import json
import random
import ./importer { plenty, read_back, refusal_of, singly_in_any_order }

data Row { key: Text, is_bad: Bool = false }

fn row_key(row: Row) -> Text { row.key }

fn rows_of(keys: [Text]) -> List<Row> { keys.map(key => Row { key }) }

fn answer(batch: [Row]) -> Answer<Int, Text> {
  if batch.any(row => row.is_bad) { :rejected("bad") } else { :accepted(batch.map(_ => 1)) }
}

// Returns the keys of the rows that were submitted.
fn resume_with_keys(rows: [Row], edit report: Report<Int, Text>, retry: [Int] = []) -> List<Text> {
  var submitted = List<Text>()
  batches.resume(rows, edit report, singly_in_any_order, batch => {
    submitted.append(batch.map(row_key))
    answer(batch)
  }, retry: retry, key_of: row_key)

  submitted
}

test "a saved job only goes on with the same keys in the same order" {
  rows = rows_of(["a", "b", "c", "d"])
  var report =
    read_back(batches.run(rows, Options { ..singly_in_any_order, max_calls: 2 }, answer, row_key))
  expect refusal_of(rows_of(["d", "c", "b", "a"]), edit report, row_key) == :wrong_keys
  expect refusal_of(rows_of(["a", "b", "d", "c"]), edit report, row_key) == :wrong_keys
  expect refusal_of(rows_of(["a", "b", "c", "e"]), edit report, row_key) == :wrong_keys
  expect refusal_of(rows, edit report, key_of: none) == :keys_needed
  expect refusal_of(rows[..3], edit report, row_key)
    == :wrong_item_count(Mismatch { expected: 4, given: 3 })

  expect resume_with_keys(rows, edit report) == ["c", "d"]
  expect report.stop is :finished and report.total_calls == 4
}

test "keys that only differ in where one ends are refused" {
  var report = batches.run(rows_of(["ab", "c"]), singly_in_any_order, answer, row_key)
  expect refusal_of(rows_of(["a", "bc"]), edit report, row_key) == :wrong_keys
}

test "keys are compared byte for byte, so items with equal ones can swap places" {
  var rows = rows_of(["a", "a", "\u{e9}"])
  var report = batches.run(rows, Options { ..singly_in_any_order, max_calls: 1 }, answer, row_key)
  expect refusal_of(rows_of(["a", "a", "e\u{301}"]), edit report, row_key) == :wrong_keys

  rows.swap(0, 1)
  expect resume_with_keys(rows, edit report) == ["a", "\u{e9}"] and report.stop is :finished
}

test "a job has keys from its start or never, even if its list is empty" {
  rows = rows_of(each([], [""], ["a", "b"]))
  var without_keys = read_back(batches.run(rows, singly_in_any_order, answer))
  expect refusal_of(rows, edit without_keys, row_key) == :unexpected_keys

  var with_keys = read_back(batches.run(rows, singly_in_any_order, answer, row_key))
  expect refusal_of(rows, edit with_keys, key_of: none) == :keys_needed
}

test "the refusal for the keys comes before those for the order, the finding and named items" {
  var report = batches.run<Row, Int, Text>(
    rows_of(["a", "b"]),
    singly_in_any_order,
    _ => :unknown("late"),
    row_key,
  )
  options = Options { ..singly_in_any_order, keep_order: each(false, true) }
  finding: Finding<Int>? = each(none, :applied([]), :not_applied)
  retry: List<Int> = each([], [2])
  expect refusal_of(rows_of(["b", "a"]), edit report, row_key, options, finding, retry)
    == :wrong_keys
}

test "a corrected item has to keep its key" {
  var rows = rows_of(["a", "b", "c", "d"])
  rows[2].is_bad = true
  var report = batches.run(rows, singly_in_any_order, answer, row_key)
  expect report.stop is :finished and report.calls == 4

  expect refusal_of(rows_of(["a", "b", "e", "d"]), edit report, row_key, retry: [2]) == :wrong_keys

  rows[2].is_bad = false
  expect resume_with_keys(rows, edit report, retry: [2]) == ["c"] and report.results().size == 4
}

// Lists of these run together in many ways, whether they're joined bare, with a separator or with
// their lengths.
const awkward_keys: List<Text> = [
  "",
  "a",
  "aa",
  "A",
  "a ",
  ",",
  "a,",
  "\n",
  "\u{0}",
  "1",
  "1a",
  "\u{1}a",
]

test "each pair of awkward keys resumes its own job, and no other" {
  lists = awkward_keys.flat_map(first => awkward_keys.map(second => rows_of([first, second])))
  started = lists[each(0..lists.size)]
  var report = batches.run(started, singly_in_any_order, answer, row_key)
  for rows in lists {
    expect refusal_of(rows, edit report, row_key)
      == if rows == started { none } else { :wrong_keys }
  }
}

// Returns the list as it was, or with two rows swapped, or with one key changed.
fn read_again(rows: [Row], edit rng: random.Rng) -> List<Row> {
  var again = copy rows
  match rng.below(3) {
    0 => again.swap(rng.below(rows.size), rng.below(rows.size))
    1 => again[rng.below(rows.size)].key.add("x")
    else => {}
  }

  again
}

test "however the list changes between runs, each key is applied once" (
  keys: List<Text>,
  seed: Int,
) {
  var rng = random.new(seed), applied = List<Text>()
  rows = rows_of(keys + ["last"])
  options = Options { ..plenty, max_calls: 1, max_batch_size: 1 + rng.below(4) }
  var report = batches.run(rows, Options { ..options, max_calls: 0 }, answer, row_key)
  while report.stop is not :finished {
    if rng.below(2) == 0 { report = read_back(report) }
    given = read_again(rows, edit rng)
    if given == rows {
      batches.resume(given, edit report, options, batch => {
        applied.append(batch.map(row_key))
        answer(batch)
      }, key_of: row_key)
    } else {
      expect refusal_of(given, edit report, row_key, options) == :wrong_keys
    }
  }

  expect applied == rows.map(row_key)
}

test "the saved text doesn't hold the keys" {
  text = json.encode(batches.run(rows_of(["secret"]), singly_in_any_order, answer, row_key))
  expect not text.contains("secret")
}
