// A batch function for the tests. Its items are their own positions, and it keeps each batch.

import batches { Answer, BatchSize, Finding, Options, Refusal, Report }
import json

pub const plenty = Options { max_calls: 1_000_000, keep_order: true }
pub const any_order = Options { ..plenty, keep_order: false }
pub const singly_in_order = Options { ..plenty, max_batch_size: 1 }
pub const singly_in_any_order = Options { ..any_order, max_batch_size: 1 }

pub data Import { report: Report<Int, Text>, submitted: List<List<Int>> }

pub fn positions(count: Size) -> List<Int> { List.filled_by(count, position => position) }

// The budget that README.md says is always enough.
pub fn ample_budget(count: Size, max_batch_size: BatchSize?) -> Size {
  first_batch_size = min(count, max_batch_size else count)
  log2 = first_batch_size.to_radix(2, 1).size - 1
  count * (log2 + 2)
}

pub fn import_with(
  count: Size,
  options: Options,
  answer: fn([Int]) -> Answer<Int, Text>,
) -> Import {
  var submitted = List<List<Int>>()
  report = batches.run(positions(count), options, batch => {
    submitted.push(copy batch)
    answer(batch)
  })

  Import { report, submitted }
}

// Afterward, `submitted` has just this run's batches.
pub fn Import.resume(
  edit self,
  options: Options,
  answer: fn([Int]) -> Answer<Int, Text>,
  finding: Finding<Int>? = none,
  retry: [Int] = [],
) {
  @submitted.clear()
  batches.resume(positions(@report.outcomes.size), edit @report, options, batch => {
    @submitted.push(copy batch)
    answer(batch)
  }, finding, retry)
}

// Resumes a job and returns any refusal. It checks that no call is made, and that a refusal changes
// nothing.
pub fn refusal_of<Item>(
  items: [Item],
  edit report: Report<Int, Text>,
  key_of: (fn(Item) -> Text)?,
  options: Options = singly_in_any_order,
  finding: Finding<Int>? = none,
  retry: [Int] = [],
) -> Refusal? {
  before = copy report
  batches.resume(
    items,
    edit report,
    options,
    _ => panic("no call is made"),
    finding,
    retry,
    key_of,
  ) catch refusal {
    expect report == before
    return refusal
  }

  none
}

pub fn Import.refusal(
  edit self,
  options: Options,
  finding: Finding<Int>? = none,
  retry: [Int] = [],
) -> Refusal? {
  refusal_of(positions(@report.outcomes.size), edit @report, key_of: none, options, finding, retry)
}

// Returns what another process would read.
pub fn read_back(report: Report<Int, Text>) -> Report<Int, Text> {
  read = json.decode_saved<Report<Int, Text>>(json.encode(report))
  expect read == report
  read
}

// An item's result is ten times the item.
pub fn accept(batch: [Int]) -> Answer<Int, Text> { :accepted(batch.map(item => item * 10)) }

pub fn reject_if_any(batch: [Int], is_bad: fn(Int) -> Bool) -> Answer<Int, Text> {
  if batch.any(is_bad) { :rejected("bad") } else { accept(batch) }
}

// Items 0 and 4 are bad, and the hint is at the first of them in the batch.
pub fn hint_at_culprit(batch: [Int]) -> Answer<Int, Text> {
  :rejected_at(batch.find_where(item => item == 0 or item == 4) else return accept(batch), "bad")
}

pub fn import_rejecting(count: Size, options: Options, is_bad: fn(Int) -> Bool) -> Import {
  import_with(count, options, batch => reject_if_any(batch, is_bad))
}

// Whether the run finished with just the bad items failed, and the right result for each other one.
pub fn Import.isolated(self, is_bad: fn(Int) -> Bool) -> Bool {
  @report.stop is :finished and positions(@report.outcomes.size).all(item => {
    @report.outcomes[item] == if is_bad(item) { :failed("bad") } else { :succeeded(item * 10) }
  })
}

// Like import_rejecting, but `hint` picks an index in each batch that's rejected.
pub fn import_hinting(
  count: Size,
  options: Options,
  is_bad: fn(Int) -> Bool,
  hint: fn([Int]) -> Int,
) -> Import {
  import_with(count, options, batch => if batch.any(is_bad) {
    :rejected_at(hint(batch), "bad")
  } else {
    accept(batch)
  })
}
