# batches
One bad row can make a bulk import reject a thousand good ones. This package takes your items and a function that accepts or rejects a whole batch. It splits the rejected batches to find the culprits, gets the rest through, and tells you how every item ended, within a budget of calls.

Add it with `stet add DIR local/batches`, where DIR is this folder.

```stet
import local/batches { Answer, Options }

// Applies all of a batch, or none of it.
fn parse_all(rows: [Text]) -> Answer<Int, Text> {
  var numbers = List<Int>()
  for index, row in rows {
    numbers.push(row.to_int() else return :rejected_at(index, "not a number"))
  }

  :accepted(numbers)
}

fn main() {
  rows: List<Text> = ["10", "20", "thirty", "40"]
  report = batches.run(rows, Options { max_calls: 50, keep_order: true }, parse_all)

  for (position, number) in report.results() { Console.print("row {position} is {number}") }
  for cause, positions in report.failures() { Console.print("{cause}: rows {positions}") }
  if report.stop is not :finished {
    unsettled = report.unsettled()
    Console.print("Stopped early: {report.stop}")
    Console.print("Retry {unsettled.not_applied}, and look up {unsettled.maybe_applied}")
  }
}
```
```
row 0 is 10
row 1 is 20
row 3 is 40
not a number: rows [2]
```
demo/main.stet is a fuller example, which turns a table's errors into answers.

## Your function's answer
The function may be a closure, wait and use ports. It can't fail, since you'd lose the report, so catch its failures and answer with one of these. Results and causes are types of your own. Keep row numbers out of a cause, so that equal causes are grouped. A closure that builds its own answers has to name the types, as in `batches.run<Row, Id, Problem>(…)`.

| Answer | Meaning | What happens |
|-|-|-|
| `:accepted(results)` | All were applied. There's one result for each, in order. | They succeed. |
| `:rejected(cause)` | None were applied, because of something in the batch. | The batch is split. An item that was alone fails. |
| `:rejected_at(index, cause)` | The same, with a hint. The index is into this batch, from 0. | That item is tried alone, after those before it. |
| `:unavailable(cause)` | None were applied, and they aren't at fault. | The run stops. |
| `:unknown(cause)` | They may have been applied, as after a timeout. | The run stops, and they're marked as maybe applied. |

## Options
| Option | Default | Meaning |
|-|-|-|
| `max_calls` | required | The most times that your function is called. |
| `keep_order` | required | Whether items have to be applied in input order. If not, a long stretch of bad items can be told from an outage. |
| `max_batch_size` | none | The most items in a batch. Set it if your service has a limit. |
| `give_up_after` | 20 | How many items in a row have to fail alone for the failures to look general. With `none`, every item is tried. |

When failures look general, a run that keeps the order stops at once. Any other first tries up to eight items spread over the rest of the list, and carries on if one is accepted. If it stops, the items of that streak are unsettled and not failed. If they really are bad, run them again with a larger `give_up_after`, or `none`.

The first batch is as large as it may be. Batches then shrink as failures come closer together, and double while none do. One bad item in a thousand takes at most 20 calls, or 9 with a right hint. In the tests, scattered failures take at least a fifth fewer calls than plain halving, and under 1.2 calls an item even when half are bad.

## The report
Positions are indexes into your list.

| | |
|-|-|
| `outcomes` | For each item, in input order: `:succeeded(result)`, `:failed(cause)` or `:unsettled(effect)`. |
| `results()` | The position and result of each item that succeeded, in input order. |
| `failures()` | A Map from each cause to the positions of its items. |
| `unsettled()` | The positions that are `not_applied`, which are safe to run again, and those that are `maybe_applied`, which you should look up first. |
| `calls` | How many calls were made. |
| `stop` | `:finished`, `:out_of_calls`, `:general_failure(cause)`, `:unavailable(cause)`, `:unknown(cause)` or `:wrong_result_count(counts)`. It prints as a message. |

## What's proved
These hold for any list and options, whatever your function answers:
- Each item ends with exactly one outcome, and none is unsettled if the run says that it finished.
- An item succeeds exactly when a batch with it was accepted with a result for each item, and it gets the result in its own place.
- An item fails only if it was rejected alone, and has the cause that was given then.
- An item that was applied, or may have been, is never submitted again, and is never reported as `not_applied`.
- The budget is never exceeded, `calls` is the true count, and a run is only out of calls when it has used them all.
- No batch is larger than `max_batch_size`, and with `keep_order`, items are applied in input order.
- A run ends if your function returns.
- `results()`, `failures()` and `unsettled()` list just the items that `outcomes` says they should.

The proofs are checked for Int items, Int results and Text causes (proved.stet). They speak of a batch by its positions, and take your function's word for what it applied.

## What's only tested
- That the good items do get through, and the bad ones are found: for every choice of bad items among ten, and for lists of up to five million, which take the package well under a second.
- That your function is handed the items at those positions, and that `stop` gives the right reason in the other cases.
- When failures look general, and that the blame for them is taken back, and no other.
- The numbers of calls above, with right, wrong and no hints.
- The order within `failures()`.
- That nothing panics. Indexes and sums that aren't proved are checked at run time.
