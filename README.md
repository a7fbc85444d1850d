# batches
One bad row can make a bulk import reject a thousand good ones. This package takes your items and a function that accepts or rejects a whole batch. It splits the rejected batches to find the culprits, gets the rest through, and tells you how every item ended, within a budget of calls.

Add it with `stet add DIR local/batches`, where DIR is this folder.

```stet
import local/batches { Answer, Options }

// Applies all of a batch, or none of it.
fn parse_all(rows: [Text]) -> Answer<Int, Text> {
  var numbers = List<Int>()
  for index, row in rows {
    numbers.push(row.to_int() else return :rejected_at(index, "not a number"))
  }

  :accepted(numbers)
}

fn main() {
  rows: List<Text> = ["10", "20", "thirty", "40"]
  report = batches.run(rows, Options { max_calls: 50, keep_order: true }, parse_all)

  for (position, number) in report.results() { Console.print("row {position} is {number}") }
  for cause, positions in report.failures() { Console.print("{cause}: rows {positions}") }
  if report.stop is not :finished {
    unsettled = report.unsettled()
    Console.print("Stopped early: {report.stop}")
    Console.print("Retry {unsettled.not_applied}, and look up {unsettled.maybe_applied}")
  }
}
```
```
row 0 is 10
row 1 is 20
row 3 is 40
not a number: rows [2]
```
demo/main.stet is a fuller example, which turns a table's errors into answers.

## Your function's answer
The function may be a closure, wait and use ports. It can't fail, since you'd lose the report, so catch its failures and answer with one of these. Results and causes are types of your own. Keep row numbers out of a cause, so that equal causes are grouped. A closure that builds its own answers has to name the types, as in `batches.run<Row, Id, Problem>(…)`.

| Answer | Meaning | What happens |
|-|-|-|
| `:accepted(results)` | All were applied. There's one result for each, in order. | They succeed. |
| `:rejected(cause)` | None were applied, because of something in the batch. | The batch is split. An item that was alone fails. |
| `:rejected_at(index, cause)` | The same, with a hint. The index is into this batch, from 0. | That item is tried alone, after those before it. |
| `:unavailable(cause)` | None were applied, and they aren't at fault. | The run stops. |
| `:unknown(cause)` | They may have been applied, as after a timeout. | The run stops, and they're marked as maybe applied. |

## Options
| Option | Default | Meaning |
|-|-|-|
| `max_calls` | required | The most times that your function is called. |
| `keep_order` | required | Whether items have to be applied in input order. If not, a long stretch of bad items can be told from an outage. |
| `max_batch_size` | none | The most items in a batch. Set it if your service has a limit, since a run doesn't learn one, and takes several times the calls without it. |
| `give_up_after` | 20 | How many items in a row have to fail alone for the failures to look general. With `none`, every item is tried. |

When failures look general, a run that keeps the order stops at once. Any other first tries up to eight items spread over the rest of the list, and carries on if one is accepted. If it stops, the items of that streak are unsettled and not failed. If they really are bad, run them again with a larger `give_up_after`, or `none`.

The first batch is as large as it may be. Batches then shrink as failures come closer together, and double while none do. One bad item in a thousand takes at most 20 calls, or 9 with a right hint. In the tests, scattered failures take at least a fifth fewer calls than plain halving, and under 1.2 calls an item even when half are bad.

## The report
Positions are indexes into your list.

| | |
|-|-|
| `outcomes` | For each item, in input order: `:succeeded(result)`, `:failed(cause)` or `:unsettled(effect)`. |
| `results()` | The position and result of each item that succeeded, in input order. |
| `failures()` | A Map from each cause to the positions of its items. |
| `unsettled()` | The positions that are `not_applied`, which are safe to run again, and those that are `maybe_applied`, which you should look up first. |
| `calls` | How many calls were made. |
| `stop` | `:finished`, `:out_of_calls`, `:general_failure(cause)`, `:unavailable(cause)`, `:unknown(cause)` or `:wrong_result_count(counts)`. It prints as a message. |

## What's proved
These hold for any list and options, whatever your function answers.

**The calls**
- Your function is never called more often than the budget allows, and `calls` is the true count.
- Each batch is a run of neighboring items from your list, no larger than `max_batch_size`.
- With `keep_order`, items are applied in input order, and a batch is only sent once each item before it has succeeded or been rejected alone.
- An item that was applied, may have been, or was rejected alone is never submitted again.
- A run ends, and doesn't panic, as long as your function returns and there's enough memory.
- A budget of `n * (log2(b) + 2)` is *ample*: it never runs out. Here `n` is the number of items, `b` is the smaller of `n` and `max_batch_size`, and the logarithm is rounded down. That's only a ceiling, and most runs take far fewer calls.

**The outcomes**
- Each item ends with exactly one.
- An item succeeds exactly when a batch with it was accepted with a result for each item, and it gets the result in its own place.
- An item fails only if it was rejected alone, and has the cause that was given then.
- If at least `give_up_after` items were rejected alone since a batch last succeeded, none of those is blamed, whatever stopped the run. Every other item that was rejected alone is.
- An item that was applied, or may have been, is never reported as `not_applied`.
- `results()`, `failures()` and `unsettled()` list just the items that `outcomes` says they should, each once, and each list of positions is in input order.

**The reason for stopping**
- No call follows `:unavailable`, `:unknown` or the wrong number of results. `stop` then gives that very answer, even if it came while items further on were being tried, and never gives one that didn't come.
- Some item is `maybe_applied` exactly when `stop` is `:unknown` or `:wrong_result_count`.
- `stop` is `:finished` exactly when no item is unsettled, and is only `:out_of_calls` when they've all been used.
- A run gives up once `give_up_after` items in a row have failed alone, or eight more without `keep_order`. It only says `:general_failure` then, or when it ran out of items for those eight, and it gives the last call's cause.

**With an ample budget,** two more hold for particular functions:
- Say that yours rejects just the batches that have a bad item, with any hints, and accepts the rest with a result for each item. If there are fewer bad items than `give_up_after`, or that's `none`, every good item succeeds and every bad one fails.
- If yours rejects everything, and there are at least `give_up_after` items, the run says `:general_failure` and they're all `not_applied`.

### Where the proofs stop
- They're checked for Int items, Int results and Text causes, with a function that may answer anything (proved.stet). The same code runs for your types.
- They take your function's word for what it applied, and are about one run. Equal items at different positions are different items.
- An outage that's answered with `:rejected` can get good items blamed, and the run may still say `:finished`. That happens if the outage, the list or the budget ends before `give_up_after` items have failed alone, or if the outage ends while items further on are being tried. Answer `:unavailable` when you can tell.

## What's only tested
- The numbers of calls under Options, with right, wrong and no hints, and how batches shrink and grow.
- Which items are tried further on, and that those get a run past a long stretch of bad items.
- That running the `not_applied` items again loses none and applies none twice, when replies can be lost. With `keep_order`, none of them comes before an item that was applied.
- The order of the causes in `failures()`, and the messages that `stop` prints.
- That the package's own work grows in proportion to the list. Five million items take it under a second.
