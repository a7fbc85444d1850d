# batches
One bad row can make a bulk import reject a thousand good ones. This package takes your items and a function that accepts or rejects a whole batch. It splits the rejected batches to find the culprits, gets the rest through, and tells you how every item ended, within a budget of calls. If a run stops early, you can save its report and resume from it. Once you've corrected the bad rows, the same job can try them again.

Add it with `stet add DIR local/batches`, where DIR is this folder.

```stet
import local/batches { Answer, Options }

// Applies all of a batch, or none of it.
fn parse_all(rows: [Text]) -> Answer<Int, Text> {
  var numbers = List<Int>()
  for index, row in rows {
    numbers.push(row.to_int() else return :rejected_at(index, "not a number"))
  }

  :accepted(numbers)
}

fn main() {
  rows: List<Text> = ["10", "20", "thirty", "40"]
  report = batches.run(rows, Options { max_calls: 50, keep_order: true }, parse_all)

  for (position, number) in report.results() { Console.print("row {position} is {number}") }
  for cause, positions in report.failures() { Console.print("{cause}: rows {positions}") }
  for cause, positions in report.suspects() { Console.print("{cause}, perhaps: rows {positions}") }
  if report.stop is not :finished {
    unsettled = report.unsettled()
    Console.print("Stopped early: {report.stop}")
    Console.print("Left to do: {unsettled.not_applied}. In doubt: {unsettled.maybe_applied}")
  }
}
```
```
row 0 is 10
row 1 is 20
row 3 is 40
not a number: rows [2]
```
demo/main.stet is a fuller example, which turns a table's errors into answers.

## Your function's answer
The function may be a closure, wait and use ports. It can't fail, since you'd lose the report, so catch its failures and answer with one of these. Results and causes are types of your own. Keep row numbers out of a cause, so that equal causes are grouped. A closure that builds its own answers has to name the types, as in `batches.run<Row, Id, Problem>(…)`.

| Answer | Meaning | What happens |
|-|-|-|
| `:accepted(results)` | All were applied. There's one result for each, in order. | They succeed. |
| `:rejected(cause)` | None were applied, because of something in the batch. | The batch is split. An item that was alone fails. |
| `:rejected_at(index, cause)` | The same, with a hint. The index is into this batch, from 0. | That item is tried alone, after those before it. |
| `:unavailable(cause)` | None were applied, and they aren't at fault. | The run stops. |
| `:unknown(cause)` | They may have been applied, as after a timeout. | The run stops, and they're marked as maybe applied. |

## Options
| Option | Default | Meaning |
|-|-|-|
| `max_calls` | required | The most times that your function is called in this run. |
| `keep_order` | required | Whether items have to be applied in input order. If not, a long stretch of bad items can be told from an outage. |
| `max_batch_size` | none | The most items in a batch. Set it if your service has a limit, since a run doesn't learn one, and takes several times the calls without it. |
| `give_up_after` | 20 | How many items in a row have to fail alone for the failures to look general. With `none`, every item is tried. |

When failures look general, a run that keeps the order stops at once. Any other first tries up to eight items spread over the rest of the list, and carries on if one is accepted. If it stops, the items of that streak are unsettled and not failed, and the report lists them as *suspects*. **After a correction or an outage, name the suspects as you resume,** or they can be blamed for their old rejections without being sent again. Or else, if they really are bad, resume with a larger `give_up_after`, or `none`.

The first batch is as large as it may be. Batches then shrink as failures come closer together, and double while none do. One bad item in a thousand takes at most 20 calls, or 9 with a right hint. In the tests, scattered failures take at least a fifth fewer calls than plain halving, and under 1.2 calls an item even when half are bad.

## The report
Positions are indexes into your list. Its fields are read-only.

| | |
|-|-|
| `outcomes` | For each item, in input order: `:succeeded(result)`, `:failed(cause)` or `:unsettled(effect)`. |
| `results()` | The position and result of each item that succeeded, in input order. |
| `failures()` | A Map from each cause to the positions of its items. |
| `suspects()` | The items that were rejected alone, and are only `not_applied` because their streak looks general. They're grouped and ordered as in `failures()`. |
| `unsettled()` | The positions that are `not_applied`, which are safe to send again, and those that are `maybe_applied`, which you should look up first. |
| `into_outcomes()` | Gives up the report for its outcomes, if you need to take results that can't be copied. |
| `calls` | How many calls this run made. |
| `total_calls` | How many the whole job has made. |
| `stop` | `:finished`, `:out_of_calls`, `:general_failure(cause)`, `:unavailable(cause)`, `:unknown(cause)` or `:wrong_result_count(counts)`. It prints as a message. |

## Resuming and saving
A *job* is a run and the runs that resume it. `resume` takes the same whole list and the last report, and replaces that report with a new one on the whole list. This program, demo/saving.stet, makes one run each time that it's started:

```stet
import local/batches { Answer, Options, Report }
import io
import json

data Row { id: Text, amount: Text }

fn row_key(row: Row) -> Text { row.id }

const options = Options { max_calls: 2, keep_order: true, max_batch_size: 1 }
const report_file: Path = "job.json"
const mark_file: Path = "job.under-way"

data RecordLost {}

RecordLost is Shown {
  fn text(self) -> LogLine {
    "a run's record was lost, unless that run is still under way"
  }
}

// Starts the job, or goes on with it. The job is marked as under way until the new report is saved.
fn run_once(rows: [Row], apply: fn([Row]) -> Answer<Int, Text>) -> Report<Int, Text> {
  io.save_new(mark_file, "") catch io.Error { reason: :exists, .. } { fail RecordLost {} }
  report = next_report(rows, apply) catch problem {
    io.remove(mark_file)
    fail problem
  }

  io.save(report_file, json.encode(report))
  io.remove(mark_file)
  report
}

// This only fails before any call is made: on a refusal, or if the last report can't be read.
fn next_report(rows: [Row], apply: fn([Row]) -> Answer<Int, Text>) -> Report<Int, Text> {
  if not io.exists(report_file) { return batches.run(rows, options, apply, key_of: row_key) }

  var report = json.decode_saved<Report<Int, Text>>(io.read(report_file))
  batches.resume(rows, edit report, options, apply, key_of: row_key)
  report
}

fn parse_amounts(rows: [Row]) -> Answer<Int, Text> {
  var amounts = List<Int>()
  for row in rows {
    amounts.push(row.amount.to_int() else return :rejected("not a number"))
  }

  :accepted(amounts)
}

fn main() {
  rows = List.filled_by(6, number => Row { id: "row {number}", amount: "{number}0" })
  report = run_once(rows, parse_amounts)
  Console.print("{report.stop}, after {report.total_calls} calls")
}
```
Three starts print:
```
the budget of calls ran out, after 2 calls
the budget of calls ran out, after 4 calls
every item is settled, after 6 calls
```

**You have to bring the same items, apart from corrections, and the newest report.** Keys check the items, but nothing checks the report, and an older one would have items applied again.

**A process that dies during a run loses that run's record,** so its last saved report doesn't know what that run applied. That's why the example marks the job as under way, and makes no call if it finds the mark. Don't just remove a mark that's left behind. Once you're sure that no run is going, look up which items went in, remove both files, and start a new job with the rest.

A report is `Json` if your results and causes are. The text doesn't hold your items or their keys. Text that's cut short, isn't a report or contradicts itself fails with a `json.Error`. There's no checksum, so an edit that leaves it consistent isn't noticed.

**What carries over:** the batch size, a search that's under way, the trust in hints, the streak of lone failures and the trying of items further on. So failed items become unsettled if their streak later looks general, and a streak that was left unsettled is blamed once an item further on is accepted. But after `:general_failure` the streak starts from nothing, and its items are tried again. New options hold from the run's first call, and if you raise or lift `max_batch_size`, batches grow from the size that they had reached, as in 10, 20, 40. Resuming a finished job makes no call and changes no outcome, unless you name items to try again.

**If a batch is in doubt,** look up the items in `unsettled().maybe_applied`, and pass what you found as `finding`, the argument after your function. `:applied(results)`, with a result for each item in order, counts as if the batch had been accepted. `:not_applied` counts as if the service had been unavailable. A finding costs no call, and is recorded even with a budget of zero.

### Keys
A list that you read again may come back in another order, which would have some items applied twice and others lost. So give `run` and `resume` a function that returns each item's key, as in `key_of: row_key` with `fn row_key(row: Row) -> Text { row.id }`. It has to be a named function, and not a closure. A job is then only resumed with the same keys in the same order. The report keeps their SHA-256 digest, and not the keys.

- **Without keys there's no check.** A job that started without them can't take them up, and text that was saved before there were keys opens as such a job.
- **Items with equal keys can swap places unnoticed.**
- **A correction mustn't change a key,** or the list is refused. So use something like a row's id, and not what you may have to correct.

### Trying corrected items again
Put the corrected items in their old places, and name their positions in `retry` as you resume. The job may have finished or not.

```stet
fn main() {
  var rows: List<Text> = ["10", "20", "thirty", "40"]
  options = Options { max_calls: 50, keep_order: false }
  var report = batches.run(rows, options, parse_all)
  for cause, positions in report.failures() { Console.print("{cause}: rows {positions}") }

  rows[2] = "30"
  batches.resume(rows, edit report, options, parse_all, retry: [2])
  for (position, number) in report.results() { Console.print("row {position} is {number}") }
}
```
```
not a number: rows [2]
row 0 is 10
row 1 is 20
row 2 is 30
row 3 is 40
```

Each named item goes back to `not_applied`, with any cause forgotten, and leaves the streak of lone failures. It's then submitted like any other item that's left to do. The positions may come in any order, and a repeat counts once. Naming costs no call, is recorded even with a budget of zero, and survives saving.

- **A batch is still a run of neighboring items, so scattered corrections take a call each.** Allow for that in `max_calls`.
- The run can't have `keep_order`, though earlier ones may have, and you can't name an item that was applied.
- Name every item that you correct, and after an outage every suspect, as in `retry: report.suspects().values().flat_map(group => group)`. A suspect is `not_applied`, but can otherwise still be blamed for its old rejection. A job that keeps the order needn't name its suspects, since it only has any after `:general_failure`, and those are sent again.
- A job that had finished starts its streak from nothing. If `give_up_after` named items in a row fail again, that looks general like any other streak.

### Refusals
`resume` fails with a `Refusal` in these cases, and gives the first that applies. It then makes no call, and leaves the report as it was.

| Refusal | Why |
|-|-|
| `:wrong_item_count(counts)` | The list has another length. |
| `:wrong_keys` | The keys aren't those that the job started with, or are in another order. |
| `:keys_needed` | The job has keys, and you gave none. |
| `:unexpected_keys` | You gave keys, and the job has none. |
| `:order_not_kept` | `keep_order` is set, and an earlier run went without it. |
| `:finding_needed` | A batch is in doubt, and you gave no finding. |
| `:nothing_in_doubt` | You gave a finding, and no batch is in doubt. |
| `:wrong_result_count(counts)` | The finding doesn't have one result for each item in doubt. |
| `:no_such_position(position)` | You named a position outside the list. |
| `:retry_breaks_order` | You named items with `keep_order` set, so they could be applied after later ones. |
| `:already_applied(position)` | You named an item that succeeded, or that your finding says was applied. |

## What's proved
These hold for any list and options, whatever your function answers. They're about a first run, until the heading "A resumed run". The *streak* is the items that were rejected alone since a batch last succeeded, and it *looks general* once it has `give_up_after` items.

**The calls**
- Your function is never called more often than the budget allows, and `calls` is the true count.
- Each batch is a run of neighboring items from your list, no larger than `max_batch_size`.
- With `keep_order`, items are applied in input order, and a batch is only sent once each item before it has succeeded or been rejected alone.
- An item that was applied, may have been, or was rejected alone is never submitted again.
- A run ends, and doesn't panic, as long as your function and any `key_of` return and there's enough memory.
- A budget of `n * (log2(b) + 2)` is *ample*: it never runs out. Here `n` is the number of items, `b` is the smaller of `n` and `max_batch_size`, and the logarithm is rounded down. That's only a ceiling, and most runs take far fewer calls.

**The outcomes**
- Each item ends with exactly one.
- An item succeeds exactly when a batch with it was accepted with a result for each item, and it gets the result in its own place.
- An item fails only if it was rejected alone, and has the cause that was given then.
- An item that was rejected alone is blamed, unless it's in a streak that looks general when the run stops, for whatever reason.
- An item that was applied, or may have been, is never reported as `not_applied`.
- `results()`, `failures()` and `unsettled()` list just the items that `outcomes` says they should, each once, and each list of positions is in input order.
- Each item in `suspects()` is `not_applied`, and was rejected alone for the cause that it's listed under. Each is listed once, and each cause's positions are in input order.

**The reason for stopping**
- No call follows `:unavailable`, `:unknown` or the wrong number of results. `stop` then gives that very answer, even if it came while items further on were being tried, and never gives one that didn't come.
- Some item is `maybe_applied` exactly when `stop` is `:unknown` or `:wrong_result_count`.
- `stop` is `:finished` exactly when no item is unsettled, and is only `:out_of_calls` when they've all been used.
- With `keep_order`, a run gives up as soon as its streak looks general. Without it, the run gives up once eight more items have joined that streak.
- `stop` is only `:general_failure` then, or when such a streak leaves no item to try. It gives the last call's cause.

**With an ample budget,** two more hold for particular functions:
- Say that yours rejects just the batches that have a bad item, with any hints, and accepts the rest with a result for each item. If there are fewer bad items than `give_up_after`, or that's `none`, every good item succeeds and every bad one fails.
- If yours rejects everything, and there are at least `give_up_after` items, the run says `:general_failure` and they're all `not_applied`.

**A resumed run**
- It's refused in just the cases under Refusals, and then makes no call and changes nothing.
- It keeps to its own budget and `max_batch_size`, `calls` is its true count, and `total_calls` grows by that. It ends, and doesn't panic short of 2^62 calls in the job.
- It only submits items that were still to do, were found not applied, were named, or were in the streak of a general failure. It submits none again once it may have been applied.
- Such an item succeeds only if this run got it accepted, and fails only if this run got it rejected alone.
- An item that was found applied gets its own result. One that had succeeded keeps its result, and one that's blamed for an earlier rejection has the cause that was given then.
- An item that was rejected alone, and isn't being tried again, is blamed unless it's in a streak that looks general by the new options. A streak that carries over is the one in the report, less any named items. That each run leaves the right streak in its report is only tested.
- `stop` passes on any answer that ends the run, and makes none up. It's `:finished` exactly when no item is unsettled, and tells you exactly when an item is in doubt. It's only `:out_of_calls` when they've all been used, and never with an ample budget.
- Resuming a finished job, with nothing named, makes no call and changes no outcome.

**A whole job,** of any number of runs, with or without keys, and with any options, findings and named items
- An item that succeeded is never submitted again. Nor is one that was reported in doubt, unless you found it not applied.
- An item fails only if it was rejected alone, and has a cause that was given then.
- Once you've named an item, it's never blamed for a rejection from before you named it.
- An item that a report shows as `not_applied` is only blamed later if it's sent again and rejected alone, or that report listed it as a suspect, for that cause.
- If you give keys, only a list whose keys have the same digest as the first run's gets a call. That other keys give another digest is only tested, and rests on SHA-256.

**Saving**
- No text causes a panic, either as it's read or in the run that resumes it.
- The parts that are saved include all that a report needs to be resumed. That they're written and read back unchanged, and aren't refused, is only tested. So the rules of a whole job rest on that test if you save between runs.

### Where the proofs stop
- They're checked for Int items, Int results and Text causes, with a function that may answer anything (proved.stet). The same code runs for your types.
- They take your function's word for what it applied, and yours for what you found.
- They know an item only by its position, and assume that you resume from the newest report. So equal items at different positions are different items, and a list in another order can have an item applied twice, unless its keys show the change.
- An outage that's answered with `:rejected` can get good items blamed, and the run may still say `:finished`. That happens if the outage, the list or the budget ends before `give_up_after` items have failed alone, if the outage ends while items further on are being tried, or if you name part of its streak. Answer `:unavailable` when you can tell.

## What's only tested
- That however a job is cut up by budgets, unavailability, lost replies or saving, it submits the same batches and ends with the same outcomes as one uncut run with the same other options and answers. Only batches that were unavailable or found not applied are repeated. If you name items, that holds from the run that names them until you next name any.
- That a job with `keep_order` keeps the order from one run to the next.
- When a resumed run gives up, and which refusal is given.
- That `suspects()` lists every item of a streak that looks general.
- That the saving example applies no item twice if it's killed, the power or the disk fails, or several copies start at once.
- That a real report's text reads back as that report, and which texts are refused.
- The numbers of calls under Options, with right, wrong and no hints, and how batches shrink and grow, also under a larger limit.
- Which items are tried further on, and that those get a run past a long stretch of bad items.
- That running the `not_applied` items again loses none and applies none twice, when replies can be lost. With `keep_order`, none of them comes before an item that was applied.
- The order of the causes in `failures()` and `suspects()`, and the messages that `stop` prints.
- That the package's own work grows in proportion to the list. Five million items take it under a second, even in runs of 30 calls, and a few seconds to write and read back. Saving, a finding, naming items and resuming after a general failure can each go over the whole list. But naming one item in a finished job doesn't. With keys, every run reads them all, which takes about a fifth of a second for five million short ones.
