# batches
One bad row can make a bulk import reject a thousand good ones. This package takes your items and a function that accepts or rejects a whole batch. It splits the rejected batches to find the bad items, gets the rest through, and tells you how every item ended, within a budget of calls.

## Running a list
In your project, run `stet add DIR local/batches`, where DIR is this folder. Each example here is a whole src/main.stet, which `stet run` starts.

```stet
import local/batches { Answer, Options }

// Applies all of a batch, or none of it.
fn parse_all(rows: [Text]) -> Answer<Int, Text> {
  var numbers = List<Int>()
  for index, row in rows {
    numbers.push(row.to_int() else return :rejected_at(index, "not a number"))
  }

  :accepted(numbers)
}

fn main() {
  rows: List<Text> = ["10", "20", "thirty", "40"]
  report = batches.run(rows, Options { max_calls: 50, keep_order: true }, parse_all)

  for (position, number) in report.results() { Console.print("row {position} is {number}") }
  for cause, positions in report.failures() { Console.print("{cause}: rows {positions}") }
  for cause, positions in report.suspects() { Console.print("{cause}, perhaps: rows {positions}") }
  if report.stop is not :finished {
    unsettled = report.unsettled()
    Console.print("Stopped early: {report.stop}")
    Console.print("Left to do: {unsettled.not_applied}. In doubt: {unsettled.maybe_applied}")
  }
}
```
```
row 0 is 10
row 1 is 20
row 3 is 40
not a number: rows [2]
```
demo/main.stet is a fuller example, which turns a table's errors into answers.

### Your function's answer
Your function may be a closure, wait and use ports. It can't fail, since you'd lose the report, so catch its failures and give one of these answers.

| Answer | Meaning | What happens |
|-|-|-|
| `:accepted(results)` | All were applied, and there's a result for each, in order. | They succeed. With the wrong number of results, it's treated like `:unknown`. |
| `:rejected(cause)` | None were applied, because of something in the batch. | The batch is split. An item that was alone fails. |
| `:rejected_at(index, cause)` | This adds a hint, which is an index into the batch, from 0. | That item is tried alone, after those before it. |
| `:unavailable(cause)` | None were applied, and they aren't at fault. | The run stops. |
| `:unknown(cause)` | They may have been applied, as after a timeout. | The run stops, and they're *in doubt*. |

Results and causes are types of your own. Keep row numbers out of a cause, so that equal causes are grouped. A closure that builds its own answers has to name the types, as in `batches.run<Row, Id, Problem>(…)`.

### Options
| Option | Default | Meaning |
|-|-|-|
| `max_calls` | required | Your function is called at most this many times in the run. |
| `keep_order` | required | If it's true, items are applied in input order. If not, a long stretch of bad items can be told from an outage. |
| `max_batch_size` | `none` | No batch has more items. Set it if your service has a limit, since a run doesn't learn one, and takes several times the calls without it. |
| `give_up_after` | 20 | Failures look general once this many items in a row have failed alone. With `none`, every item is tried. |

The first batch is as large as it may be. Batches then shrink as failures come closer together, and double while none do. One bad item in a thousand takes at most 20 calls, or 9 with a right hint. In the tests, scattered failures take at least a fifth fewer calls than plain halving, and under 1.2 calls an item even when half are bad.

### The report
A position is an index into your list, and every list of positions is in input order. The fields are read-only.

| Name | What it gives |
|-|-|
| `outcomes` | Each item has `:succeeded(result)`, `:failed(cause)` or `:unsettled(effect)`, in input order. |
| `results()` | It lists the position and result of each item that succeeded. |
| `failures()` | It maps each cause to the positions of its items. Causes are in the order of their first items. |
| `suspects()` | It lists the suspects (see below) in the same way. |
| `unsettled()` | Its `not_applied` positions are safe to send again. Its `maybe_applied` ones are in doubt, so look them up first. |
| `into_outcomes()` | It gives up the report for its outcomes, so you can take results that can't be copied. |
| `calls`, `total_calls` | They count the calls of the latest run, and of the whole job. |
| `stop` | It's `:finished`, `:out_of_calls`, `:general_failure(cause)`, `:unavailable(cause)`, `:unknown(cause)` or `:wrong_result_count(counts)`, and prints as a message. |

### When failures look general
The *streak* is the items that were rejected alone since a batch last succeeded, whatever their causes. It *looks general* once it has `give_up_after` items. A run that keeps the order then gives up at once. Any other first tries up to eight items spread over the rest of the list, and carries on if one is accepted.

If a run stops for any reason while its streak looks general, those items are *suspects*. They're `not_applied`, and not failed. If they really are bad, resume with a larger `give_up_after` or `none`, or else the job may give up at the same place every time.

**An outage that's answered with `:rejected` can get good items blamed,** and the run may still say `:finished`. By default that's up to 19 items, or 27 without `keep_order`. It happens if the outage, the list or the budget ends before the streak looks general, if the outage ends while items further on are being tried, or if you retry just part of the streak. Answer `:unavailable` when you can tell.

## Resuming a job
A *job* is a run and the runs that resume it. `resume` takes the same whole list and the last report, and replaces that report with a new one on the whole list. **You have to bring the same items, apart from corrections, and the newest report.** Keys can check the items, but nothing checks the report, and an older one would have items applied again.

The job goes on with all that it has learned, such as its batch size, any search for a bad item and its streak. So failed items become suspects if their streak later looks general, and suspects are blamed once an item further on is accepted. But after `:general_failure` the streak starts from nothing, and its items are tried again. New options hold from the run's first call. If you raise or lift `max_batch_size`, batches grow from the size that they had reached, as in 10, 20, 40.

**If a batch is in doubt,** look up the items in `unsettled().maybe_applied`, and pass what you found as `finding`, the argument after your function. `:applied(results)`, with a result for each item in order, counts as if the batch had been accepted. `:not_applied` counts as if the service had been unavailable. A finding costs no call, and is recorded even with a budget of zero.

### Trying corrected items again
Put the corrected items in their old places, and *name* their positions in `retry` as you resume. The job may have finished or not.

```stet
import local/batches { Answer, Options }

// Applies all of a batch, or none of it.
fn parse_all(rows: [Text]) -> Answer<Int, Text> {
  var numbers = List<Int>()
  for index, row in rows {
    numbers.push(row.to_int() else return :rejected_at(index, "not a number"))
  }

  :accepted(numbers)
}

fn main() {
  var rows: List<Text> = ["10", "20", "thirty", "40"]
  options = Options { max_calls: 50, keep_order: false }
  var report = batches.run(rows, options, parse_all)
  for cause, positions in report.failures() { Console.print("{cause}: rows {positions}") }

  rows[2] = "30"
  batches.resume(rows, edit report, options, parse_all, retry: [2])
  for (position, number) in report.results() { Console.print("row {position} is {number}") }
}
```
```
not a number: rows [2]
row 0 is 10
row 1 is 20
row 2 is 30
row 3 is 40
```

Each named item goes back to `not_applied`, with any cause forgotten, and leaves the streak. The positions may come in any order, and a repeat counts once. Like a finding, naming costs no call and is recorded even with a budget of zero.

- **Name every item that you correct, and after an outage every suspect,** as in `retry: report.suspects().values().flat_map(group => group)`. Otherwise a suspect can be blamed for its old rejection without being sent again. A job that keeps the order needn't name its suspects, since it only has any after `:general_failure`, and those are sent again.
- **A batch is a run of neighboring items, so scattered corrections take a call each.** Allow for that in `max_calls`.
- The run can't have `keep_order`, though earlier ones may have, and you can't name an item that was applied.
- A job that had finished starts its streak from nothing. If `give_up_after` named items in a row fail again, that looks general like any other streak.

### Keys
A list that you read again may come back in another order, which would have some items applied twice and others lost. So give `run` and `resume` a function that returns each item's key, as the next example does with `key_of: row_key`. It has to be a named function, and not a closure. The job is then only resumed with the same keys in the same order. The report keeps just their SHA-256 digest.

- **Without keys there's no check.** A job that started without them can't take them up, and text that was saved before there were keys opens as such a job.
- **Items with equal keys can swap places unnoticed.**
- **A correction mustn't change a key,** or the list is refused, so use something like a row's id.

### Saving a job
A report is `Json` if your results and causes are. The text doesn't hold your items or their keys. Text that's cut short, isn't a report or contradicts itself fails with a `json.Error`. There's no checksum, so an edit that leaves it consistent isn't noticed.

This program, demo/saving.stet, makes one run each time that it's started. It uses two files, so it only builds once you add the second line here to your package.stet:

```
limits src/main.stet
  may edit job.json, job.under-way
```
```stet
import local/batches { Answer, Options, Report }
import io
import json

data Row { id: Text, amount: Text }

fn row_key(row: Row) -> Text { row.id }

const options = Options { max_calls: 2, keep_order: true, max_batch_size: 1 }
const report_file: Path = "job.json"
const mark_file: Path = "job.under-way"

data RecordLost {}

RecordLost is Shown {
  fn text(self) -> LogLine {
    "a run's record was lost, unless that run is still under way"
  }
}

// Starts the job, or goes on with it. The job is marked as under way until the new report is saved.
fn run_once(rows: [Row], apply: fn([Row]) -> Answer<Int, Text>) -> Report<Int, Text> {
  io.save_new(mark_file, "") catch io.Error { reason: :exists, .. } { fail RecordLost {} }
  report = next_report(rows, apply) catch problem {
    io.remove(mark_file)
    fail problem
  }

  io.save(report_file, json.encode(report))
  io.remove(mark_file)
  report
}

// This only fails before any call is made: on a refusal, or if the last report can't be read.
fn next_report(rows: [Row], apply: fn([Row]) -> Answer<Int, Text>) -> Report<Int, Text> {
  if not io.exists(report_file) { return batches.run(rows, options, apply, key_of: row_key) }

  var report = json.decode_saved<Report<Int, Text>>(io.read(report_file))
  batches.resume(rows, edit report, options, apply, key_of: row_key)
  report
}

fn parse_amounts(rows: [Row]) -> Answer<Int, Text> {
  var amounts = List<Int>()
  for row in rows {
    amounts.push(row.amount.to_int() else return :rejected("not a number"))
  }

  :accepted(amounts)
}

fn main() {
  rows = List.filled_by(6, number => Row { id: "row {number}", amount: "{number}0" })
  report = run_once(rows, parse_amounts)
  Console.print("{report.stop}, after {report.total_calls} calls")
}
```
Three starts print:
```
the budget of calls ran out, after 2 calls
the budget of calls ran out, after 4 calls
every item is settled, after 6 calls
```

**A process that dies during a run loses that run's record,** so its last saved report doesn't know what that run applied. That's why the example marks the job as under way, and makes no call if it finds the mark. Don't just remove a mark that's left behind. Once you're sure that no run is going, look up which items went in, remove both files, and start a new job with the rest.

### Refusals
`resume` fails with a `Refusal` in these cases, and gives the first that applies. It then makes no call, and leaves the report as it was.

| Refusal | Why |
|-|-|
| `:wrong_item_count(counts)` | The list has another length. |
| `:wrong_keys` | The keys aren't those that the job started with, or are in another order. |
| `:keys_needed` | The job has keys, and you gave none. |
| `:unexpected_keys` | You gave keys, and the job has none. |
| `:order_not_kept` | `keep_order` is set, and an earlier run went without it. |
| `:finding_needed` | A batch is in doubt, and you gave no finding. |
| `:nothing_in_doubt` | You gave a finding, and no batch is in doubt. |
| `:wrong_result_count(counts)` | The finding doesn't have one result for each item in doubt. |
| `:no_such_position(position)` | You named a position outside the list. |
| `:retry_breaks_order` | You named items with `keep_order` set, so they could be applied after later ones. |
| `:already_applied(position)` | You named an item that succeeded, or that your finding says was applied. |

## What's proved
These rules hold for any list and options, whatever your function answers.

**Of every run, first or resumed**
- It keeps to its budget, and counts its calls truly in `calls` and `total_calls`.
- A budget of `n * (log2(b) + 2)` never runs out, and most runs take far less. Here `n` is the number of items, `b` is the smaller of `n` and `max_batch_size`, and the logarithm is rounded down.
- Each batch is a run of neighboring items, no larger than `max_batch_size`.
- It never submits an item again once it applied it, may have, or had it rejected alone. Nor does it call one `not_applied` that it applied, or may have.
- With `keep_order`, it applies items in input order. A first run also sends no batch until each earlier item has succeeded or been rejected alone. Keeping the order from one run to the next is only tested.
- Each item has exactly one outcome. One that's left to do succeeds exactly when a batch with it is accepted with a result for each item, and it gets its own result.
- An item that was rejected alone, and isn't being tried again, is blamed unless its streak looks general when the run stops.
- It gives up as soon as its streak has `give_up_after` items, or eight more without `keep_order`. It only does so sooner if a streak that looks general leaves no item to try. `stop` gives its last call's cause, if it made a call.
- No call follows `:unavailable`, `:unknown` or the wrong number of results. `stop` passes that answer on, and never makes one up.
- `stop` is `:finished` exactly when no item is unsettled, and `:unknown` or `:wrong_result_count` exactly when one is in doubt. It's only `:out_of_calls` when the budget is used up.
- `results()`, `failures()` and `unsettled()` agree with `outcomes`, and each suspect is `not_applied` and was rejected alone for its cause. Each item is listed once, in input order. The order of the causes, and that no suspect is missing, are only tested.
- It ends and doesn't panic, as long as your functions return, there's enough memory, and the job has made at most 2^62 calls.

**Of a first run with that budget**
- Say that your function rejects just the batches that have a bad item, with any hints, and accepts the rest with a result for each item. If there are fewer bad items than `give_up_after`, or that's `none`, every good item succeeds and every bad one fails.
- If your function rejects everything, and there are at least `give_up_after` items, the run says `:general_failure` and they're all `not_applied`.

**Of resuming**
- It's refused in just the cases under Refusals, and then makes no call and changes nothing. Which refusal it gives is only tested.
- Only a list whose keys have the first run's digest gets a call. That other keys give another digest is only tested, and rests on SHA-256.
- It only submits items that were still to do, were found not applied, were named, or were in the streak of a general failure. They only fail if this run has them rejected alone.
- An item that was found applied gets its own result, and the rest keep their results and causes.
- The streak that carries over is the report's, less any named items. That each run leaves the right streak in its report is only tested, so a resumed run's rules about its streak rest on that test.
- A finished job with nothing named makes no call and changes no outcome.

**Of a whole job,** with any options, findings and named items
- An item that succeeded is never submitted again. Nor is one that was in doubt, unless you found it not applied.
- An item fails only if it was rejected alone since you last named it, and has a cause that was given then.
- An item that a report shows as `not_applied` is only blamed later if it's sent again and rejected alone, or that report listed it as a suspect for that cause.

**Of saving**
- No text causes a panic, either as it's read or in the run that resumes it. Which texts are refused is only tested.
- The saved parts include all that's needed to resume. That they're written and read back unchanged, and aren't refused, is only tested. So if you save between runs, the rules of a whole job rest on that test.

**Where the proofs stop**
- They're checked for Int items, Int results and Text causes (proved.stet). The same code runs for your types.
- They speak of the one helper that calls your function. That no call goes around it is proved for `run`, whose loop `resume` shares.
- They take your function's word for what it applied, and yours for what you found.
- They know an item only by its position, so equal items at different positions are different items. They assume that you resume with the same list and the newest report.

## What's only tested
Besides the parts that are marked above, these are tested and not proved.
- However a job is cut up by budgets, unavailability, lost replies or saving, it submits the same batches and ends with the same outcomes as one uncut run with the same other options and answers. Only batches that were unavailable or found not applied are repeated. If you name items, that holds from then until you next name any.
- A new run of the `not_applied` items loses none and applies none twice, even when replies are lost. With `keep_order`, none of them comes before an item that was applied.
- Batches shrink and grow as described, and take the numbers of calls under Options.
- The items that are tried further on get a run past a long stretch of bad ones.
- The saving example applies no item twice if it's killed, the power or the disk fails, or several copies start at once.
- The messages are right, and the examples print what's shown.
- The package's own work grows in proportion to the list. Five million items take under a second, even in runs of 30 calls, and a few seconds to write and read back. Saving, a finding, naming items and resuming after a general failure can each go over the whole list, but naming one item in a finished job doesn't. Every run reads all the keys, which takes about a fifth of a second for five million short ones.
