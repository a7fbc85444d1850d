// Runs lists of five million items through the built package, in the shapes that cost it the most.
import batches { Answer, Options, Report }
import json

const count = 5_000_000

// Each run takes under a second, so this leaves room for a slow machine.
const time_limit = 10s

data WrongReport { shape: Text }
data TooSlow { shape: Text }

type Timer { shape: Text, limit: Duration, started: MonotonicTime }

fn Timer.start(shape: Str, limit: Duration = time_limit) -> Timer {
  Timer { shape, limit, started: Clock.monotonic() }
}

// A loop calls this as it goes, so that quadratic work fails without being waited for.
fn Timer.check(self) {
  if Clock.monotonic() - @started > @limit { fail TooSlow { shape: @shape } }
}

fn Timer.finish(self, what: Str) {
  Console.print("{@shape}: {what} in {Clock.monotonic() - @started}")
  @check()
}

fn answer(batch: [Int], is_bad: fn(Int) -> Bool) -> Answer<Int, Int> {
  if batch.first_where(is_bad) is some(item) { return :rejected(item % 3) }
  :accepted(copy batch)
}

fn check(shape: Str, options: Options, is_bad: fn(Int) -> Bool) {
  items = List.filled_by(count, item => item)
  var timer = Timer.start(shape)
  report = batches.run(items, options, batch => answer(batch, is_bad))
  timer.finish("{report.calls} calls")

  is_right = report.stop is :finished
    and items.all(
      item => report.outcomes[item]
        == if is_bad(item) { :failed(item % 3) } else { :succeeded(item) }
    )
    and report.results().size + report.failures().values().sum(group => group.size) == count
  if not is_right { fail WrongReport { shape } }

  // A job mustn't walk or copy the whole list for each run.
  short = Options { ..options, max_calls: 30 }
  timer = Timer.start(shape)
  var job = batches.run(items, short, batch => answer(batch, is_bad))
  while job.stop is :out_of_calls {
    batches.resume(items, edit job, short, batch => answer(batch, is_bad))
    timer.check()
  }

  timer.finish("runs of 30 calls")
  if job.outcomes != report.outcomes or job.total_calls != report.calls {
    fail WrongReport { shape }
  }
}

// Each item that failed is corrected, and they're named in one run or in a run each.
fn check_corrections(shape: Str, options: Options, is_bad: fn(Int) -> Bool) {
  items = List.filled_by(count, item => item)
  bad = items.filter(is_bad)
  first = batches.run(items, options, batch => answer(batch, is_bad))

  var together = copy first
  var timer = Timer.start(shape)
  batches.resume(
    items,
    edit together,
    Options { ..options, max_calls: count },
    batch => answer(batch, _ => false),
    retry: bad.reversed(),
  )
  timer.finish("{bad.size} named, and {together.calls} calls")
  if not items.all(item => together.outcomes[item] == :succeeded(item)) {
    fail WrongReport { shape }
  }

  if first.stop is not :finished { return }

  // A finished job mustn't walk the whole list for each correction.
  var apart = first
  timer = Timer.start(shape)
  for item in bad {
    batches.resume(items, edit apart, options, batch => answer(batch, _ => false), retry: [item])
    timer.check()
  }

  timer.finish("a run for each")
  if apart.outcomes != together.outcomes { fail WrongReport { shape } }
}

// All but the last item are in the streak, which is the most that a report can have to remember.
fn check_saving(shape: Str, options: Options) {
  items = List.filled_by(count, item => item)
  report = batches.run(items, options, batch => answer(batch, _ => true))
  timer = Timer.start(shape, 3 * time_limit)
  text = json.encode(report)
  read = json.decode_saved<Report<Int, Int>>(text)
  timer.finish("{text.size} bytes written and read")
  if read != report { fail WrongReport { shape } }

  with_cause = read.failures().values() + read.suspects().values()
  if with_cause.sum(group => group.size) != count - 1 { fail WrongReport { shape } }
}

fn key_of(item: Int) -> Text { "row {item}" }

// Only the last two items are swapped, so every key has to be read to tell the lists apart.
fn check_keys(shape: Str, options: Options) {
  items = List.filled_by(count, item => item)
  var swapped = copy items
  swapped.swap(count - 2, count - 1)

  timer = Timer.start(shape, 3 * time_limit)
  var job = batches.run(
    items,
    Options { ..options, max_calls: 0 },
    batch => answer(batch, _ => false),
    key_of,
  )
  batches.resume(
    swapped,
    edit job,
    options,
    batch => answer(batch, _ => false),
    key_of: key_of,
  ) catch :wrong_keys {}
  if job.total_calls > 0 { fail WrongReport { shape } }

  batches.resume(items, edit job, options, batch => answer(batch, _ => false), key_of: key_of)
  timer.finish("started, refused and resumed")
  if job.stop is not :finished { fail WrongReport { shape } }
}

fn main() {
  options = Options { max_calls: 2 * count, keep_order: false }
  check("none bad", options, _ => false)
  check("one in a thousand", options, item => item % 1000 == 999)
  check("every other one", options, item => item % 2 == 0)
  check("the first half", options, item => item < count / 2)
  check("both ends", options, item => item < count / 5 or item >= count - 1000)
  check(
    "both ends, with frequent probes",
    Options { ..options, give_up_after: 3 },
    item => item < count / 3 or item >= count - count / 10,
  )
  check("all bad", Options { ..options, give_up_after: none }, _ => true)

  singly = Options { ..options, max_calls: count - 1, max_batch_size: 1 }
  check_corrections("one in a thousand corrected", options, item => item % 1000 == 999)
  check_corrections("every other one corrected", options, item => item % 2 == 0)
  check_corrections(
    "both ends corrected, after frequent probes",
    Options { ..options, give_up_after: 3 },
    item => item < count / 3 or item >= count - count / 10,
  )
  check_corrections("a long streak corrected", Options { ..singly, give_up_after: none }, _ => true)
  check_corrections(
    "a long streak of suspects, corrected",
    Options { ..singly, give_up_after: count - 1 },
    _ => true,
  )

  check_saving("a long streak", Options { ..singly, keep_order: true, give_up_after: none })
  check_saving("a long streak of suspects", Options { ..singly, give_up_after: count - 1 })

  check_keys("with keys", options)
}
