// README.md's example of saving a job. Each call of `run_once` may be in another process.
import batches { Answer, Options, Report }
import io
import json

data Row { id: Text, amount: Text }

fn row_key(row: Row) -> Text { row.id }

const options = Options { max_calls: 2, keep_order: true, max_batch_size: 1 }
const report_file: Path = "job.json"
const mark_file: Path = "job.under-way"

data RecordLost {}

RecordLost is Shown {
  fn text(self) -> LogLine {
    "a run's record was lost, unless that run is still under way"
  }
}

// Starts the job, or goes on with it. The job is marked as under way until the new report is saved.
fn run_once(rows: [Row], apply: fn([Row]) -> Answer<Int, Text>) -> Report<Int, Text> {
  io.save_new(mark_file, "") catch io.Error { reason: :exists, .. } { fail RecordLost {} }
  report = next_report(rows, apply) catch problem {
    io.remove(mark_file)
    fail problem
  }

  io.save(report_file, json.encode(report))
  io.remove(mark_file)
  report
}

// This only fails before any call is made: on a refusal, or if the last report can't be read.
fn next_report(rows: [Row], apply: fn([Row]) -> Answer<Int, Text>) -> Report<Int, Text> {
  if not io.exists(report_file) { return batches.run(rows, options, apply, key_of: row_key) }

  var report = json.decode_saved<Report<Int, Text>>(io.read(report_file))
  batches.resume(rows, edit report, options, apply, key_of: row_key)
  report
}

fn parse_amounts(rows: [Row]) -> Answer<Int, Text> {
  var amounts = List<Int>()
  for row in rows {
    amounts.push(row.amount.to_int() else return :rejected("not a number"))
  }

  :accepted(amounts)
}

fn main() {
  rows = List.filled_by(6, number => Row { id: "row {number}", amount: "{number}0" })
  report = run_once(rows, parse_amounts)
  Console.print("{report.stop}, after {report.total_calls} calls")
}
