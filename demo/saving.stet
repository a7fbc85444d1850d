// README.md's example of saving a job. Each call of `run_once` may be in another process.
import batches { Answer, Options, Report }
import io
import json

data Row { id: Text, amount: Text }

const options = Options { max_calls: 2, keep_order: true, max_batch_size: 1 }
const report_file: Path = "job.json"

// Starts the job, or goes on with it.
fn run_once(rows: [Row], apply: fn([Row]) -> Answer<Int, Text>) -> Report<Int, Text> {
  report = next_report(rows, apply)
  io.save(report_file, json.encode(report))
  report
}

fn next_report(rows: [Row], apply: fn([Row]) -> Answer<Int, Text>) -> Report<Int, Text> {
  if not io.exists(report_file) { return batches.run(rows, options, apply) }

  var report = json.decode_saved<Report<Int, Text>>(io.read(report_file))
  batches.resume(rows, edit report, options, apply)
  report
}

fn parse_amounts(rows: [Row]) -> Answer<Int, Text> {
  var amounts = List<Int>()
  for row in rows {
    amounts.push(row.amount.to_int() else return :rejected("not a number"))
  }

  :accepted(amounts)
}

fn main() {
  rows = List.filled_by(6, number => Row { id: "row {number}", amount: "{number}0" })
  report = run_once(rows, parse_amounts)
  Console.print("{report.stop}, after {report.total_calls} calls")
}
