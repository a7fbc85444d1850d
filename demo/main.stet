// A program that uses the package. It imports a thousand addresses, three of them bad, into a table
// that takes all of a batch or none of it.
import batches { Answer, Options }

type Problem = malformed | duplicate

// The table only says which row it was when one is malformed.
type InsertError = malformed_row(Int) | duplicate_key

type Table { addresses: Set<Text> = Set() }

// Returns the ids of the new rows.
fn Table.insert(edit self, rows: [Text]) -> List<Int> {
  if rows.find_where(row => not row.has('@')) is some(index) {
    fail InsertError.malformed_row(index)
  }

  added = Set.of(rows)
  if added.size < rows.size or @addresses.has_any(added) { fail InsertError.duplicate_key }

  first_id = @addresses.size + 1
  @addresses.add_all(added)
  List.filled_by(rows.size, index => first_id + index)
}

// A table on another machine would also need `:unavailable` for a refused connection, and
// `:unknown` for a timeout.
fn submit(edit accounts: Table, batch: [Text]) -> Answer<Int, Problem> {
  ids = accounts.insert(batch) catch problem {
    return match problem {
      :malformed_row(index) => :rejected_at(index, :malformed)
      :duplicate_key => :rejected(:duplicate)
    }
  }

  :accepted(ids)
}

fn main() {
  var rows = List.filled_by(1000, number => "user{number}@example.com")
  rows[17] = "user17.example.com"
  rows[400] = "user3@example.com"
  rows[862] = "n/a"

  // The order is kept, so that the second of two equal rows is the duplicate.
  var accounts = Table {}
  options = Options { max_calls: 100, keep_order: true }
  report = batches.run(rows, options, batch => submit(edit accounts, batch))

  Console.print("Imported {report.results().size} of {rows.size} rows in {report.calls} calls.")
  for problem, positions in report.failures() {
    for position in positions {
      Console.print("{problem.name}: row {position}, {rows[position]}")
    }
  }

  if report.stop is not :finished {
    unsettled = report.unsettled()
    Console.print("Stopped early: {report.stop}")
    Console.print("Rows to try again: {unsettled.not_applied}")
    Console.print("Rows to look for in the table first: {unsettled.maybe_applied}")
  }
}
