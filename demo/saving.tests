import sim
import system { FakeDisk, FakeStdout }
import tasks

// Keeps the ids of the rows that were applied, and outlasts the death of a run.
port Table {
  insert(id: Str)
}

shared type FakeTable { ids: List<Text> = [] }

FakeTable is Table {
  fn insert(edit self, id: Str) { @ids.push(id) }
}

with Table = FakeTable {}, Fs, Disk, FileInfo, FileControl = FakeDisk.new()

fn rows_of(ids: Str) -> List<Row> { ids.words().map(id => Row { id, amount: "1" }) }

fn six_rows() -> List<Row> { rows_of("0 1 2 3 4 5") }

fn insert_all(batch: [Row]) -> Answer<Int, Text> {
  for row in batch { Table.insert(row.id) }
  parse_amounts(batch)
}

test "left alone, the job finishes in three runs, and a fourth makes no call" {
  var stdout = FakeStdout.new()
  with Console = edit stdout {
    for _ in 0..4 { expect main() == 0 }
  }

  expect stdout.out.utf8_lossy().lines() == [
    "the budget of calls ran out, after 2 calls",
    "the budget of calls ran out, after 4 calls",
    "every item is settled, after 6 calls",
    "every item is settled, after 6 calls",
  ]
  expect not io.exists(mark_file)
}

test "after a run has died, no start makes a call, and each says that a record was lost" {
  sim.allow_panics(1)
  fatal = each(0..4)
  for _ in 0..fatal / 2 { _ = run_once(six_rows(), insert_all) }
  expect tasks.isolated(() => run_once(six_rows(), batch => {
    answer = insert_all(batch)
    if batch[0].id == "{fatal}" { panic("the process dies") }
    answer
  })) fails tasks.StopReport { .. }

  for _ in 0..2 {
    expect run_once(six_rows(), insert_all) fails problem
      and "{problem}".contains("a run's record was lost")
  }

  expect Table.ids == six_rows()[..=fatal].map(row => row.id)
}

test "a refusal leaves no mark, so the job goes on with the right list" {
  _ = run_once(six_rows(), insert_all)
  expect run_once(rows_of(each("5 4 3 2 1 0", "0 1 2")), insert_all) fails batches.Refusal(_)
  expect run_once(six_rows(), insert_all).total_calls == 4 and Table.ids == ["0", "1", "2", "3"]
}

test "a report that can't be read leaves no mark, and doesn't start the job again" {
  io.save(report_file, "hello")
  expect run_once(six_rows(), insert_all) fails json.Error { .. }
  expect Table.ids.is_empty() and not io.exists(mark_file)
}

// No row has gone in twice, and the job knows of each that has, or else says that it lost a record.
fn check_no_harm() {
  expect Table.ids == six_rows()[..min(Table.ids.size, 6)].map(row => row.id)
  report = run_once(six_rows(), _ => :unavailable("down")) catch problem {
    expect "{problem}".contains("a run's record was lost")
    return
  }

  expect report.results().size == Table.ids.size
}

test "whenever the process dies, the power fails or the disk does, no row is applied twice" {
  loses_power = each(false, true)
  simulate(() => sim.with_crashes(() => {
    for _ in 0..4 {
      if loses_power { Disk.restart(0) }
      _ = run_once(six_rows(), insert_all) catch _ {}
    }
  }))

  check_no_harm()
}

test "starts that overlap apply no row twice" {
  simulate(only: [], () => {
    _ = tasks.map_index(3, _ => {
      _ = run_once(six_rows(), insert_all) catch _ {}
    })
  })

  expect not Table.ids.is_empty()
  check_no_harm()
}

const readme: Str = embed "../README.md"
const program: Str = embed "saving.stet"

test "README.md shows this very program" {
  (_, example) = program.cut('\n')
  expect example is some(code)
    and readme.contains(code.replace("import batches", "import local/batches"))
}
