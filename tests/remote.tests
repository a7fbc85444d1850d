// A batch function as a real one is written: it waits on a service, whose replies can be lost.

import batches { Answer, Options }
import ./importer { plenty, positions }

port Warehouse {
  insert(rows: [Int]) keeps within 5s -> stored | refused
}

shared type FakeWarehouse { rows: List<Int> = [] }

fn is_bad(row: Int) -> Bool { row % 5 == 3 }

FakeWarehouse is Warehouse {
  fn insert(edit self, rows: [Int]) -> Warehouse.insert {
    if rows.any(is_bad) { return :refused }
    @rows.extend(rows)
    :stored
  }
}

fn submit(batch: [Int]) -> Answer<Int, Text> {
  match Warehouse.insert(batch) {
    :stored => :accepted(copy batch)
    :refused => :rejected("bad row")
    :timed_out | :canceled | :malformed | :cut_short(_) => :unknown("no answer")
  }
}

test "retrying what wasn't applied loses no row and stores none twice"
    with Warehouse = FakeWarehouse {} {
  var pending = positions(12), succeeded = List<Int>(), failed = List<Int>(), in_doubt = List<Int>()
  simulate(() => {
    while not pending.is_empty() {
      report = batches.run(pending, Options { ..plenty, max_calls: 6 }, submit)
      succeeded.append(report.results().map(((_, row)) => row))
      for _, group in report.failures() { failed.append(group.map(position => pending[position])) }
      unsettled = report.unsettled()
      in_doubt.append(unsettled.maybe_applied.map(position => pending[position]))
      pending = unsettled.not_applied.map(position => pending[position])
    }
  })

  expect (succeeded + failed + in_doubt).sorted() == positions(12)
  expect failed.all(is_bad)
  expect Set.of(Warehouse.rows).size == Warehouse.rows.size
  expect Warehouse.rows.filter(row => not in_doubt.has(row)) == succeeded
}
