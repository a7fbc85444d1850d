import ./importer { import_hinting, import_rejecting, plenty, positions }

fn first_bad(batch: [Int], is_bad: fn(Int) -> Bool) -> Int {
  batch.find_where(is_bad) else panic("a rejected batch has a bad item")
}

test "the items before a hinted one go first, and then that one alone" {
  run = import_hinting(6, plenty, item => item == 3, batch => first_bad(batch, item => item == 3))
  expect run.submitted == [[0, 1, 2, 3, 4, 5], [0, 1, 2], [3], [4, 5]]
  expect run.isolated(item => item == 3)
}

test "one bad item in a thousand takes at most nine calls with a right hint" {
  for bad in 0..1000 {
    run = import_hinting(1000, plenty, item => item == bad, batch => bad - batch[0])
    expect run.isolated(item => item == bad) and run.report.calls <= 9
  }
}

test "a wrong hint doesn't get its item blamed" {
  run = import_hinting(6, plenty, item => item == 4, _ => 1)
  expect run.submitted[..3] == [positions(6), [0], [1]]
  expect run.isolated(item => item == 4)
}

test "a hint that's outside the batch is ignored" {
  hint = each(-1, 20, Int.min_value(), Int.max_value())
  expect import_hinting(20, plenty, item => item == 13, _ => hint)
    == import_rejecting(20, plenty, item => item == 13)
}

fn is_round(item: Int) -> Bool { item == 500 or item == 700 }

test "hints are followed again once one has proved right" {
  run = import_hinting(1000, plenty, is_round, batch => if batch.size == 1000 {
    0
  } else {
    first_bad(batch, is_round)
  })

  expect run.isolated(is_round)

  // Item 700 is in just two batches after 500 is found: the one that gets the hint, and its own.
  found = run.submitted.find([500]) else panic("500 is tried alone")
  expect run.submitted[found..].count(batch => batch.has(700)) == 2
}
