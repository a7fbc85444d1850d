import system { FakeStdout }

test "the good rows are imported, and the three bad ones are named" {
  var stdout = FakeStdout.new()
  with Console = edit stdout { main() }
  expect stdout.out.utf8_lossy().lines() == [
    "Imported 997 of 1000 rows in 20 calls.",
    "malformed: row 17, user17.example.com",
    "malformed: row 862, n/a",
    "duplicate: row 400, user3@example.com",
  ]
}
