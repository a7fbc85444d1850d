test "the size falls to 1 as failures follow each other" {
  var sizer = Sizer.new(1_000_000), sizes = List<Int>()
  for _ in 0..6 {
    sizer.note_failure()
    sizes.push(sizer.size())
  }

  expect sizes == [999, 30, 4, 1, 1, 1]
}

test "the size doubles while batches are accepted, up to the limit" {
  var sizer = Sizer.new(100), sizes = List<Int>()
  sizer.note_failure()
  for _ in 0..7 {
    sizes.push(sizer.size())
    sizer.note_accepted(sizer.size())
  }

  expect sizes == [9, 9, 18, 36, 72, 100, 100]
}

test "the size settles near a steady gap" {
  var sizer = Sizer.new(each(60, 1_000_000))
  for _ in 0..20 {
    sizer.note_accepted(49)
    sizer.note_failure()
  }

  expect sizer.size() == 49
}
