// What a search makes of a batch that isn't one of its own.

const remaining = Span { start: 10, end: 100 }

fn alone(position: Size) -> Span { Span { start: position, end: position + 1 } }

// Items 10 to 25 have been rejected together.
fn searching(hint: Int?) -> Planner {
  var planner = Planner.new(100)
  planner.note_rejected(Span { start: 10, end: 26 }, hint)
  planner
}

test "an item outside the search leaves it and its hint alone" {
  var planner = searching(hint: 3)
  planner.note_rejected(alone(each(9, 26, 99)), hint: none)
  expect planner.propose(remaining) == Span { start: 10, end: 13 }
}

test "an accepted probe only discredits a hint that pointed at it" {
  var planner = searching(hint: 3)
  probed = each(12, 13, 14, 25, 99)
  planner.note_accepted(alone(probed), remaining)
  expect planner.search is not none and planner.trusts_hints == (probed != 13)
}

test "a probe that fails inside the search ends it" {
  var planner = searching(hint: none)
  planner.note_rejected(alone(20), hint: none)
  expect planner.search is none
}

test "a search ends when the rest is accepted, if probes took its last items" {
  var planner = searching(hint: none)
  first_probed: Size = each(24, 25)
  for position in first_probed..26 { planner.note_accepted(alone(position), remaining) }
  planner.note_accepted(Span { start: 10, end: first_probed }, Span { start: 26, end: 100 })
  expect planner.search is none
}
