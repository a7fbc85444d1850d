// Results that can't be copied, such as handles.

import batches { Answer }
import ./importer { plenty, positions }

unique type Ticket { number: Int }

fn issue(batch: [Int]) -> Answer<Ticket, Text> { :accepted(batch.map(number => Ticket { number })) }

test "results that can't be copied can be taken out of a report" {
  var tickets = List<Ticket>()
  outcomes = batches.run(positions(3), plenty, issue).into_outcomes()
  for outcome in take outcomes {
    if take outcome is :succeeded(ticket) { tickets.push(ticket) }
  }

  expect tickets.map(ticket => ticket.number) == [0, 1, 2]
}

test "a refusal loses no result that can't be copied" {
  options = batches.Options { ..plenty, max_batch_size: 1 }
  var report = batches.run<Int, Ticket, Text>(positions(3), options, batch => if batch == [1] {
    :unknown("late")
  } else {
    issue(batch)
  })

  expect batches.resume(positions(3), edit report, options, issue) fails :finding_needed

  batches.resume(positions(3), edit report, options, issue, :applied([Ticket { number: 1 }]))
  for item, outcome in report.outcomes {
    expect outcome is :succeeded(ticket) and ticket.number == item
  }
}
