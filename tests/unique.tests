// Results that can't be copied, such as handles.

import batches { Answer }
import ./importer { plenty, positions }

unique type Ticket { number: Int }

fn issue(batch: [Int]) -> Answer<Ticket, Text> { :accepted(batch.map(number => Ticket { number })) }

test "results that can't be copied can be taken out of a report" {
  var tickets = List<Ticket>()
  outcomes = batches.run(positions(3), plenty, issue).into_outcomes()
  for outcome in take outcomes {
    if take outcome is :succeeded(ticket) { tickets.push(ticket) }
  }

  expect tickets.map(ticket => ticket.number) == [0, 1, 2]
}
