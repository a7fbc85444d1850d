// Tells a stretch of bad items from an outage. Both give a long streak of failures, but only in an
// outage do the items further on fail too. So a few of those are tried alone, as probes.

import ./ledger { Span }

const probe_count = 8

pub type ProbeNumber = Int where 0 <= it < probe_count

// The probes are evenly spaced, and start from the last item, which is the likeliest to be past a
// bad stretch and doesn't cut what remains in two.
pub fn propose(remaining: Span, number: ProbeNumber) -> Span {
  end = remaining.end - remaining.size() * number / probe_count
  Span { start: end - 1, end }
}
