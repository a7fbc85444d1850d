# Notes

## Open questions
- **What if nobody knows whether a batch was applied,** as after a timeout? SPEC.md has only accepted and rejected. Sending it again could apply it twice, so its items end as unsettled, marked as maybe applied, and the run stops.
- **When do failures "look general"?** Here it's when many items in a row have failed alone, with nothing accepted in between. Those items are then unsettled and not failed, since they're probably innocent.

## Rules that must always hold
1. Each of my items ends as exactly one of succeeded, failed or unsettled, and the report says truly which.
2. An item that went through, or may have, is never submitted again.
3. An item is blamed only after it was rejected in a batch of its own, whatever a hint says.
4. My batch function is never called more often than my budget allows.
5. Each result belongs to its own item, and they come back in input order.
6. A few bad items don't keep the good ones out, and an outage doesn't get my whole list blamed.
