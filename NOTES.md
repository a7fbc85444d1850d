# Notes

## Open questions
- **What if nobody knows whether a batch was applied,** as after a timeout? SPEC.md has only accepted and rejected. Sending it again could apply it twice, so its items end as unsettled, marked as maybe applied, and the run stops.
- **When do failures "look general"?** Here it's when 20 items in a row (an option) have failed alone, with nothing accepted in between. Their causes aren't compared, since an outage's messages often differ. Those items are then unsettled and not failed, since they're probably innocent. So 20 truly bad items at the end of a list are left unsettled, and so is the rest of the list after any such 20 with `keep_order`. Running them again with the same options gets no further.
- **Should an item that failed alone be tried again before it's blamed?** Here it isn't. So an outage that's answered with `:rejected` and then ends gets up to 19 good items blamed, or 27 without `keep_order`, in a run that says `:finished`. It also gets up to 19 blamed if the list or the budget ends first. Trying a streak again once a batch is accepted would clear the items of an outage that ends, but costs another call for each bad item, and can't be done with `keep_order`.
- **Should a run learn that its batches are too large?** Here the caller has to set `max_batch_size`, which is hard if the limit is in bytes or seconds. Otherwise batches stay too large, and each is searched for a culprit that isn't there. A million good items and a limit of 1,000 take 6,687 calls, where plain halving takes 2,047. A run could keep below the size of a batch that had no culprit, but one passing failure would then shrink all later batches.
- **May items be applied out of order?** SPEC.md only orders the results. Trying items further on tells a bad stretch from an outage, but could spoil an import whose later rows overwrite earlier ones. So each caller has to choose, with `keep_order`.

## Rules that must always hold
1. Each of my items ends as exactly one of succeeded, failed or unsettled, and the report says truly which.
2. An item that went through, or may have, is never submitted again.
3. An item is blamed only after it was rejected in a batch of its own, whatever a hint says.
4. My batch function is never called more often than my budget allows.
5. Each result belongs to its own item, and they come back in input order.
6. A few bad items don't keep the good ones out, and failures that look general get nothing blamed.
7. `stop` gives the true reason that my run ended, so it tells me whenever an item is in doubt.

## Other rules
- A batch is never empty, and is always a run of neighboring items. Calls are made one at a time.
- An item that was rejected alone isn't tried again in the same run.
- A batch that's accepted with the wrong number of results stops the run, and its items are marked as maybe applied.
- A hint that's outside its batch is ignored. Once a hint has misled a search, later ones are ignored until one turns out to have been right.
- If a batch is rejected but all its parts are accepted, nothing is blamed, and it counts as one failure when batches are sized.
- A streak that looks general is left unsettled even if the budget or another answer stops the run while items further on are being tried. `stop` then gives that other reason.
- A run that settles its last item with its last call has finished, and isn't out of calls.
- `failures()` lists the causes in the order of their first items, and each one's positions in input order.
