# Notes

## Open questions
None.

## Rules that must always hold
A job is a run and the runs that resume it. To name an item is to ask, when resuming, for it to be tried again.

1. Each of my items ends as exactly one of succeeded, failed or unsettled, and the report says truly which.
2. Across my whole job, no item is applied twice. One that went through is never submitted again, and one that may have is only submitted again once I've found it not applied.
3. Across my whole job, an item is blamed only after it was rejected in a batch of its own, whatever a hint says.
4. My batch function is never called more often than the run's budget allows.
5. Each result belongs to its own item, and they come back in input order.
6. A few bad items don't keep the good ones out, and failures that look general get nothing blamed.
7. `stop` gives the true reason that my run ended, so it tells me whenever an item is in doubt.
8. However my job is cut up by budgets, unavailability, lost replies or saving, it submits the same batches and ends with the same outcomes as one uncut run with the same other options and answers. Only batches that were unavailable or found not applied are repeated. If I name items, that holds from the run that names them until I next name any.
9. A refusal to resume makes no call, and leaves my report as it was.
10. Saved text that's cut short, isn't a report or contradicts itself is refused, and never causes a panic.
11. Once I've named an item, it's never blamed for a rejection from before I named it.
12. If I give keys, a list whose keys differ or have moved gets no call, as far as a digest can tell.
13. An item that my report shows as not applied is never blamed later without being sent again, unless that report listed it as a suspect.

## Other rules
- A batch is never empty, and calls are made one at a time.
- A hint that's outside its batch is ignored. Once a hint has misled a search, later ones are ignored until one turns out to have been right.
- If a batch is rejected but all its parts are accepted, nothing is blamed, and it counts as one failure when batches are sized.
- The size that batches grow from under a larger `max_batch_size` is at most the last run's limit, even if that run made no call. But a search that's under way goes on halving, so its batches can be as large as the new limit allows.
- A search that's under way goes on after items further on are tried, unless one of its own was among those that failed. It also goes on after named items before it, unless a batch of several of those is rejected, which starts a new search.
- A streak that's carried over is judged even with a budget of zero. If new options or naming leave it too short to look general, its items are blamed without being sent again. If it's now over the limit, it gets only as many tries further on as take it to eight over, so the run may stop for general failure without a call.
- A run without `keep_order` counts as having gone without the order, even if it made no call.
- A finding of "not applied" is believed, even of a batch that was accepted with the wrong number of results.
- Naming an item that's already left to do changes nothing for it. That includes one in doubt whose finding is "not applied", but not a suspect.
- A refusal for a position gives the first such one that was named. A finished job is refused like any other.
- Keys are compared byte for byte, and may be empty. A job has keys from its start or never, even if its list is empty.
- README.md's saving example also says that a run's record was lost if that run is still going, died before its first call, or died between saving its report and removing the mark. A report that can't be saved leaves the mark, and one that can't be read doesn't.
