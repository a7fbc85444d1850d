# Notes

## Open questions
None.

## Rules that must always hold
A job is a run and the runs that resume it. To name an item is to ask, when resuming, for it to be tried again.

1. Each of my items ends as exactly one of succeeded, failed or unsettled, and the report says truly which.
2. Across my whole job, no item is applied twice. One that went through is never submitted again, and one that may have is only submitted again once I've found it not applied.
3. Across my whole job, an item is blamed only after it was rejected in a batch of its own, whatever a hint says.
4. My batch function is never called more often than the run's budget allows.
5. Each result belongs to its own item, and they come back in input order.
6. A few bad items don't keep the good ones out, and failures that look general get nothing blamed.
7. `stop` gives the true reason that my run ended, so it tells me whenever an item is in doubt.
8. However my job is cut up by budgets, unavailability, lost replies or saving, it submits the same batches and ends with the same outcomes as one uncut run with the same other options and answers. Only batches that were unavailable or found not applied are repeated. If I name items, that holds from the run that names them until I next name any.
9. A refusal to resume makes no call, and leaves my report as it was.
10. Saved text that's cut short, isn't a report or contradicts itself is refused, and never causes a panic.
11. Once I've named an item, it's never blamed for a rejection from before I named it.
12. If I give keys, a list whose keys differ or have moved gets no call, as far as a digest can tell.
13. An item that my report shows as not applied is never blamed later without being sent again, unless that report listed it as a suspect.

## Other rules
- A batch is never empty, and is always a run of neighboring items. Calls are made one at a time.
- If nobody knows whether a batch was applied, its items are unsettled and marked as maybe applied, and the run stops.
- Failures look general when `give_up_after` items in a row have failed alone, with nothing accepted in between. Their causes aren't compared. So that many truly bad items at the end of a list stay unsettled, as does the rest of the list after them with `keep_order`, until the job is resumed with a larger limit.
- An item that was rejected alone isn't tried again, unless it's named, or the job stops for general failure with that item in its streak. So an outage that's answered with `:rejected` and then ends can get good items blamed: by default up to 19, or 27 without `keep_order`.
- A job doesn't learn a service's limit on the size of a batch. The caller sets `max_batch_size`.
- A smaller `max_batch_size` holds at once. Under a larger one, or none, batches grow from the size that they had reached, which is at most the last run's limit, even if that run made no call. A search that's under way goes on halving, so its batches can be as large as the new limit allows.
- Each caller chooses whether items may be applied out of order, with `keep_order`. A run without it counts as having gone without the order, even if it made no call.
- A batch that's accepted with the wrong number of results stops the run, and its items are marked as maybe applied. It takes a finding like any other batch in doubt, and "not applied" is believed.
- A hint that's outside its batch is ignored. Once a hint has misled a search, later ones are ignored until one turns out to have been right.
- If a batch is rejected but all its parts are accepted, nothing is blamed, and it counts as one failure when batches are sized.
- A streak that looks general is left unsettled even if the budget or another answer stops the run while items further on are being tried. `stop` then gives that other reason.
- A streak that's carried over is judged by the new options even with a budget of zero. If it no longer looks general, its items are blamed without being sent again. If it now does, the run may stop for general failure without a call.
- A job without `keep_order` gives up when its streak is eight over the limit. So a carried streak that's already over a smaller `give_up_after` gets fewer tries further on, or none. Resuming again starts the streak afresh.
- A named item leaves the streak, and what's left is judged like any streak that's carried over. So naming some items of a streak that looked general can get the others blamed.
- Naming an item that was applied is refused, and not passed over, so that the caller doesn't think that a correction is in.
- Naming an item that's already left to do changes nothing for it. That includes one in doubt whose finding is "not applied".
- A search that's under way goes on after the named items before it, unless a batch of several of those is rejected, which starts a new search.
- If items further on are tried while a search is under way, the search goes on afterward, unless one of its own items was among those that failed.
- If there are several reasons to refuse a resumption, the list's length comes first, then its keys, then an order that was given up, then the finding. After those come a named position outside the list, naming with `keep_order`, and a named item that was applied. A refusal for a position gives the first such one that was named. A finished job is refused like any other.
- Keys are compared byte for byte, and may be empty or equal. A job has keys from its start or never, even if its list is empty.
- README.md's saving example also says that a run's record was lost if that run is still going, died before its first call, or died between saving its report and removing the mark. A report that can't be saved leaves the mark, and one that can't be read doesn't.
- A run that settles its last item with its last call, or with a finding, has finished, and isn't out of calls.
- `failures()` and `suspects()` list the causes in the order of their first items, and each one's positions in input order.
