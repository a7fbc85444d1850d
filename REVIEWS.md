# Reviews

## 2027-01-08, of 806c012
**No bug found.**

### What I tried
- 400,000 random jobs of 31 runs each, against a service that counts what it applies. They mixed changing options, right and wrong hints, outages, lost and garbled replies, findings and named items. Each had a twin that was saved and read back after every run, and named its items reversed and repeated. Nothing was applied twice, applied out of a kept order or blamed for a rejection from before it was named. No real report was refused, and the twins always agreed.
- Saving with other results and causes: infinite floats, records, tuples, bytes, sets, text that looks like a report's, and a report inside a report. Text with a byte-order mark, pretty-printed, doubled, or with a repeated or missing field.
- A separate program that adds the package, with README.md's first and last examples and with types of its own.
- One bad item at each of 1,000 positions: at most 18 calls, or 9 with a hint.
- Five million items, with scattered corrections that partly fail again, and with corrections after every 30 calls: each under 0.2 s.

### For the owner to decide
README.md or NOTES.md names each of these, so none counts as a bug. I tried each, and each could hurt a user. Options that aren't given have their defaults, and any order is allowed.

1. **A list in another order has items applied twice and others lost, with no warning.** Run `[0, 1, 2, 3]` in batches of 1 with a budget of 2, and resume with `[3, 2, 1, 0]`. The function gets 0, 1, 1, 0, and the report says that all four succeeded. A caller who reads the rows again from an unordered query could do this. Should a caller be able to give a key for each item, to be checked on resuming?
2. **An outage that's answered with `:rejected` gets good items blamed, and the job says `:finished`.** With 1,000 good items and the first 42 calls rejected, 27 fail. It also happens after the report has shown them as unsettled. With 100 good items in batches of 1, a budget of 20 and every call rejected, all 100 are `not_applied`. Resuming once the service is back fails the first 20 without sending them again. The tickets ask for this, but should a streak from an earlier run be sent again before it's blamed?
3. **Naming one item can get others blamed with no call.** After that same run of 20 calls, naming item 0 with a budget of zero turns items 1 to 19 from `not_applied` to failed. It follows from the ticket's case 5.
4. **"Not applied" is believed of a batch that the function said it had accepted.** Three items are accepted with no results, and the job is resumed with `:not_applied`. All three are applied again. Should that finding be refused after `:wrong_result_count`?
5. **Naming many rows that are still bad loses their causes.** Of 1,000 items, 25 scattered ones fail. Naming them all, uncorrected, stops for general failure and leaves `failures()` empty. The ticket's case 7 asks for this.
6. **Each finding goes over the whole list.** With five million items in batches of 100, and every twentieth reply lost, the 2,500 findings took 18 s. With a million items it was 0.4 s.
7. **With no `max_batch_size`, a service's limit costs up to ten times the calls.** A million good items took 6,687 calls under a limit of 1,000, and 1,037 under a limit of 10,000.

### What's called proved
- **That the streak is counted across runs isn't proved.** No claim says which streak a run leaves in its report. In a copy that forgets a short streak at the end of each run, all 177 claims were still proved. tests/cutting.tests catches that slip.
- The claim that a restored report equals the original would hold if every report were refused, and leaves out the JSON. So the rules of a whole job are proved only for a report that's kept in memory.
- proved.stet ties `submit` to the caller's function for `run`, but not for `resume`. They share their loop, and the rest of `resume` plainly makes no call, so I don't think that README.md needs to say so.

## 2027-01-08, second review, of e41c8f3
**One minor bug, in the size of batches.** It loses no item and gives no wrong outcome.

### The bug
**Raising `max_batch_size` can make the very next batch a thousand times larger.**
- **Input:** Run 100,000 good items with `keep_order`, `max_batch_size: 10` and `max_calls: 1000`. Resume with `max_batch_size: 10_000`.
- **Right answer:** Batches of about 10, 20, 40 and 80. NOTES.md says that under a larger limit "batches grow from the size that they had reached", which was 10, and README.md says that they double. That's what happens if the first run has `max_calls: 1`.
- **What it did:** The first batch had 10,000 items, and so did the next three. With no limit on resuming, the batches had 10,000, 20,000, 40,000 and 20,000. They're within the new limit, but a caller who lifts it and counts on gradual growth doesn't get that. No ticket asks for this rule, so the owner may prefer the jump.

### What I tried
- Every state that a job of up to five items can reach, with each answer, hint, finding and named item, and limits of 1, 2 and none. That's 124,566 states and 24 million runs. Each report read back, and resumed just as the original did.
- A million random runs by this version from text that 8bb0a85 wrote, before items could be named. Each gave the same report as that version did.
- Four jobs at once on overlapping rows of one table, cut off by deadlines before and after it applied a batch. Each good row went in once, and one job reported it. A job inside another's batch function worked too, and a batch function that can fail doesn't compile.
- `stet release` of two importing programs with their own types. Both passed, and one resumed its job from a file in a second process. Each took over a minute, mostly in proving this package's loop for those types.
- Saved reports of up to 1.3 GB, and results and causes that are NaN, 128-bit, decimals, times, maps or raw JSON. Text that gives one item two outcomes or two causes is refused.
- The calls for 17 patterns of bad items in 100,000, with right hints and five kinds of poor ones, such as counting from 1 or from the start of the list. Poor hints cost at most 6% more calls than none.
- A million text items and results with 100,000 different causes, in runs of 30 calls and without optimizing: 0.2 s.

### For the owner to decide
These add to the seven above. README.md or NOTES.md names each, so none counts as a bug. Options that aren't given have their defaults.

8. **An older report has items applied twice, with no warning.** Run six items in batches of 1 with a budget of 2, resume for 2 more, and then resume from the first report again. The function gets 0, 1, 2, 3, 2, 3, 4, 5, and the job says finished with a total of 6. A process that dies during a run leaves just that report, and README.md's example gives no way to notice. Should it show marking a job as under way before each run?
9. **A row that's corrected but not named is blamed for its old fault, after the report called it `not_applied`.** Of 100 items in batches of 1 and any order, the first 20 are bad, and the budget is 20. All 100 are `not_applied`, and `failures()` is empty. Correct the 20 and resume: they all fail without being sent, and the job says finished. The report doesn't say which `not_applied` items need naming. Should it?
10. **Resuming until the job finishes can go on forever.** Of 1,000 items with `keep_order`, 100 to 119 are bad. After 100 resumptions and 2,044 calls, the same 100 items have succeeded and `failures()` is still empty. Without the order, 20 bad items at the end do the same. The caller has to raise `give_up_after`, which `stop`'s message doesn't suggest.
11. **A batch that times out for its size is sent whole every time.** With 1,000 items and no `max_batch_size`, answer `:unknown` to any batch over 100. Five resumptions with `:not_applied` each sent all 1,000 again. Rule 8 asks for this, and the caller has to set a limit.
12. **Correcting one row of an unfinished job gives up the order for all the rest.** Run six items with `keep_order`, in batches of 1 with a budget of 2, where item 0 is bad. Name it in a run of one call without the order. `keep_order` is then refused for items 2 to 5, though none of them has been sent. A run of no calls without the order does the same. The tickets ask for this, so such a caller should finish the job before naming anything.
