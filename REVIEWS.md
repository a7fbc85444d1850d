# Reviews

## 2027-01-08, of 806c012
**No bug found.**

### What I tried
- 400,000 random jobs of 31 runs each, against a service that counts what it applies. They mixed changing options, right and wrong hints, outages, lost and garbled replies, findings and named items. Each had a twin that was saved and read back after every run, and named its items reversed and repeated. Nothing was applied twice, applied out of a kept order or blamed for a rejection from before it was named. No real report was refused, and the twins always agreed.
- Saving with other results and causes: infinite floats, records, tuples, bytes, sets, text that looks like a report's, and a report inside a report. Text with a byte-order mark, pretty-printed, doubled, or with a repeated or missing field.
- A separate program that adds the package, with README.md's first and last examples and with types of its own.
- One bad item at each of 1,000 positions: at most 18 calls, or 9 with a hint.
- Five million items, with scattered corrections that partly fail again, and with corrections after every 30 calls: each under 0.2 s.

### For the owner to decide
README.md or NOTES.md names each of these, so none counts as a bug. I tried each, and each could hurt a user. Options that aren't given have their defaults, and any order is allowed.

1. **A list in another order has items applied twice and others lost, with no warning.** Run `[0, 1, 2, 3]` in batches of 1 with a budget of 2, and resume with `[3, 2, 1, 0]`. The function gets 0, 1, 1, 0, and the report says that all four succeeded. A caller who reads the rows again from an unordered query could do this. Should a caller be able to give a key for each item, to be checked on resuming?
2. **An outage that's answered with `:rejected` gets good items blamed, and the job says `:finished`.** With 1,000 good items and the first 42 calls rejected, 27 fail. It also happens after the report has shown them as unsettled. With 100 good items in batches of 1, a budget of 20 and every call rejected, all 100 are `not_applied`. Resuming once the service is back fails the first 20 without sending them again. The tickets ask for this, but should a streak from an earlier run be sent again before it's blamed?
3. **Naming one item can get others blamed with no call.** After that same run of 20 calls, naming item 0 with a budget of zero turns items 1 to 19 from `not_applied` to failed. It follows from the ticket's case 5.
4. **"Not applied" is believed of a batch that the function said it had accepted.** Three items are accepted with no results, and the job is resumed with `:not_applied`. All three are applied again. Should that finding be refused after `:wrong_result_count`?
5. **Naming many rows that are still bad loses their causes.** Of 1,000 items, 25 scattered ones fail. Naming them all, uncorrected, stops for general failure and leaves `failures()` empty. The ticket's case 7 asks for this.
6. **Each finding goes over the whole list.** With five million items in batches of 100, and every twentieth reply lost, the 2,500 findings took 18 s. With a million items it was 0.4 s.
7. **With no `max_batch_size`, a service's limit costs up to ten times the calls.** A million good items took 6,687 calls under a limit of 1,000, and 1,037 under a limit of 10,000.

### What's called proved
- **That the streak is counted across runs isn't proved.** No claim says which streak a run leaves in its report. In a copy that forgets a short streak at the end of each run, all 177 claims were still proved. tests/cutting.tests catches that slip.
- The claim that a restored report equals the original would hold if every report were refused, and leaves out the JSON. So the rules of a whole job are proved only for a report that's kept in memory.
- proved.stet ties `submit` to the caller's function for `run`, but not for `resume`. They share their loop, and the rest of `resume` plainly makes no call, so I don't think that README.md needs to say so.
