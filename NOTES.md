# Notes

## Open questions
- How much should the checking pass look at? Finding every circle takes every pair, which is too slow for a large folder. So the caller gives a reach, and the pass compares the items that are at most that far apart in the order.
- Should a comparison that fails be skipped? It isn't, since any place for that item would be a guess. The call stops and names the pair, and the next call asks again. A callback that wants unreadable files last can answer so itself.

## Rules that must always hold
1. No file is lost or listed twice, however the callback behaves.
2. With consistent comparisons the order is sorted, and equal items keep their original order.
3. With consistent comparisons, pages and ranks asked for in any sequence match a full sort.
4. A failure or a cancel loses no work: repeating the call goes on from the comparison that was interrupted.
5. A circle that's reported is real: the callback gave each of its answers, and no order satisfies them all.
6. The callback is only asked about two different items that exist.
7. Comparisons aren't wasted: a sorted folder takes one pass, whatever pages or ranks are asked for, and one page of a shuffled folder costs far less than a full sort.

## Other rules
- A page that runs past the last item is shorter, and one that starts past it is empty.
- These are `out_of_range`, and change nothing: a negative start or size, a rank for `select` that doesn't exist, a reach under 1, and a count that's negative or over 2^48, the most that a List holds.
- A reply with an error is an error, whatever its sign. The library doesn't tell a failure from a cancel: the caller's code does.
- An interrupted call returns no indexes. `peek` gives those that are already settled.
- Ranks that are settled cost no comparisons when they're asked for again.
- After an interruption the caller may ask for something else. A page uses the runs of an unfinished sort, though the step that was in progress may repeat a few comparisons. A partition that has begun is finished by the next request that overlaps it.
- Answers aren't cached, so a pair may be asked about more than once, and either way round.
- A check reports one contradiction, and never repairs the order. An interrupted check resumes, with the new call's reach, and a finished one starts afresh. If that reach is shorter, a pair that has been asked one way round is still asked the other.
- A page follows only the run that its items start with, and partitions the rest. So a folder with changes all through it is much cheaper to sort whole than to page through.
- Items that come in the opposite order with ties among them aren't one run, so they take a few passes.
