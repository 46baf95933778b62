# Notes

## Open questions
- How much should the checking pass look at? Finding every circle takes every pair, which is too slow for a large folder. So the caller gives a reach, and the pass compares the items that are at most that far apart in the order.
- Should a check also judge the answers that were given while it sorted? It doesn't, so it can say `consistent` though the callback contradicted itself during that very call. With sizes 12, 6 and 9, and those within 4 counted as equal, a new sorter's check at reach 1 is told that 12 > 6, 6 = 9 and 9 = 12. Reach 2 finds that circle, but any reach short of every pair can miss one like it. Judging them means keeping every answer, which is over 300 bytes an item for a million, and reporting circles of any length.
- Should pages use all the runs in a folder, as a sort does? They follow only the first, so paging right through a sorted folder with 1% changed takes 16.8 comparisons an item, where a sort takes 1.5. Looking for more runs would make the first page dearer.
- Should running out of memory be resumable? It loses the sorter, since the C interface frees the whole heap of a call that stops.
- Should a comparison that fails be skipped? It isn't, since any place for that item would be a guess. The call stops and names the pair, and the next call asks again. A callback that wants unreadable files last can answer so itself.

## Rules that must always hold
1. No file is lost or listed twice, however the callback behaves.
2. With consistent comparisons the order is sorted, and equal items keep their original order.
3. With consistent comparisons, pages and ranks asked for in any sequence match a full sort.
4. A failure or a cancel loses no work: repeating the call goes on from the comparison that was interrupted.
5. A circle that's reported is real: the callback gave each of its answers, and no order satisfies them all.
6. The callback is only asked about two different items that exist.
7. Comparisons aren't wasted: a sorted folder takes one pass, whatever pages or ranks are asked for, and one page of a shuffled folder costs far less than a full sort.
8. Resuming is cheap: the library's own work keeps in step with its comparisons and the indexes that it returns, whatever was asked before.

## Other rules
- A page that runs past the last item is shorter, and one that starts past it is empty.
- These are `out_of_range`, and change nothing: a negative start or size, a rank for `select` that doesn't exist, a reach under 1, and a count that's negative or over 2^48, the most that a List holds.
- A reply with an error is an error, whatever its sign. The library doesn't tell a failure from a cancel: the caller's code does.
- An interrupted call returns no indexes. `peek` gives those that are already settled.
- Ranks that are settled cost no comparisons when they're asked for again.
- After an interruption the caller may ask for something else. A page uses the runs of an unfinished sort, though the step that was in progress may repeat a few comparisons. A partition that has begun is finished by the next request that overlaps it.
- Answers aren't cached, so a pair may be asked about more than once, and either way round.
- A check reports one contradiction, and never repairs the order. An interrupted check resumes, with the new call's reach, and a finished one starts afresh. If that reach is shorter, a pair that has been asked one way round is still asked the other.
- A check that meets two neighbors the wrong way round sorts a copy and checks that, to look for the circle. So it can cost another sort and another pass.
- The demo exits with 1 if its check finds a contradiction, and with 2 if it can't read the folder or write the listing.
- Items that come in the opposite order with ties among them aren't one run, so they take a few passes.
