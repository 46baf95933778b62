# Notes

## Open questions
None.

## Rules that must always hold
1. However the callback behaves, no item is lost or listed twice, and the callback is only asked about two different items of the sorter's own listing. A refreshed sorter keeps this rule, and all the others, for its new listing.
2. With consistent comparisons and every change declared, each sort, page and rank matches the sorted listing, with equal items in the listing's order, whatever was asked, interrupted or refreshed before. So `peek` gives a rank only once no new or moved item could change it.
3. A failure or a cancel loses no work: repeating the call goes on from the comparison that was interrupted. A refresh with the unchanged listing doesn't start a sort, page or rank again, whenever it's done.
4. A check can be trusted, however it was interrupted. A circle that it reports is real: the callback gave each of its answers, and no order satisfies them all. A consistent comparison is never accused. It says `consistent` only if every pair within reach, and the first item with every other, agreed with the order both ways round.
5. Comparisons aren't wasted: a sorted folder takes one pass, whatever pages or ranks are asked for, and one page of a shuffled folder costs far less than a full sort. Where pages or an interrupted sort had split it before a refresh, finding each new or moved item's block may come on top of the pass.
6. The library's own work is cheap, whatever was asked before. A request's time keeps in step with its comparisons and the indexes that it returns. A refresh's keeps in step with the sizes of the two listings, times a logarithm if the old indexes don't rise.
7. A refresh compares nothing, leaves the old sorter as it was, and keeps what was learned about the kept items, even by way of one that's gone. A removal or a change seldom costs more than placing a new item. Only the step in progress may be done again, at up to two comparisons an item, in the four cases that README.md lists.
8. A moved item may cost what a new one may. The moved items are the fewest that would have to be taken out for the other old indexes to rise. After a finished sort, a removal costs nothing, and each new or moved item at most 3 × ⌈log₂ count⌉ comparisons in all, whatever is asked for. The count is that of the longest listing since it was added or moved. All the moves together then also cost at most one comparison for each item of the new listing.
9. A heap with the limit that README.md advises is enough, whatever was asked or refreshed before.

## Other rules
Requests:
- A reply with an error is an error, whatever its sign. The library doesn't tell a failure from a cancel: the caller's code does.
- A comparison that fails is never skipped, since any place for that item would be a guess. A callback that wants unreadable files last can answer so itself.
- Answers aren't cached, so a pair may be asked about more than once, and either way round.
- Pages follow only the first run in a folder, where a sort uses them all, so that the first page stays cheap.
- Items that come in the opposite order with ties among them aren't one run, so they take a few passes.
- A page uses the runs of an unfinished sort, though the step that was in progress may repeat a few comparisons. A split that has begun is finished by the next request that overlaps it.

Checks:
- A check reports one contradiction, and never repairs the order. It asks about the pairs within reach before the first item's other pairs.
- An interrupted check resumes, with the new call's reach, and a finished one starts afresh. Whatever that reach is, no answer is forgotten or repeated, and a pair that has been asked one way round is next asked the other. Otherwise, the pairs that a longer reach adds may come before the one that failed.
- A check that meets two neighbors the wrong way round sorts a copy and checks that in the same way, with the copy's own first item, to look for the circle. So it can cost another sort and another pass.

Refreshes:
- After a refresh that adds and moves nothing, the kept items that were settled still are. After one that adds any, no rank is settled until a request has been made, and the same may be so after a move.
- The first request after a refresh places every new or moved item among the earlier splits, whichever ranks it wants. Items that are added during a sort are sorted after the others.
- A scan of a stretch that may now be in order doesn't ask about neighbors whose order is known. The step in progress waits, and only gives way if the scan has saved more than that step had cost.

The pass over moved items:
- Moves that a request has begun to place don't count toward a later pass.
- If the old sorter knew only part of the order, the pass covers the longest run of each block, and all the other items count as new. It's only chosen if it saves placing many more items than it forgets.
- A refresh during the pass keeps its place, unless every item that it had passed is gone.
- An item that contradicts the known order during the pass is placed like a new one.

The demo:
- It exits with 1 if its check finds a contradiction, and with 2 if it has bad arguments, or can't read the folder or write the listing.
