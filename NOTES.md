# Notes

## Open questions
- How much should the checking pass look at? Finding every circle takes every pair, which is too slow for a large folder. So the caller gives a reach, and the pass compares the items that are at most that far apart in the order.
- Should a comparison that fails be skipped? It isn't, since any place for that item would be a guess. The call stops and names the pair, and the next call asks again. A callback that wants unreadable files last can answer so itself.

## Rules that must always hold
1. No file is lost or listed twice, however the callback behaves.
2. With consistent comparisons the order is sorted, and equal items keep their original order.
3. With consistent comparisons, pages and ranks asked for in any sequence match a full sort.
4. A failure or a cancel loses no work: repeating the call goes on from the comparison that was interrupted.
5. A circle that's reported is real: the callback gave each of its answers, and no order satisfies them all.
6. The callback is only asked about two different items that exist.
7. Comparisons aren't wasted: a sorted folder takes one pass, and one page costs far less than a full sort.
