# Reviews

## 2027-01-07, of df96e8a

I found one bug, about memory. I saw no wrong order, lost item or panic.

### Bug: a refresh runs out of memory within the limit that README.md advises

README.md says to allow a refreshed sorter "100 bytes an item plus 64 KB", counting the longer of its
two listings. Both inputs start with 100,000 items, where item i has the size i³ mod 100,019. Three
shuffled folders failed in the same way. The last call is made in `lazysort_TRY`, with a fresh heap
that has that limit.

| Input | Limit | Least limit that works |
|-|-:|-:|
| Ask for the page of 10 at ranks 0, 100, 200 and so on. Refresh with [0, 10, 20, …], which keeps 10,000 items. Refresh that with [0, 1, …, 9999]. | 1,065,536 | about 1,665,000 |
| Sort. Refresh with -1 for items 0, 3, 6 and so on, and the others where they were. Ask for the page of 1 at ranks 0, 10, 20 and so on. Refresh with [0, 1, …, 99999]. | 10,065,536 | about 13,300,000 |

- **The right answer** is a new sorter, since the heap has what README.md asks for.
- **The program** gives `lazysort_OUT_OF_MEMORY` for the last refresh, though that changes nothing in
  the listing. The new sorter is lost, and the same call fails again with another such heap.

A folder that never shrinks gets there by degrees too. After eight rounds of 2,000 drawn ranks and a
refresh that changed a tenth of the items, a refresh needed 105 bytes an item, and after twelve 113.

### For the owner to decide

README.md or NOTES.md allows each of these, but they could hurt a user. The folder has 100,000
shuffled items unless it says otherwise.

1. **Frequent refreshes can keep the first page from ever appearing.** Ask for the first page of 50,
   cancel after 2,000 answers, refresh with the unchanged listing, and repeat. There was still no page
   after 4,000,000 comparisons. With 2,500 answers between refreshes it takes about 104,000, and a full
   sort that's refreshed every 1,000 ends after 1,543,000. "The step in progress may be done again"
   allows this, but a browser with slow comparisons that refreshes on a timer would stay blank.
2. **They can keep the pass over moved items from ending too.** Sort a folder that has 2,000 empty
   files. Refresh it in a drawn order with 2,000 new items, and then refresh it unchanged after every
   1,000 answers. The sort hadn't ended after 1,000,000 comparisons, where rule 14 gives 204,000. With
   3,000 answers between refreshes it takes 134,000. NOTES.md says that such a pass "begins again".
3. **A page after a refresh can cost more than a new sorter's.** After ten scattered pages, the listing
   came back in a drawn order. The first page took 429,000 comparisons, and a new sorter's 103,000.
4. **One undeclared change among many moves can cost a whole sort.** After a sort, one small file grew
   and the listing came back in a drawn order. The next sort took 1,641,000 comparisons, not 100,000.
5. **A few more moves can make a page 25 times dearer.** After a sort, the first page took 3,874
   comparisons with 1,950 moves, and 99,999 with 1,975.
6. **A short check can say `consistent` of a circle.** Of 100 items in order, let only the pair 10 and
   90 answer the other way round. Reach 1 gives `consistent`, and reach 100 `circular`. So it is if all
   items tie except that 1 < 9.

### What I tried

Everything was called through the C interface, by programs that aren't committed.

- 900,000 drawn histories of sorts, pages, cancels and refreshes, with ties, moves, and listings that
  came back in order, against a plain stable sort. Every order matched. I held them to rule 14 after a
  finished sort, and to one pass for a listing in order. One took 31 comparisons for a limit of 30,
  with two moves and a folder that shrank from 35 items to 32 over two refreshes.
- One removal, addition or move during an interrupted request, in ten shapes of folder. The most that
  was lost was 1.05 comparisons an item.
- Times for 250,000 and a million items, paused at every comparison, after five kinds of history and
  five kinds of new listing. They grew in step with the comparisons.
- Random replies, errors, extreme numbers and empty lists under valgrind, which found no fault or leak.
- The least heap for sorts, checks and scattered ranks. A sorter that's never refreshed needed at most
  57 bytes an item.
- The demo, with broken and looping links, an empty folder and bad arguments.
