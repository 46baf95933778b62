# Reviews

## 2027-01-07, of df96e8a

I found one bug, about memory. I saw no wrong order, lost item or panic.

### Bug: a refresh runs out of memory within the limit that README.md advises

README.md says to allow a refreshed sorter "100 bytes an item plus 64 KB", counting the longer of its
two listings. Both inputs start with 100,000 items, where item i has the size i³ mod 100,019. Three
shuffled folders failed in the same way. The last call is made in `lazysort_TRY`, with a fresh heap
that has that limit.

| Input | Limit | Least limit that works |
|-|-:|-:|
| Ask for the page of 10 at ranks 0, 100, 200 and so on. Refresh with [0, 10, 20, …], which keeps 10,000 items. Refresh that with [0, 1, …, 9999]. | 1,065,536 | about 1,665,000 |
| Sort. Refresh with -1 for items 0, 3, 6 and so on, and the others where they were. Ask for the page of 1 at ranks 0, 10, 20 and so on. Refresh with [0, 1, …, 99999]. | 10,065,536 | about 13,300,000 |

- **The right answer** is a new sorter, since the heap has what README.md asks for.
- **The program** gives `lazysort_OUT_OF_MEMORY` for the last refresh, though that changes nothing in
  the listing. The new sorter is lost, and the same call fails again with another such heap.

A folder that never shrinks gets there by degrees too. After eight rounds of 2,000 drawn ranks and a
refresh that changed a tenth of the items, a refresh needed 105 bytes an item, and after twelve 113.

### For the owner to decide

README.md or NOTES.md allows each of these, but they could hurt a user. The folder has 100,000
shuffled items unless it says otherwise.

1. **Frequent refreshes can keep the first page from ever appearing.** Ask for the first page of 50,
   cancel after 2,000 answers, refresh with the unchanged listing, and repeat. There was still no page
   after 4,000,000 comparisons. With 2,500 answers between refreshes it takes about 104,000, and a full
   sort that's refreshed every 1,000 ends after 1,543,000. "The step in progress may be done again"
   allows this, but a browser with slow comparisons that refreshes on a timer would stay blank.
2. **They can keep the pass over moved items from ending too.** Sort a folder that has 2,000 empty
   files. Refresh it in a drawn order with 2,000 new items, and then refresh it unchanged after every
   1,000 answers. The sort hadn't ended after 1,000,000 comparisons, where rule 14 gives 204,000. With
   3,000 answers between refreshes it takes 134,000. NOTES.md says that such a pass "begins again".
3. **A page after a refresh can cost more than a new sorter's.** After ten scattered pages, the listing
   came back in a drawn order. The first page took 429,000 comparisons, and a new sorter's 103,000.
4. **One undeclared change among many moves can cost a whole sort.** After a sort, one small file grew
   and the listing came back in a drawn order. The next sort took 1,641,000 comparisons, not 100,000.
5. **A few more moves can make a page 25 times dearer.** After a sort, the first page took 3,874
   comparisons with 1,950 moves, and 99,999 with 1,975.
6. **A short check can say `consistent` of a circle.** Of 100 items in order, let only the pair 10 and
   90 answer the other way round. Reach 1 gives `consistent`, and reach 100 `circular`. So it is if all
   items tie except that 1 < 9.

### What I tried

Everything was called through the C interface, by programs that aren't committed.

- 900,000 drawn histories of sorts, pages, cancels and refreshes, with ties, moves, and listings that
  came back in order, against a plain stable sort. Every order matched. I held them to rule 14 after a
  finished sort, and to one pass for a listing in order. One took 31 comparisons for a limit of 30,
  with two moves and a folder that shrank from 35 items to 32 over two refreshes.
- One removal, addition or move during an interrupted request, in ten shapes of folder. The most that
  was lost was 1.05 comparisons an item.
- Times for 250,000 and a million items, paused at every comparison, after five kinds of history and
  five kinds of new listing. They grew in step with the comparisons.
- Random replies, errors, extreme numbers and empty lists under valgrind, which found no fault or leak.
- The least heap for sorts, checks and scattered ranks. A sorter that's never refreshed needed at most
  57 bytes an item.
- The demo, with broken and looping links, an empty folder and bad arguments.

## 2027-01-07, a second review, of 9302922

I found one more bug, about wasted comparisons. I saw no wrong order, lost item or panic. The code
hasn't changed since the review above, so its findings are still open.

### Bug: in a nearly sorted folder, each removal or change can start an interrupted request again

The folder has 100,000 items, and item i has the size i, except that items 10 and 11 are swapped.
Items 250, 750, 1,250 and so on can't be read, which is 200 in all, so the callback returns `EIO` for
any pair that has one. After each error, refresh without that item, and repeat the request.

| Request | Comparisons | If every item can be read | If the folder is shuffled |
|-|-:|-:|-:|
| The first page of 50 | 6,899,340 | 101,765 | 102,726 |
| The page of 50 from rank 50,000 | 6,949,274 | 152,021 | 159,218 |
| A sort | 5,070,507 | 100,009 | 1,535,012 |

- **The right answer** is about the middle column, as it is for a shuffled folder, or if items 10 and
  11 aren't swapped. SPEC.md says that the library uses runs and resumes interrupted work, and a test
  is named "dropping each file that can't be read doesn't start a page again".
- **The program** gives the right order, but the first page costs more than four full sorts of a
  shuffled folder. At 0.1 ms a comparison, that's 11 minutes in place of 10 seconds. With 1,000
  unreadable items (50, 150, 250 and so on), the sort takes 24,848,505 comparisons.

It also happens in a folder that's in order with 100 drawn sizes changed, whose first page took
6,284,680. And it happens in a strictly reversed one, if each unreadable item is declared as changed
and then compares as the largest. That first page took 9,939,845.

**If one file keeps changing, as a download does, the request may never end.** Here every item can be
read. Cancel after each 10,000 answers, add 1 to the last item's size, refresh with -1 for it, and
repeat the request. None of these had ended after 10,000,000 comparisons, nor had they when the last
item was removed each time instead.

| Size of item i | Request | Comparisons if the refreshes change nothing |
|-|-|-:|
| i, with 10 and 11 swapped | The first page of 50 | 101,765 |
| The same | A sort | 100,010 |
| i mod 12,500, which is eight runs | A sort | 399,990 |
| 100 × ⌊i / 100⌋ + (37 × i mod 100) | The page of 50 from rank 50,000 | 153,445 |

The first two don't end with 50,000 answers between the changes either. A shuffled folder ends all
three kinds of request, at most 3% dearer than with no refresh.

The smallest case is one removal. In the first folder, cancel the first page after 90,000 answers. It
needs 11,765 more after a refresh that changes nothing, and 101,761 after one without the last item.

No single refresh went over README.md's two comparisons an item, and the last line of NOTES.md allows
a scan of a stretch "that may now be sorted". I count it as a bug because of the total, and because
items 10 and 11 were seen to be out of order and are both still there. It differs from the first gap
above, which needs no change, but under 2,500 answers between refreshes.

### For the owner to decide

Nothing new. I didn't try the six gaps above again.

### What I tried

Everything was called through the C interface of a release build, by programs that aren't committed.
"Each shape" is 16 shapes of folder, from shuffled to nearly sorted, with and without ties.

- Many refreshes during one request, in each shape, which found the bug. Unreadable items were
  removed, replaced by the last item, or declared as changed.
- The ticket's rule that rising old indexes behave as before. In 100,000 drawn histories, some with
  wrong replies, every question, result and `peek` matched a build of ed1a473.
- 400,000 checks of up to 71 items, after pages, cancels, moves and undeclared changes. The callbacks
  had a tolerance, a wrapped difference, one wrong pair or an item that ties with all. A check of every
  pair gave `circular` exactly when there was a circle, and so did reach 1 for a wrapped difference.
- One removal during an interrupted sort, in 30,000 drawn histories, most with many new items. The
  most that was lost was 1.46 comparisons an item.
- A listing that grows by 1,000 items at a time, and 1,000 rounds of deleting a file from the first
  page and adding another, in each shape. I also declared a split's pivot as changed. All stayed cheaper
  than a sort of a shuffled folder, or within 2% of one.
- Four threads refreshing one sorter at once, a callback that uses another sorter and runs out of
  memory there, and chains of refreshes that free each old heap at once. Valgrind found no fault.
- A fiber, and thread stacks down to 32 KB, with 20,000 items.
- The least heap for scattered ranks in each shape, with no refresh, which was under 50 bytes an item.
