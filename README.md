# lazysort

A library for C that sorts, selects and pages through items whose comparison may be slow, fail or be canceled. You keep the items and compare them by index, and it gives you indexes in order. It's written in Stet.

- A full sort uses the runs that are already in order. A page or a rank partitions only as much as it needs. Items that are all in order take one pass, whatever you ask for.
- Equal items keep their original order, and pages match a full sort, in whatever sequence you ask for them.
- Any comparison may stop the call. Make the call again, and it goes on from that comparison.
- When items are added, removed, changed or moved, a refresh keeps what's known.
- A checking pass reports circular comparisons among items that are near each other in the order, and tests the first item against all the rest.

## Using it

```c
#include "lazysort.h"
#include <stdio.h>
#include <string.h>

static lazysort_Reply by_name(void *context, int64_t first, int64_t second) {
  const char **names = context;
  // To fail or cancel, return a code of your own, as in (lazysort_Reply){.error = ECANCELED}.
  return (lazysort_Reply){.sign = strcmp(names[first], names[second])};
}

int main(void) {
  const char *names[] = {"notes", "music", "todo", "art", "photos"};
  lazysort_SorterOrProblem made = lazysort_Sorter_new(5);
  if (made.kind != lazysort_SorterOrProblem_ok) return 1;
  lazysort_Sorter sorter = made.ok;

  lazysort_IntListOrProblem page = lazysort_Sorter_page(&sorter, 0, 2, by_name, names);
  if (page.kind == lazysort_IntListOrProblem_ok) {
    for (size_t i = 0; i < page.ok.size; i++) puts(names[page.ok.data[i]]);  // art, music
    lazysort_drop_IntList(&page.ok);
  } else if (page.failed.kind == lazysort_Problem_interrupted) {
    puts(strerror(page.failed.interrupted.error));  // The same call would resume.
  }

  // Now "music" is removed, "photos" takes its place, and "books" is added. Each item gives its old
  // index, or -1.
  const char *new_names[] = {"notes", "photos", "todo", "art", "books"};
  int64_t old_indexes[] = {0, 4, 2, 3, -1};
  made = lazysort_Sorter_refresh(&sorter, (lazysort_IntSlice){old_indexes, 5});
  lazysort_drop_Sorter(&sorter);
  if (made.kind != lazysort_SorterOrProblem_ok) return 1;
  sorter = made.ok;

  lazysort_IntOrProblem second = lazysort_Sorter_select(&sorter, 1, by_name, new_names);
  if (second.kind == lazysort_IntOrProblem_ok) puts(new_names[second.ok]);  // books

  lazysort_drop_Sorter(&sorter);
}
```

Save that as example.c, and build it:

```sh
stet release lazysort.stet --lib c -o out
cc -O2 -iquote out example.c out/lazysort_rt.c out/liblazysort.a -pthread -o out/example
out/example
```

| `lazysort_Sorter_…` | Gives | Free it with |
|-|-|-|
| `new(count)` | A sorter for the items 0 to count - 1 | `lazysort_drop_Sorter` |
| `refresh(&sorter, old_indexes)` | Another sorter, for a listing that has changed | `lazysort_drop_Sorter` |
| `sort(&sorter, compare, context)` | Every index, in order | `lazysort_drop_IntList` |
| `page(&sorter, start, size, compare, context)` | The indexes from rank `start` on | `lazysort_drop_IntList` |
| `select(&sorter, rank, compare, context)` | The index at one rank, counting from 0 | |
| `peek(&sorter, rank)` | The same if it's already known, with no comparison | |
| `check(&sorter, reach, compare, context)` | A finding | `lazysort_drop_Finding` |

`check` finishes the sort, and then compares every two items that are at most `reach` ranks apart, and the item at rank 0 with every other, both ways round. The least reach is 1, and a reach of `count` tries every pair. The finding is one of these:

- `consistent`: all those answers agree with the order. The sort's answers aren't kept or judged, even if `check` did the sorting.
- `circular`: two or three answers that no order can satisfy, such as a = b, b = c, c < a.
- `misplaced`: an answer that puts two neighbors the other way round, where the check found no circle. An item may have changed since it was sorted, or the circle may need a longer reach.

Only a check of every pair rules out every circle. **A circle among items that are far apart can still be missed, if the first item isn't in it.** So can one with the first item, if that ties with another item in the circle, as in first = a, a < b, b = first, where a and b are out of each other's reach.

What a caller has to do:

- Refresh the sorter when the items change, and make a new one when the comparison does.
- Use a sorter from one thread at a time, and never from its own callback. To cancel from elsewhere, set a flag that the callback reads. Have the callback return, and not `longjmp`.

## When the items change

`refresh` takes a number for each item of the new listing, in order: its old index, or -1 if it's new or has changed. An old index that's left out was removed. The old indexes may come in any order. The call is `out_of_range` only if the list has an old index twice, or a number that's neither -1 nor an old index.

It compares nothing, and leaves the old sorter as it was. Either sorter may be used or dropped first. The new one takes every call, and uses only the new indexes, so equal items go in the order of the new listing. Its `peek` gives a rank only once no new or moved item could change it, and its first check starts afresh.

A refresh takes your word for what has changed. If you leave a change out, the order may be stale, though it still has every index once, and a check judges it like any other.

| If the old sorter had | Then with consistent comparisons |
|-|-|
| Finished a sort | Removing items costs nothing, and `peek` gives every rank at once. Each new item costs at most 3 × ⌈log₂ count⌉ comparisons over all later requests, and usually about a third of that. The count is that of the longest listing since the item was added or moved. |
| Only some pages or ranks | It's still lazy. The first request finds which piece of the folder each new item is in. After a few changes to a large shuffled folder, the same page usually costs under a tenth of what a new sorter's would. |
| Been interrupted | The request goes on where it stopped. Removing or changing an item seldom costs more than placing a new one. Later splits may pick other pivots, and later merges other runs, so a request can also be luckier or unluckier than it would have been. |

A refresh with the unchanged listing costs a sort, page or rank no comparisons at all, so you can refresh on a timer. A removal or a change can still cost up to two comparisons an item, in these cases:

- The item was the pivot of a split in progress, which begins again.
- It was the pivot of a finished split. The next new item that needs that split waits for a search of one of the pieces beside it. That search begins again if the best item that it has found so far is removed, changed or moved.
- The listing, or the stretch of it that's being worked on, is nearly sorted and may now be in order, as when the item was the one out of place. A scan goes as far as the first item that's out of place, and then the request resumes. Later scans don't repeat it.
- The pass over moved items, described below, was trying a stretch of new items where the listing has them. It may try those again.

If one of those happens at every refresh, a request may not end until the changes stop.

The *moved* items are the fewest that would have to be taken out for the other old indexes to rise. So filling a gap with the last item moves just that one. A move isn't free, since only a comparison can tell whether the item has passed one of its equals. With consistent comparisons:

- A moved item has the same limits on its cost as a new one, in each row of that table.
- After a finished sort, all the moves together also cost at most one comparison for each item of the new listing, over all later requests. New items cost what they otherwise would, on top. That also holds through several refreshes with nothing asked between them.
- If so many have moved that their limits add up to more than that, the first request makes the whole pass, even for one page. In a folder of 100,000, that starts at about 2,000 moves, so a few more moves can make a page 25 times dearer.
- One change that isn't declared among many moves can cost a whole sort.
- **After scattered pages and many moves, a page can cost several times what a new sorter's would,** since each moved item has to find its piece. If the whole listing comes back in another order and wasn't sorted, a new sorter may be cheaper.

A listing that's in order still takes at most one pass. If pages or an interrupted sort had split it while it was out of order, finding the piece for each new or moved item is extra.

For 100,000 shuffled items, hosts/c/refresh.c counts these:

| Request | Comparisons |
|-|-:|
| A page and a sort, after a sort and ten changes | about 180 |
| The first page again, with one item removed and one added elsewhere | 1 |
| The rest of a sort that had made 1,000,000 of its 1,541,000, with one added | 541,000 |
| A sort, after a sort and the last item filling a gap | 17 |
| A page and a sort, after a sort and a new order for the whole listing | 99,999 |

The refresh itself takes time in step with the sizes of the two listings. For a million items that's 0.04 s after a sort, and 0.2 s if small pages have left them in many pieces. If the old indexes don't rise, that may grow by a logarithm, and a million in a drawn order take 0.1 s after a sort.

## Running out of memory

That aborts the process, unless you make the call in `lazysort_TRY`. Give each sorter a zeroed `lazysort_Heap`, and use it for every call that makes, changes or drops the sorter or one of its results:

```c
lazysort_Heap heap = {0};  // Set its limit to cap the memory.
lazysort_SorterOrProblem made;
if (lazysort_TRY(&heap, made = lazysort_Sorter_new(count)) != lazysort_RETURNED) return ENOMEM;
```

Unlike an interruption, `lazysort_OUT_OF_MEMORY` can't be resumed. **The sorter is lost, along with its work and every list or finding that it has returned.** Their memory has already been freed, so don't read or drop them, and copy any page that you need to keep. A later `lazysort_TRY` with that heap makes no call, and gives `lazysort_HEAP_LOST`. Start again with a new heap and a new sorter. Sorters that have other heaps aren't affected.

**Call `refresh` with the new sorter's heap,** since it only reads the old sorter, and the two share no memory. If that's a fresh heap and memory runs out, only the new sorter is lost, and the old one keeps all its work and results. If you use the old sorter's heap instead, running out loses both.

## The demo

hosts/c/browse.c lists a page of a folder by size. It pauses every 20 comparisons as if to draw a frame, and carries on after a file that it can't read. A third argument treats sizes within that many bytes as equal, and shows a circle if it finds that this makes one.

```sh
cc -O2 -iquote out hosts/c/browse.c out/lazysort_rt.c out/liblazysort.a -pthread -o out/browse
out/browse core 1
out/browse core 1 500
```

## What it costs

These are comparisons per item, for a million items, as hosts/c/large.c counts them. The library's own work takes about 40 ns a comparison, and two or three times that if it's paused at every other one.

| Request | Comparisons per item |
|-|-:|
| Sort, shuffled (glibc's qsort also takes 18.7) | 18.7 |
| Sort, one page or every page, in order or strictly reversed | 1.0 |
| Sort, in order with 1% changed | 1.5 |
| Every page in turn, in order with 1% changed | 16.8 |
| The first or last page of 50, shuffled | 1.01 |
| The median, shuffled | 1.6 |
| Every page in turn, shuffled | 22.5 |
| A check that says `consistent`, after the sort | 2 × reach + 2 |

Memory peaks at 20 to 48 bytes an item for a sort, a check or scrolling. Small pages from all over the folder leave it in many pieces, which take about twice that. Removals and changes can shrink those to an item or two each, and the most that's been measured then is 280 bytes an item.

**If you set a heap's limit, allow 500 bytes an item plus 64 KB.** For a refreshed sorter, count the items of the longer of its two listings. That's enough for one sorter, whatever was asked or refreshed before. Any earlier results that you keep, and any other sorter in the same heap, come on top.

## What's proved

However the callback behaves, as long as it returns:

- A sort gives every index exactly once. Two ranks never have the same index, and a rank keeps its index once it has one.
- The callback is only asked about two different items that exist.
- Every call ends, and none panics. A call is refused exactly when a number is out of range or a refresh's list has an old index twice, and then changes nothing.
- The callback's first error stops the call, which reports that code and pair. Nothing else interrupts a call.
- An interrupted sort, page or select loses no work. Repeat it, and it starts with the pair that failed. Given the same answers, it makes the same comparisons and gives the same result as an unbroken call, however often it's interrupted. That also holds if you refresh with the unchanged listing between any two attempts.
- A page costs no comparisons if `peek` already gives all its ranks, and nor does repeating a finished sort.
- Each answer in a finding was given by the callback, and no order can satisfy those in a circle.
- A check that reports `consistent` has itself asked about every two items within reach, and the first item with every other, both ways round. All its answers after the sort agree with each other and with the order. That holds even if it was interrupted, and the reach is then that of the last call.

A refreshed sorter keeps each of those rules for its own listing, whatever has moved, and even if a change wasn't declared. So it never asks about an item that's gone.

If the callback's replies so far are consistent, meaning that some number for each item explains them all, then after any sequence of calls and interruptions:

- A sort is in order, with equal items in their original order. Pages and ranks match it.
- A check reports `consistent`.
- Both still hold after any number of refreshes and moves, if every change was declared, so that the kept items compare as they did. So a refreshed sorter gives the order, pages and ranks that a new one would, and `peek` gives no others.

The claims are on the functions in lazysort.stet, and proved.stet has the laws about several calls.

### Where the proofs stop

- They're about the Stet code. They trust the compiler and its C interface, and that the caller does what's listed under "Using it".
- They suppose that memory and stack don't run out.
- They see the callback's replies through `Transcript.ask` in core/callback.stet, which is the one place that calls it. That nothing calls it some other way is only tested.
- "Loses no work" is about repeating one request on one sorter, with no other request in between, and no refresh that changes the listing.
- They don't say that a request takes few comparisons.

## What's only tested

- The numbers of comparisons. That includes one pass for a sorted folder, whatever is asked for, and a callback that spoils every pivot.
- That a refresh which changes the listing keeps any work at all, and each of its costs above, including that it counts the fewest items as moved. The proof only says that what it keeps is true.
- On shuffled folders, different requests that keep interrupting each other cost at most 15% more than they would one by one. On nearly sorted ones, a page that breaks into a sort adds under three comparisons an item.
- The library's own time keeps in step with the comparisons, whatever was asked before and however often it's paused.
- A check that reports `consistent` asks each of its pairs just once each way, and no others, even if it's interrupted and resumed with another reach. The proof only says that it leaves out no pair and forgets no answer.
- A difference that wraps at 32 bits is reported as a circle even at a short reach, if it makes one.
- The copy that a check sorts after it meets misplaced neighbors has its first item compared with every other too.
- A check of every pair reports a circle if there is one, as long as the answers don't change. The proof only rules out `consistent`, so it would allow `misplaced`.
- What happens when memory runs out, how much is used, that the advised limit is enough, and that a small stack is enough.
- The C interface, the example above and the demo, which test/hosts.sh runs.

No rule rests on a check at run time.
