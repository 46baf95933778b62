# lazysort

lazysort is a library for C that sorts items whose comparison may be slow, fail or be canceled, as in a file browser that sorts by size. You keep the items and compare them by index, and it gives you indexes in order. It's written in Stet.

You can ask for the whole order, for one page of it, or for the item at one *rank*, which is a position in the order, counting from 0. A page or a rank does only as much sorting as it needs, and a sort uses any runs that are already in order. Equal items keep their original order, and pages match a full sort, in whatever sequence you ask for them. It can also keep what it has learned when the items change, and look for comparisons that contradict each other.

## Sorting a list

Save this as example.c, in this folder. Its callback cancels the first request, to show how one resumes.

```c
#include "lazysort.h"
#include <errno.h>
#include <stdio.h>
#include <string.h>

static const char *names[] = {"notes", "music", "todo", "art", "photos"};
static int calls;

static lazysort_Reply by_name(void *context, int64_t first, int64_t second) {
  const char **items = context;
  if (++calls == 3) return (lazysort_Reply){.error = ECANCELED};
  return (lazysort_Reply){.sign = strcmp(items[first], items[second])};
}

int main(void) {
  lazysort_SorterOrProblem made = lazysort_Sorter_new(5);
  if (made.kind != lazysort_SorterOrProblem_ok) return 1;
  lazysort_Sorter sorter = made.ok;

  // Ask for the first two items, and ask again after a cancel.
  lazysort_IntListOrProblem page;
  for (;;) {
    page = lazysort_Sorter_page(&sorter, 0, 2, by_name, names);
    if (page.kind == lazysort_IntListOrProblem_ok) break;
    if (page.failed.kind != lazysort_Problem_interrupted) return 1;
    if (page.failed.interrupted.error != ECANCELED) return 1;
  }
  for (size_t i = 0; i < page.ok.size; i++) puts(names[page.ok.data[i]]);
  lazysort_drop_IntList(&page.ok);
  lazysort_drop_Sorter(&sorter);
}
```

These commands build the library, which can take some minutes, and run the example. It prints `art` and `music`.

```sh
stet release lazysort.stet --lib c -o out
cc -O2 -iquote out example.c out/lazysort_rt.c out/liblazysort.a -pthread -o out/example
out/example
```

hosts/c/browse.c is a larger demo, which lists a page of a folder by size. It pauses every 20 comparisons, and carries on after a file that it can't read. A third argument treats sizes within that many bytes as equal, and checks the order.

```sh
cc -O2 -iquote out hosts/c/browse.c out/lazysort_rt.c out/liblazysort.a -pthread -o out/browse
out/browse core 1
out/browse core 1 500
```

## The calls

| `lazysort_Sorter_…` | What it gives | Free that with |
|-|-|-|
| `new(count)` | A sorter for the items 0 to count - 1 | `lazysort_drop_Sorter` |
| `sort(&sorter, compare, context)` | Every index, in order | `lazysort_drop_IntList` |
| `page(&sorter, start, size, compare, context)` | The indexes from rank `start` on, as far as there are any | `lazysort_drop_IntList` |
| `select(&sorter, rank, compare, context)` | The index at one rank | |
| `peek(&sorter, rank)` | The same if it's already known, with no comparison | |
| `refresh(&sorter, old_indexes)` | Another sorter, for items that have changed | `lazysort_drop_Sorter` |
| `check(&sorter, reach, compare, context)` | A finding about the comparisons | `lazysort_drop_Finding` |

The callback's `sign` is negative if the first item comes first, positive if the second does, and 0 if they're equal. To fail or cancel, it gives any `error` but 0. The call then returns `interrupted`, with that code and pair and no indexes. Make the call again, and it goes on from that comparison.

A call returns `out_of_range`, and changes nothing, if a start or size is negative, a rank to select doesn't exist, a reach is under 1, or a count is negative or over 2^48.

You have to keep these rules:

- Refresh the sorter when the items change, and make a new one when the comparison does.
- Use a sorter from one thread at a time, and never from its own callback. To cancel from elsewhere, set a flag that the callback reads.
- Have the callback return, and not `longjmp`.

### When the items change

Your list of items is the *listing*. `refresh` takes a number for each item of the new listing: its old index, or -1 if it's new or has changed. The old indexes may come in any order, and one that's left out was removed. In the example, if "music" is removed, "photos" takes its place and "books" is added, the list is `{0, 4, 2, 3, -1}`. The call is `out_of_range` only if an old index comes twice, or a number is neither -1 nor an old index.

A refresh compares nothing, and leaves the old sorter as it was, so either may be used or dropped first. The new one takes every call and uses only the new indexes, so equal items go in the order of the new listing. An interrupted sort, page or select goes on where it stopped. `peek` gives a rank only once no new or moved item could change it.

A refresh takes your word for what has changed. If you leave a change out, the order may be stale, though it still has every index once, and a check judges it like any other.

You can refresh on a timer, since the unchanged listing costs a sort, page or select no comparisons. **But every refresh starts an unfinished check again,** so a check that takes longer than the timer's period never ends.

### Checking the comparisons

`check` finishes the sort. It then compares every two items that are at most `reach` ranks apart, and the first item with every other, both ways round. Its finding is one of these:

- `consistent` means that all those answers agree with the order. The sort's own answers aren't kept or judged, even if `check` did the sorting.
- `circular` gives a *circle*: two or three answers that no order can satisfy, such as a = b, b = c, c < a.
- `misplaced` gives an answer that puts two neighbors the other way round, where no circle was found. An item may have changed since it was sorted, or the circle may need a longer reach.

Only a reach of `count`, which tries every pair, rules out every circle. **A shorter check can say `consistent` and miss a circle among items that are far apart,** if the first item isn't in it. It can also miss one in which the first item ties with another, as in first = a, a < b, b = first, where a and b are out of each other's reach.

### Running out of memory

That aborts the process, unless you make the call in `lazysort_TRY`. Give each sorter a zeroed `lazysort_Heap`, and use it for every call that makes, changes or drops the sorter or one of its results:

```c
lazysort_Heap heap = {0};  // Set its limit to cap the memory.
lazysort_SorterOrProblem made;
if (lazysort_TRY(&heap, made = lazysort_Sorter_new(count)) != lazysort_RETURNED) return ENOMEM;
```

**If you set a limit, allow 500 bytes an item plus 64 KB.** For a refreshed sorter, count the longer of its two listings. That's enough for one sorter, whatever was asked or refreshed before. Results that you keep, and other sorters in the same heap, come on top.

After `lazysort_OUT_OF_MEMORY`, **the sorter is lost, along with every list or finding that it has returned.** Their memory has been freed, so don't read or drop them, and copy any page that you need to keep. A later `lazysort_TRY` with that heap makes no call, and gives `lazysort_HEAP_LOST`. Start again with a new heap and a new sorter. Sorters in other heaps aren't affected.

**Call `refresh` with the new sorter's heap.** The two sorters share no memory, so if a fresh heap runs out, the old one keeps all its work and results. If you use the old sorter's heap, running out loses both.

## What's proved

The compiler proves these rules however the callback behaves, as long as it returns. They also hold for a refreshed sorter and its own listing, whatever has moved, and even if a change wasn't declared.

- A sort gives every index exactly once. Two ranks never have the same index, and a rank keeps its index once it has one.
- The callback is only asked about two different items that exist, and so never about one that's gone.
- Every call ends, and none panics. A call is refused exactly when a number is out of range or an old index comes twice, and then changes nothing.
- The callback's first error stops the call, which reports that code and pair. Nothing else interrupts a call.
- An interrupted sort, page or select loses no work. Repeat it, and it starts with the pair that failed. Given the same answers, it makes the same comparisons and gives the same result as an unbroken call, however often it's interrupted or refreshed with the unchanged listing.
- A page costs no comparisons if `peek` already gives all its ranks, and nor does repeating a finished sort.
- Each answer in a finding was given by the callback, and no order can satisfy those in a circle.
- A check that reports `consistent` has itself asked about every two items within reach, and the first item with every other, both ways round. All its answers after the sort agree with each other and with the order. If it was interrupted, the reach is that of the last call.

The callback is *consistent* if some number for each item explains all its replies. Then these hold too, after any calls and interruptions, and after any refreshes that declared every change:

- A sort is in order, with equal items in the listing's order. Pages, ranks and `peek` match it, so a refreshed sorter gives just what a new one would.
- A check reports `consistent`.

The proofs trust the compiler and its C interface. They suppose that you keep the rules under "The calls", and that memory and stack don't run out. "Loses no work" is about repeating one request, with no other request in between, and no refresh that changes the listing.

No rule rests on a check at run time. The claims are in lazysort.stet, and the laws about several calls are in proved.stet.

## What's only tested

`stet test --scripts` runs the tests, which are mostly in tests/ and hosts/c/. These are tested and not proved:

- The costs are as given below. No proof says that a request takes few comparisons.
- A refresh that changes the listing keeps what was learned. The proof only says that what it keeps is true.
- A check that reports `consistent` asks each of its pairs just once each way, and no others, even if it's resumed with another reach.
- A check of every pair reports a circle if there is one, as long as the answers don't change. The proof would also allow `misplaced`.
- If a difference that wraps at 32 bits makes a circle, even a short check reports it.
- When a check meets misplaced neighbors and sorts a copy, it compares that copy's first item with every other too.
- The callback is only called by `Transcript.ask` in core/callback.stet, which is where the proofs see its replies.
- Running out of memory does what's said above, the advised limit is enough, and so is a small stack.
- The C interface, the example and the demo work.

## What it costs

This is the fine print, and it supposes a consistent callback. It uses these words:

- A *pass* is one comparison for each item.
- To find a page, a sorter makes *splits*. Each picks one item, its *pivot*, and divides the others into those before it and those after it.
- The splits leave *blocks*. A block's items are known to fill a range of ranks, in an order that may not be known yet.
- The *moved* items of a refresh are the fewest that would have to be taken out for the other old indexes to rise. So filling a gap with the last item moves just that one.

Items that are in order, or strictly reversed, take one pass, whatever you ask for. For a million shuffled items, the first or last page takes 1.01 passes, the median 1.6, a sort 18.7 like glibc's qsort, and every page in turn 22.5. If they're in order with 1% changed, a sort takes 1.5 passes, but every page in turn takes 16.8. A callback that spoils every pivot makes the median take 7.4. A check adds 2 × reach + 2 passes to the sort.

On shuffled items, requests that keep interrupting each other cost at most 15% more than they would one by one. On nearly sorted ones, a page that breaks into a sort adds under three passes.

The library's own time keeps in step with the comparisons, whatever was asked before. It's about 40 ns for each, or up to three times that if it's often paused. A refresh's time keeps in step with the sizes of the two listings, times a logarithm if items have moved. For a million items, that's 0.04 to 0.2 s.

Memory peaks at 20 to 48 bytes an item for a sort, a check or scrolling, and at about twice that after small pages from all over the order. Removals and changes can shrink the blocks to an item or two each, and the most that's been measured then is 280.

### After items are added, removed or changed

- After a finished sort, removing items costs nothing, and `peek` gives every rank at once. Each new item costs at most 3 × ⌈log₂ count⌉ comparisons over all later requests, and usually a third of that. The count is that of the longest listing since the item was added or moved.
- After only some pages or ranks, the sorter is still lazy. The first request finds each new item's block. After a few changes to a large shuffled listing, the same page usually costs under a tenth of what a new sorter's would.
- During a request, removing or changing an item seldom costs more than placing a new one. Later splits and merges may differ, so the request can also be luckier or unluckier than it would have been.
- A listing that's in order still takes at most one pass. If it was split while it was out of order, finding each new or moved item's block is extra.

A removal or a change can still cost up to two comparisons an item, in four cases. **If one of them happens at every refresh, a request may not end until the changes stop.**

1. The item was the pivot of a split in progress, which begins again.
2. It was the pivot of a finished split. The next new item that needs that split waits for a search of a block beside it. The search begins again if the best item that it has found is removed, changed or moved.
3. The listing, or the stretch of it that's being worked on, may now be in order, as when the item was the only one out of place. A scan goes as far as the first item that's out of place, and then the request resumes. Later scans don't repeat it.
4. The pass over moved items, described below, was trying a stretch of new items where the listing has them. It may try those again.

### After items move

A move isn't free, since only a comparison can tell whether the item has passed one of its equals. Each moved item has the same limits on its cost as a new one.

After a finished sort, all the moves together also cost at most one pass over the new listing, even through several refreshes with nothing asked between them. New items cost what they otherwise would, on top.

- Once the moved items' limits add up to more than a pass, the first request makes that whole *pass over moved items*, even for one page. For 100,000 items that starts at about 2,000 moves, so a few more moves can make a page 25 times dearer.
- One change that isn't declared among many moves can cost a whole sort.
- **After scattered pages and many moves, a page can cost several times what a new sorter's would,** since each moved item has to find its block. If the whole listing comes back in another order and wasn't sorted, a new sorter may be cheaper.
