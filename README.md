# lazysort

A library for C that sorts, selects and pages through items whose comparison may be slow, fail or be canceled. You keep the items and compare them by index, and it gives you indexes in order. It's written in Stet.

- A full sort uses the runs that are already in order. A page or a rank partitions only as much as it needs. Items that are all in order take one pass, whatever you ask for.
- Equal items keep their original order, and pages match a full sort, in whatever sequence you ask for them.
- Any comparison may stop the call. Make the call again, and it goes on from that comparison.
- A checking pass reports the circular comparisons that it meets.

## Using it

```c
#include "lazysort.h"
#include <stdio.h>
#include <string.h>

static lazysort_Reply by_name(void *context, int64_t first, int64_t second) {
  const char **names = context;
  // To fail or cancel, return a code of your own, as in (lazysort_Reply){.error = ECANCELED}.
  return (lazysort_Reply){.sign = strcmp(names[first], names[second])};
}

int main(void) {
  const char *names[] = {"notes", "music", "todo", "art", "photos"};
  lazysort_SorterOrProblem made = lazysort_Sorter_new(5);
  if (made.kind != lazysort_SorterOrProblem_ok) return 1;
  lazysort_Sorter sorter = made.ok;

  lazysort_IntListOrProblem page = lazysort_Sorter_page(&sorter, 0, 2, by_name, names);
  if (page.kind == lazysort_IntListOrProblem_ok) {
    for (size_t i = 0; i < page.ok.size; i++) puts(names[page.ok.data[i]]);  // art, music
    lazysort_drop_IntList(&page.ok);
  } else if (page.failed.kind == lazysort_Problem_interrupted) {
    puts(strerror(page.failed.interrupted.error));  // The same call would resume.
  }

  lazysort_drop_Sorter(&sorter);
}
```

Save that as example.c, and build it:

```sh
stet release lazysort.stet --lib c -o out
cc -O2 -iquote out example.c out/lazysort_rt.c out/liblazysort.a -pthread -o out/example
out/example
```

| `lazysort_Sorter_…` | Gives | Free it with |
|-|-|-|
| `new(count)` | A sorter for the items 0 to count - 1 | `lazysort_drop_Sorter` |
| `sort(&sorter, compare, context)` | Every index, in order | `lazysort_drop_IntList` |
| `page(&sorter, start, size, compare, context)` | The indexes from rank `start` on | `lazysort_drop_IntList` |
| `select(&sorter, rank, compare, context)` | The index at one rank, counting from 0 | |
| `peek(&sorter, rank)` | The same if it's already known, with no comparison | |
| `check(&sorter, reach, compare, context)` | A finding | `lazysort_drop_Finding` |

`check` finishes the sort, and then compares every two items that are at most `reach` ranks apart, both ways round. A reach of 2 is the least that can find a circle of three, and a reach of `count` tries every pair. The finding is one of these:

- `consistent`: all those answers agree with the order.
- `circular`: two or three answers that no order can satisfy, such as a = b, b = c, c < a.
- `misplaced`: an answer that puts two neighbors the other way round, with no circle in reach. An item may have changed since it was sorted.

What a caller has to do:

- Make a new sorter when the items or the comparison change.
- Use a sorter from one thread at a time, and never from its own callback. To cancel from elsewhere, set a flag that the callback reads. Have the callback return, and not `longjmp`.

## Running out of memory

That aborts the process, unless you make the call in `lazysort_TRY`. Give each sorter a zeroed `lazysort_Heap`, and use it for every call that makes, changes or drops the sorter or one of its results:

```c
lazysort_Heap heap = {0};  // Set its limit to cap the memory.
lazysort_SorterOrProblem made;
if (lazysort_TRY(&heap, made = lazysort_Sorter_new(count)) != lazysort_RETURNED) return ENOMEM;
```

Unlike an interruption, `lazysort_OUT_OF_MEMORY` can't be resumed. **The sorter is lost, along with its work and every list or finding that it has returned.** Their memory has already been freed, so don't read or drop them, and copy any page that you need to keep. A later `lazysort_TRY` with that heap makes no call, and gives `lazysort_HEAP_LOST`. Start again with a new heap and a new sorter. Sorters that have other heaps aren't affected.

## The demo

hosts/c/browse.c lists a page of a folder by size. It pauses every 20 comparisons as if to draw a frame, and carries on after a file that it can't read. A third argument treats sizes within that many bytes as equal, and shows a circle if it finds that this makes one.

```sh
cc -O2 -iquote out hosts/c/browse.c out/lazysort_rt.c out/liblazysort.a -pthread -o out/browse
out/browse core 1
out/browse core 1 500
```

## What it costs

These are comparisons per item, for a million items, as hosts/c/large.c counts them. The library's own work takes about 40 ns a comparison, and its memory peaks at 30 to 40 bytes an item.

| Request | Comparisons per item |
|-|-:|
| Sort, shuffled (glibc's qsort also takes 18.7) | 18.7 |
| Sort, one page or every page, in order or strictly reversed | 1.0 |
| Sort, in order with 1% changed | 1.5 |
| Every page in turn, in order with 1% changed | 16.8 |
| The first or last page of 50, shuffled | 1.01 |
| The median, shuffled | 1.6 |
| Every page in turn, shuffled | 22.5 |
| A check, after the sort | 2 × reach |

## What's proved

However the callback behaves, as long as it returns:

- A sort gives every index exactly once. Two ranks never have the same index, and a rank keeps its index once it has one.
- The callback is only asked about two different items that exist.
- Every call ends, and none panics, short of running out of memory or stack.
- Each answer in a finding was given by the callback, and no order can satisfy those in a circle.

If the callback's answers so far are consistent, meaning that some number for each item explains them all, then after any sequence of calls and interruptions:

- A sort is in order, with equal items in their original order. Pages and ranks match it.
- A check reports `consistent`.

## What's only tested

- A call is interrupted exactly when the callback returns an error, and reports that code and pair.
- A resumed call asks just what an unbroken one would.
- A check misses no contradiction within its reach.
- The numbers of comparisons, including against a callback that spoils every pivot.
- The C interface and the demo, which test/hosts.sh runs.
