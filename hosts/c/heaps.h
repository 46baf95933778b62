// Every limit that the C tests put on a heap, in bytes an item.
#ifndef HEAPS_H
#define HEAPS_H

#include "lazysort.h"

enum {
  // What README.md advises. It has to be enough for any history, and blocks.c draws the worst ones.
  ADVISED_BYTES = 500,
  // Only tiny blocks come near the advice, so it would hide a change that made every other history
  // several times larger. Those are held to this instead. It isn't a promise to callers.
  ORDINARY_BYTES = 100,
  // The peak that README.md gives for a sort, a check or scrolling, with no refresh.
  SORTING_BYTES = 48,
};

// The advice adds this much, whatever the count.
enum { SPARE_BYTES = 65536 };

static inline lazysort_Heap heap_for(int64_t count, size_t bytes_per_item, size_t spare_bytes) {
  return (lazysort_Heap){.limit = bytes_per_item * count + spare_bytes};
}

#endif
