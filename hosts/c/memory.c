// Tests what README.md says about running out of memory inside lazysort_TRY.
#include "folder.h"
#include "heaps.h"

enum { ITEMS = 10000, ROWS = 10 };

// Counts a heap's blocks, and refuses them once it has given `allowed`.
typedef struct {
  int64_t allowed, live;
} Allocator;

static void *allocate(void *context, size_t size) {
  Allocator *allocator = context;
  if (allocator->allowed == 0) return NULL;
  allocator->allowed--;
  allocator->live++;
  return malloc(size);
}

static void release(void *context, void *block) {
  ((Allocator *)context)->live--;
  free(block);
}

// The call that `browse` has got to, and those that have run out of memory so far.
static enum { NEW, FIRST_PAGE, SELECT, SORT, CHECK, STAGES } stage;
static bool has_run_out[STAGES];

#define TRY_OR_RETURN(heap, call) \
  do { \
    lazysort_TryStatus status = lazysort_TRY(heap, call); \
    if (status != lazysort_RETURNED) return status; \
  } while (0)

// Makes each kind of call, and frees what it gets. It stops at a call that doesn't return.
static lazysort_TryStatus browse(lazysort_Heap *heap, lazysort_SorterOrProblem *made, Items *items,
                                 const int64_t *expected) {
  lazysort_IntListOrProblem got;
  lazysort_IntOrProblem median;
  lazysort_FindingOrProblem checked;
  lazysort_Sorter *sorter = &made->ok;
  int64_t count = items->count;

  stage = NEW;
  TRY_OR_RETURN(heap, *made = lazysort_Sorter_new(count));
  EXPECT(made->kind == lazysort_SorterOrProblem_ok);

  stage = FIRST_PAGE;
  TRY_OR_RETURN(heap, got = lazysort_Sorter_page(sorter, 0, ROWS, compare_keys, items));
  EXPECT(got.kind == lazysort_IntListOrProblem_ok && got.ok.size == ROWS);
  EXPECT(memcmp(got.ok.data, expected, ROWS * sizeof *expected) == 0);
  TRY_OR_RETURN(heap, lazysort_drop_IntList(&got.ok));

  stage = SELECT;
  TRY_OR_RETURN(heap, median = lazysort_Sorter_select(sorter, count / 2, compare_keys, items));
  EXPECT(median.kind == lazysort_IntOrProblem_ok && median.ok == expected[count / 2]);

  stage = SORT;
  TRY_OR_RETURN(heap, got = lazysort_Sorter_sort(sorter, compare_keys, items));
  EXPECT(got.kind == lazysort_IntListOrProblem_ok && got.ok.size == (size_t)count);
  EXPECT(memcmp(got.ok.data, expected, count * sizeof *expected) == 0);
  TRY_OR_RETURN(heap, lazysort_drop_IntList(&got.ok));

  stage = CHECK;
  TRY_OR_RETURN(heap, checked = lazysort_Sorter_check(sorter, 2, compare_keys, items));
  EXPECT(checked.kind == lazysort_FindingOrProblem_ok);
  EXPECT(checked.ok.kind == lazysort_Finding_consistent);
  TRY_OR_RETURN(heap, lazysort_drop_Finding(&checked.ok));

  return lazysort_TRY(heap, lazysort_drop_Sorter(sorter));
}

// Returns whether that many allocations were enough.
static bool browse_with_allocations(int64_t allowed, Items *items, const int64_t *expected) {
  Allocator allocator = {.allowed = allowed};
  lazysort_Heap heap = {.allocate = allocate, .release = release, .context = &allocator};
  lazysort_SorterOrProblem made;
  lazysort_TryStatus status = browse(&heap, &made, items, expected);
  if (status == lazysort_RETURNED) {
    lazysort_free_heap(&heap);
  } else {
    EXPECT(status == lazysort_OUT_OF_MEMORY);
    has_run_out[stage] = true;

    // The sorter is lost, and a call with its heap isn't made.
    int64_t calls = items->calls;
    EXPECT(lazysort_TRY(&heap, lazysort_Sorter_sort(&made.ok, compare_keys, items)) ==
           lazysort_HEAP_LOST);
    EXPECT(lazysort_TRY(&heap, lazysort_drop_Sorter(&made.ok)) == lazysort_HEAP_LOST);
    EXPECT(items->calls == calls);
  }
  EXPECT(allocator.live == 0);
  return status == lazysort_RETURNED;
}

// The first allocation fails, then the second, and so on, until there's enough for every call.
static void fail_each_allocation(Items *items, const int64_t *expected) {
  int64_t allowed = 0;
  while (!browse_with_allocations(allowed, items, expected)) EXPECT(++allowed < 10000);
  for (int each = 0; each < STAGES; each++) EXPECT(has_run_out[each]);
}

static void test_running_out_loses_only_that_heap(void) {
  Items items = random_items(ITEMS, ITEMS);
  int64_t *expected = plain_order(&items);

  // This sorter has another heap, and is partway through its work.
  lazysort_Heap heap = {0};
  lazysort_SorterOrProblem made;
  lazysort_IntListOrProblem got;
  EXPECT(lazysort_TRY(&heap, made = lazysort_Sorter_new(ITEMS)) == lazysort_RETURNED);
  EXPECT(lazysort_TRY(&heap, lazysort_Sorter_select(&made.ok, 0, compare_keys, &items)) ==
         lazysort_RETURNED);

  fail_each_allocation(&items, expected);

  EXPECT(lazysort_TRY(&heap, got = lazysort_Sorter_sort(&made.ok, compare_keys, &items)) ==
         lazysort_RETURNED);
  EXPECT(got.kind == lazysort_IntListOrProblem_ok && got.ok.size == ITEMS);
  EXPECT(memcmp(got.ok.data, expected, ITEMS * sizeof *expected) == 0);
  lazysort_free_heap(&heap);
  free(expected);
  free(items.keys);
}

static void test_the_largest_count_runs_out_of_memory(void) {
  lazysort_Heap heap = {.limit = 1 << 20};
  EXPECT(lazysort_TRY(&heap, lazysort_Sorter_new(1LL << 48)) == lazysort_OUT_OF_MEMORY);
}

static void test_the_peak_of_a_sort(int64_t count) {
  Items items = random_items(count, count);
  int64_t *expected = plain_order(&items);
  lazysort_Heap heap = heap_for(count, SORTING_BYTES, 0);
  lazysort_SorterOrProblem made;
  EXPECT(browse(&heap, &made, &items, expected) == lazysort_RETURNED);
  EXPECT(heap.size == 0);  // The drops freed it all.
  lazysort_free_heap(&heap);
  free(expected);
  free(items.keys);
}

static void select_drawn_rank(lazysort_Heap *heap, lazysort_Sorter *sorter, Items *items) {
  EXPECT(lazysort_TRY(heap, lazysort_Sorter_select(sorter, rand() % ITEMS, compare_keys, items)) ==
         lazysort_RETURNED);
}

static void expect_sort_and_free(lazysort_Heap *heap, lazysort_Sorter *sorter, Items *items,
                                 const int64_t *expected) {
  lazysort_IntListOrProblem got;
  EXPECT(lazysort_TRY(heap, got = lazysort_Sorter_sort(sorter, compare_keys, items)) ==
         lazysort_RETURNED);
  EXPECT(got.kind == lazysort_IntListOrProblem_ok && got.ok.size == ITEMS);
  EXPECT(memcmp(got.ok.data, expected, ITEMS * sizeof *expected) == 0);
  lazysort_free_heap(heap);
}

// Refreshes the sorter into a heap of its own, with every tenth item changed. Each allocation fails
// in turn, and loses only that heap.
static void fail_each_allocation_of_a_refresh(const lazysort_Sorter *sorter) {
  static int64_t old_indexes[ITEMS];
  for (int64_t i = 0; i < ITEMS; i++) old_indexes[i] = i % 10 ? i : -1;
  lazysort_IntSlice listing = {old_indexes, ITEMS};

  lazysort_TryStatus status = lazysort_OUT_OF_MEMORY;
  for (volatile int64_t allowed = 0; status == lazysort_OUT_OF_MEMORY; allowed++) {
    Allocator allocator = {.allowed = allowed};
    lazysort_Heap heap = {.allocate = allocate, .release = release, .context = &allocator};
    status = lazysort_TRY(&heap, lazysort_Sorter_refresh(sorter, listing));
    EXPECT(status == lazysort_OUT_OF_MEMORY || (status == lazysort_RETURNED && allowed > 0));
    if (status == lazysort_RETURNED) lazysort_free_heap(&heap);
    EXPECT(allocator.live == 0);
  }
}

// The old sorter has selected that many ranks. A refresh that runs out of memory doesn't harm it.
static void test_a_refreshed_sorter_has_its_own_heap(int selects, int change_every, int swaps) {
  Items items = random_items(ITEMS, ITEMS);
  int64_t *expected = plain_order(&items);
  lazysort_Heap old_heap = {0}, heap = heap_for(ITEMS, ORDINARY_BYTES, SPARE_BYTES);
  lazysort_SorterOrProblem old, made;
  EXPECT(lazysort_TRY(&old_heap, old = lazysort_Sorter_new(ITEMS)) == lazysort_RETURNED);
  for (int i = 0; i < selects; i++) select_drawn_rank(&old_heap, &old.ok, &items);

  size_t old_size = old_heap.size;
  if (swaps == 0) fail_each_allocation_of_a_refresh(&old.ok);

  static int64_t old_indexes[ITEMS];
  for (int64_t i = 0; i < ITEMS; i++) old_indexes[i] = i % change_every ? i : -1;
  Items moved = random_items(ITEMS, 1);
  memcpy(moved.keys, items.keys, ITEMS * sizeof *items.keys);
  swap_drawn_items(&(Folder){.items = moved, .old_indexes = old_indexes}, swaps);
  int64_t *expected_if_moved = plain_order(&moved);
  lazysort_IntSlice listing = {old_indexes, ITEMS};
  EXPECT(lazysort_TRY(&heap, made = lazysort_Sorter_refresh(&old.ok, listing)) ==
         lazysort_RETURNED);
  EXPECT(old_heap.size == old_size);

  expect_sort_and_free(&old_heap, &old.ok, &items, expected);
  expect_sort_and_free(&heap, &made.ok, &moved, expected_if_moved);
  free(expected_if_moved);
  free(moved.keys);
  free(expected);
  free(items.keys);
}

int main(void) {
  for (int selects = 0; selects < 10 * ITEMS; selects = 3 * selects + 1) {
    for (int swaps = 0; swaps <= 10 * ITEMS; swaps = 30 * swaps + 3) {
      test_a_refreshed_sorter_has_its_own_heap(selects, 1000, swaps);
      test_a_refreshed_sorter_has_its_own_heap(selects, 2, swaps);
    }
  }
  test_running_out_loses_only_that_heap();
  test_the_largest_count_runs_out_of_memory();
  test_the_peak_of_a_sort(10000);
  test_the_peak_of_a_sort(1000000);
  puts("The memory tests passed.");
}
