// Tests that the heap that README.md advises is enough for a folder that's in many blocks.
#include "folder.h"
#include "heaps.h"

static void ask_for_pages(Folder *folder, int64_t size, int64_t step) {
  for (int64_t start = 0; start < folder->items.count; start += step) {
    drop_page(folder, get_page(folder, start, size));
  }
}

static void keep_every(Folder *folder, int64_t step) {
  int64_t count = 0;
  for (int64_t i = 0; i < folder->items.count; i += step, count++) {
    folder->items.keys[count] = folder->items.keys[i];
    folder->old_indexes[count] = i;
  }
  folder->items.count = count;
  refresh(folder);
}

static void change_every(Folder *folder, int64_t step) {
  for (int64_t i = 0; i < folder->items.count; i += step) folder->old_indexes[i] = -1;
}

// Refreshes the folder into a fresh heap with the ordinary limit, and then drops it.
static void expect_ordinary_refresh(Folder *folder) {
  lazysort_Heap heap = heap_for(folder->items.count, ORDINARY_BYTES, SPARE_BYTES);
  refresh_into(folder, &heap);
  drop_folder(folder);
}

static void test_a_folder_that_has_shrunk(int64_t page_size, int64_t step) {
  Folder folder = folder_of(mixed);
  ask_for_pages(&folder, page_size, 100);
  keep_every(&folder, step);
  expect_ordinary_refresh(&folder);
}

static void test_ranks_after_many_changes(void) {
  Folder folder = folder_of(mixed);
  expect_sort(&folder);
  change_every(&folder, 3);
  refresh(&folder);
  ask_for_pages(&folder, 1, 10);
  expect_ordinary_refresh(&folder);
}

// Each sorter of a drawn history has a fresh heap with the advised limit, so two take turns.
static lazysort_Heap *fresh_heap(const Folder *folder, int64_t count) {
  static lazysort_Heap heaps[2];
  lazysort_Heap *heap = &heaps[folder->heap == &heaps[0]];
  *heap = heap_for(count, ADVISED_BYTES, SPARE_BYTES);
  return heap;
}

static void refresh_into_fresh_heap(Folder *folder, int64_t old_count) {
  lazysort_Heap *old_heap = folder->heap;
  int64_t count = folder->items.count;
  refresh_into(folder, fresh_heap(folder, old_count > count ? old_count : count));
  lazysort_free_heap(old_heap);
}

static lazysort_Reply compare_with_hostility(void *context, int64_t first, int64_t second) {
  lazysort_Reply reply = compare_keys(context, first, second);
  if (!reply.error) reply.sign = rand() % 4 ? 1 : -1;
  return reply;
}

// Selects every so many ranks, and abandons each request after `patience` answers.
static void select_ranks(Folder *folder, int64_t step, int64_t patience) {
  for (volatile int64_t rank = rand() % step; rank < folder->items.count; rank += step) {
    set_patience(folder, patience);
    CALL(folder, lazysort_Sorter_select(&folder->sorter, rank, folder->compare, &folder->items));
  }
}

// Keeps the first few of every `step` ranks, and perhaps a later one, so that each block is tiny.
static void thin_out(Folder *folder, int64_t step) {
  int64_t *order = plain_order(&folder->items);
  int64_t width = 1 + rand() % 3, later = rand() % 2 * step / 2;
  for (int64_t rank = 0; rank < folder->items.count; rank++) {
    if (rank % step >= width && rank % step != later) folder->old_indexes[order[rank]] = -2;
  }
  int64_t count = 0;
  for (int64_t i = 0; i < folder->items.count; i++) {
    if (folder->old_indexes[i] == -2) continue;
    folder->items.keys[count] = folder->items.keys[i];
    folder->old_indexes[count++] = i;
  }
  folder->items.count = count;
  free(order);
}

static void draw_change(Folder *folder) {
  switch (rand() % 5) {
    case 0: change_every(folder, 2 + rand() % 3); break;
    case 1: change_every(folder, MILLION); break;
    case 2: fill_gap(folder, 0); break;
    case 3: folder->items.count--; break;
  }
}

// The most memory goes on tiny blocks that each have a step in progress, so the history aims for
// those.
static void test_drawn_history(int seed) {
  srand(seed);
  int64_t count = 30000 + rand() % 30000, step = 4 + rand() % 30, spread = 1 << rand() % 20;
  Folder folder = folder_with_room(count, 0);
  if (rand() % 6 == 0) folder.compare = compare_with_hostility;
  for (int64_t i = 0; i < count; i++) folder.items.keys[i] = i + rand() % spread;
  begin_in_heap(&folder, fresh_heap(&folder, count));

  if (rand() % 2) {
    select_ranks(&folder, 1, MILLION);
    change_every(&folder, 2 + rand() % 3);
    refresh_into_fresh_heap(&folder, count);
  }
  for (int64_t wide = step << rand() % 10; wide >= step; wide /= 2) {
    select_ranks(&folder, wide, MILLION);
  }
  if (rand() % 4) thin_out(&folder, step);
  refresh_into_fresh_heap(&folder, count);

  for (int round = 0; round < 4; round++) {
    count = folder.items.count;
    if (rand() % 2) select_ranks(&folder, count, MILLION);
    select_ranks(&folder, 1 + rand() % 3, rand() % 2 ? 0 : rand() % 4);
    draw_change(&folder);
    refresh_into_fresh_heap(&folder, count);
  }
  select_ranks(&folder, 1, 0);
  folder.items.cancel_every = 0;
  passes_check(&folder, 1);
  drop_folder(&folder);
}

int main(void) {
  test_a_folder_that_has_shrunk(10, 10);
  test_a_folder_that_has_shrunk(1, 27);
  test_ranks_after_many_changes();
  for (int seed = 1; seed <= 100; seed++) test_drawn_history(seed);
  puts("The tests of many blocks passed.");
}
