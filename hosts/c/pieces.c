// Tests that the heap that README.md advises is enough for a folder that's in many pieces.
#include "folder.h"

enum { SPARE_BYTES = 65536 };

static void ask_for_pages(Folder *folder, int64_t size, int64_t step) {
  for (int64_t start = 0; start < folder->items.count; start += step) {
    lazysort_IntListOrProblem got = get_page(folder, start, size);
    lazysort_drop_IntList(&got.ok);
  }
}

static void keep_every(Folder *folder, int64_t step) {
  int64_t count = 0;
  for (int64_t i = 0; i < folder->items.count; i += step, count++) {
    folder->items.keys[count] = folder->items.keys[i];
    folder->old_indexes[count] = i;
  }
  folder->items.count = count;
  refresh(folder);
}

static void change_every(Folder *folder, int64_t step) {
  for (int64_t i = 0; i < folder->items.count; i += step) folder->old_indexes[i] = -1;
}

// Refreshes the folder into a fresh heap, and then drops it.
static void expect_refresh_within(Folder *folder, size_t bytes_per_item) {
  lazysort_Heap heap = {.limit = bytes_per_item * folder->items.count + SPARE_BYTES};
  lazysort_IntSlice listing = {folder->old_indexes, folder->items.count};
  lazysort_SorterOrProblem made;
  EXPECT(lazysort_TRY(&heap, made = lazysort_Sorter_refresh(&folder->sorter, listing)) ==
         lazysort_RETURNED);
  EXPECT(made.kind == lazysort_SorterOrProblem_ok);
  lazysort_free_heap(&heap);
  drop_folder(folder);
}

static void test_a_folder_that_has_shrunk(int64_t page_size, int64_t step) {
  Folder folder = folder_of(mixed);
  ask_for_pages(&folder, page_size, 100);
  keep_every(&folder, step);
  expect_refresh_within(&folder, 100);
}

static void test_ranks_after_many_changes(void) {
  Folder folder = folder_of(mixed);
  expect_sort(&folder);
  change_every(&folder, 3);
  refresh(&folder);
  ask_for_pages(&folder, 1, 10);
  expect_refresh_within(&folder, 100);
}

int main(void) {
  test_a_folder_that_has_shrunk(10, 10);
  test_a_folder_that_has_shrunk(1, 27);
  test_ranks_after_many_changes();
  puts("The tests of many pieces passed.");
}
