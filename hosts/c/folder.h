// A folder that changes, its sorter, and the calls that the C tests make of that.
#ifndef FOLDER_H
#define FOLDER_H

#include "harness.h"

enum { COUNT = 100000, MILLION = 1000000, PAGE = 50 };

// A folder, and its changes since the sorter was last refreshed.
typedef struct {
  Items items;
  int64_t *old_indexes;
  lazysort_Sorter sorter;
  lazysort_Sorter_page_compare compare;  // Its context is `items`.
  lazysort_Heap *heap;                   // The sorter's, if it has one.
} Folder;

// Makes a call in the folder's heap, if it has one, and expects that to have room.
#define CALL(folder, call) \
  do { \
    if ((folder)->heap) EXPECT(lazysort_TRY((folder)->heap, call) == lazysort_RETURNED); \
    else call; \
  } while (0)

static inline void forget_changes(Folder *folder) {
  for (int64_t i = 0; i < folder->items.count; i++) folder->old_indexes[i] = i;
}

// Its sizes are drawn, so some are equal. It can take `room` more items.
static inline Folder folder_with_room(int64_t count, int64_t room) {
  Folder folder = {.items = random_items(count + room, count),
                   .old_indexes = calloc(count + room, sizeof(int64_t)),
                   .sorter = new_sorter(count),
                   .compare = compare_keys};
  EXPECT(folder.old_indexes);
  folder.items.count = count;
  forget_changes(&folder);
  return folder;
}

static inline Folder folder_with_ties(int64_t count) { return folder_with_room(count, MILLION); }

// Sizes that seem to be shuffled.
static inline int64_t mixed(int64_t i) { return i * i * i % 100019; }

static inline Folder folder_of(int64_t (*size_of_item)(int64_t)) {
  Folder folder = folder_with_ties(COUNT);
  for (int64_t i = 0; i < COUNT; i++) folder.items.keys[i] = size_of_item(i);
  return folder;
}

// Replaces the sorter with a new one in this heap.
static inline void begin_in_heap(Folder *folder, lazysort_Heap *heap) {
  CALL(folder, lazysort_drop_Sorter(&folder->sorter));
  folder->heap = heap;
  CALL(folder, folder->sorter = new_sorter(folder->items.count));
}

// Also frees its heap.
static inline void drop_folder(Folder *folder) {
  CALL(folder, lazysort_drop_Sorter(&folder->sorter));
  if (folder->heap) lazysort_free_heap(folder->heap);
  free(folder->old_indexes);
  free(folder->items.keys);
}

static inline void move_tail(Folder *folder, int64_t from, int64_t to) {
  size_t bytes = (folder->items.count - from) * sizeof(int64_t);
  memmove(folder->items.keys + to, folder->items.keys + from, bytes);
  memmove(folder->old_indexes + to, folder->old_indexes + from, bytes);
  folder->items.count += to - from;
}

static inline void remove_item(Folder *folder, int64_t index) {
  move_tail(folder, index + 1, index);
}

static inline void add_item(Folder *folder, int64_t index, int64_t key) {
  move_tail(folder, index, index + 1);
  folder->items.keys[index] = key;
  folder->old_indexes[index] = -1;
}

static inline void add_drawn_item(Folder *folder) {
  add_item(folder, rand() % (folder->items.count + 1), rand() % folder->items.count);
}

static inline void replace_drawn_items(Folder *folder, int count) {
  for (int i = 0; i < count; i++) remove_item(folder, rand() % folder->items.count);
  for (int i = 0; i < count; i++) add_drawn_item(folder);
}

// Removes an item, and has the last one take its place.
static inline void fill_gap(Folder *folder, int64_t index) {
  int64_t last = --folder->items.count;
  folder->items.keys[index] = folder->items.keys[last];
  folder->old_indexes[index] = folder->old_indexes[last];
}

static inline void swap_items(Folder *folder, int64_t a, int64_t b) {
  int64_t *keys = folder->items.keys, *old_indexes = folder->old_indexes;
  int64_t key = keys[a], was = old_indexes[a];
  keys[a] = keys[b];
  old_indexes[a] = old_indexes[b];
  keys[b] = key;
  old_indexes[b] = was;
}

static inline void swap_drawn_items(Folder *folder, int64_t swaps) {
  for (; swaps > 0; swaps--) {
    int64_t a = rand() % folder->items.count, b = rand() % folder->items.count;
    swap_items(folder, a, b);
  }
}

static inline void shuffle(Folder *folder) {
  for (int64_t i = 1; i < folder->items.count; i++) swap_items(folder, i, rand() % (i + 1));
}

// The sizes 1 to COUNT, shuffled.
static inline Folder folder_without_ties(void) {
  Folder folder = folder_with_ties(COUNT);
  for (int64_t i = 0; i < COUNT; i++) folder.items.keys[i] = i + 1;
  shuffle(&folder);
  forget_changes(&folder);
  return folder;
}

// Replaces the sorter with a refreshed one in this heap, which may be the old one's, or NULL.
static inline void refresh_into(Folder *folder, lazysort_Heap *heap) {
  Folder old = *folder;
  lazysort_IntSlice listing = {folder->old_indexes, folder->items.count};
  lazysort_SorterOrProblem made;
  folder->heap = heap;
  CALL(folder, made = lazysort_Sorter_refresh(&old.sorter, listing));
  EXPECT(made.kind == lazysort_SorterOrProblem_ok);
  CALL(&old, lazysort_drop_Sorter(&old.sorter));
  folder->sorter = made.ok;
  forget_changes(folder);
}

// Also starts the count of answers again.
static inline void refresh(Folder *folder) {
  refresh_into(folder, folder->heap);
  folder->items.calls = folder->items.answers = 0;
}

// Starts the count of answers again, and cancels the next request after that many.
static inline void set_patience(Folder *folder, int64_t patience) {
  folder->items.calls = folder->items.answers = 0;
  folder->items.cancel_every = patience + 1;
}

// Makes the request once.
static inline lazysort_IntListOrProblem try_page(Folder *folder, int64_t start, int64_t size) {
  lazysort_IntListOrProblem got;
  CALL(folder,
       got = lazysort_Sorter_page(&folder->sorter, start, size, folder->compare, &folder->items));
  return got;
}

// Repeats the request until it has its page.
static inline lazysort_IntListOrProblem get_page(Folder *folder, int64_t start, int64_t size) {
  lazysort_IntListOrProblem got;
  do got = try_page(folder, start, size);
  while (got.kind == lazysort_IntListOrProblem_failed);
  return got;
}

// Frees the page that a request gave, and returns whether it gave one.
static inline bool drop_page(Folder *folder, lazysort_IntListOrProblem got) {
  if (got.kind != lazysort_IntListOrProblem_ok) return false;
  CALL(folder, lazysort_drop_IntList(&got.ok));
  return true;
}

// Repeats a check until it ends, and returns whether the comparisons were consistent.
static inline bool passes_check(Folder *folder, int64_t reach) {
  lazysort_FindingOrProblem got;
  do {
    CALL(folder,
         got = lazysort_Sorter_check(&folder->sorter, reach, folder->compare, &folder->items));
  } while (got.kind == lazysort_FindingOrProblem_failed);
  bool is_consistent = got.ok.kind == lazysort_Finding_consistent;
  CALL(folder, lazysort_drop_Finding(&got.ok));
  return is_consistent;
}

static inline void expect_page(Folder *folder, int64_t start, int64_t size) {
  int64_t *expected = plain_order(&folder->items);
  expect_indexes(get_page(folder, start, size), expected + start, size);
  free(expected);
}

static inline void expect_sort(Folder *folder) { expect_page(folder, 0, folder->items.count); }

#endif
