// What the C tests of a refresh share: a folder that changes, and its sorter.
#ifndef FOLDER_H
#define FOLDER_H

#include "harness.h"

enum { COUNT = 100000, MILLION = 1000000, PAGE = 50 };

// A folder, and its changes since the sorter was last refreshed.
typedef struct {
  Items items;
  int64_t *old_indexes;
  lazysort_Sorter sorter;
} Folder;

static inline void forget_changes(Folder *folder) {
  for (int64_t i = 0; i < folder->items.count; i++) folder->old_indexes[i] = i;
}

// It can take `room` more items.
static inline Folder folder_with_room(int64_t count, int64_t room) {
  Folder folder = {random_items(count + room, count), calloc(count + room, sizeof(int64_t)),
                   new_sorter(count)};
  EXPECT(folder.old_indexes);
  folder.items.count = count;
  forget_changes(&folder);
  return folder;
}

static inline Folder shuffled_folder(int64_t count) { return folder_with_room(count, MILLION); }

// Sizes that seem to be shuffled.
static inline int64_t mixed(int64_t i) { return i * i * i % 100019; }

static inline Folder folder_of(int64_t (*size_of_item)(int64_t)) {
  Folder folder = shuffled_folder(COUNT);
  for (int64_t i = 0; i < COUNT; i++) folder.items.keys[i] = size_of_item(i);
  return folder;
}

static inline void drop_folder(Folder *folder) {
  lazysort_drop_Sorter(&folder->sorter);
  free(folder->old_indexes);
  free(folder->items.keys);
}

static inline void move_tail(Folder *folder, int64_t from, int64_t to) {
  size_t bytes = (folder->items.count - from) * sizeof(int64_t);
  memmove(folder->items.keys + to, folder->items.keys + from, bytes);
  memmove(folder->old_indexes + to, folder->old_indexes + from, bytes);
  folder->items.count += to - from;
}

static inline void remove_item(Folder *folder, int64_t index) {
  move_tail(folder, index + 1, index);
}

static inline void add_item(Folder *folder, int64_t index, int64_t key) {
  move_tail(folder, index, index + 1);
  folder->items.keys[index] = key;
  folder->old_indexes[index] = -1;
}

static inline void add_drawn_item(Folder *folder) {
  add_item(folder, rand() % (folder->items.count + 1), rand() % folder->items.count);
}

static inline void replace_drawn_items(Folder *folder, int count) {
  for (int i = 0; i < count; i++) remove_item(folder, rand() % folder->items.count);
  for (int i = 0; i < count; i++) add_drawn_item(folder);
}

// Removes an item, and has the last one take its place.
static inline void fill_gap(Folder *folder, int64_t index) {
  int64_t last = --folder->items.count;
  folder->items.keys[index] = folder->items.keys[last];
  folder->old_indexes[index] = folder->old_indexes[last];
}

static inline void shuffle(Folder *folder) {
  for (int64_t i = 1; i < folder->items.count; i++) {
    int64_t other = rand() % (i + 1), key = folder->items.keys[i], was = folder->old_indexes[i];
    folder->items.keys[i] = folder->items.keys[other];
    folder->old_indexes[i] = folder->old_indexes[other];
    folder->items.keys[other] = key;
    folder->old_indexes[other] = was;
  }
}

// The sizes 1 to COUNT, shuffled.
static inline Folder large_folder(void) {
  Folder folder = shuffled_folder(COUNT);
  for (int64_t i = 0; i < COUNT; i++) folder.items.keys[i] = i + 1;
  shuffle(&folder);
  forget_changes(&folder);
  return folder;
}

// Also starts the count of answers again.
static inline void refresh(Folder *folder) {
  lazysort_SorterOrProblem made = lazysort_Sorter_refresh(
      &folder->sorter, (lazysort_IntSlice){folder->old_indexes, folder->items.count});
  EXPECT(made.kind == lazysort_SorterOrProblem_ok);
  lazysort_drop_Sorter(&folder->sorter);
  folder->sorter = made.ok;
  folder->items.calls = folder->items.answers = 0;
  forget_changes(folder);
}

// Repeats the request until it has its page.
static inline lazysort_IntListOrProblem get_page(Folder *folder, int64_t start, int64_t size) {
  lazysort_IntListOrProblem got;
  do got = lazysort_Sorter_page(&folder->sorter, start, size, compare_keys, &folder->items);
  while (got.kind == lazysort_IntListOrProblem_failed);
  return got;
}

static inline void expect_page(Folder *folder, int64_t start, int64_t size) {
  int64_t *expected = plain_order(&folder->items);
  expect_indexes(get_page(folder, start, size), expected + start, size);
  free(expected);
}

static inline void expect_sort(Folder *folder) { expect_page(folder, 0, folder->items.count); }

static inline void report(const char *name, const Folder *folder, int64_t limit) {
  printf("%-52s %8lld comparisons\n", name, (long long)folder->items.answers);
  EXPECT(folder->items.answers <= limit);
}

#endif
