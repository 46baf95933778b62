// Tests that what a sorter has been asked before doesn't make it slow or large. The library's own
// work makes no comparisons, so this goes by processor time, with a wide margin.
#include "folder.h"
#include "heaps.h"
#include <time.h>

enum { ITEMS = 50000 };

// The processor time for each call of the callback, when a new sorter is paused at every other one.
static double usual_ticks;

// These are about the current run.
static clock_t began;
static int64_t indexes_returned;
static int percent_less;  // Unless this is 0, the callback answers at random.

static void expect_usual_speed(const Items *items) {
  double work = ITEMS + items->calls + indexes_returned;
  if (usual_ticks) EXPECT(clock() - began <= 20 * usual_ticks * work);
}

static lazysort_Reply compare_and_time(void *context, int64_t first, int64_t second) {
  Items *items = context;
  if (items->calls % 4096 == 0) expect_usual_speed(items);
  lazysort_Reply reply = compare_keys(items, first, second);
  if (percent_less) reply.sign = rand() % 100 < percent_less ? -1 : 1;
  return reply;
}

static void show_page(Folder *folder, int64_t start, int64_t size) {
  lazysort_IntListOrProblem got = get_page(folder, start, size);
  indexes_returned += got.ok.size;
  drop_page(folder, got);
}

// Makes the requests of a new sorter, pausing at every other call. Returns the ticks for each call.
static double run(void (*make_requests)(Folder *), size_t bytes_per_item) {
  lazysort_Heap heap = heap_for(ITEMS, bytes_per_item, 0);
  Folder folder = folder_with_room(ITEMS, 0);
  folder.compare = compare_and_time;
  folder.items.cancel_every = 2;
  begin_in_heap(&folder, &heap);

  indexes_returned = percent_less = 0;
  began = clock();
  make_requests(&folder);
  expect_usual_speed(&folder.items);
  double ticks = (double)(clock() - began) / folder.items.calls;
  drop_folder(&folder);
  return ticks;
}

static void sort(Folder *folder) { show_page(folder, 0, ITEMS); }

static void scroll_halfway_and_sort(Folder *folder) {
  for (int64_t start = 0; start < ITEMS / 2; start += 50) show_page(folder, start, 50);
  sort(folder);
}

static void scroll_by_ten(Folder *folder) {
  for (int64_t start = 0; start < ITEMS; start += 10) show_page(folder, start, 10);
}

// Changes that share of the items, swaps some, and refreshes the sorter within its heap.
static void change_items(Folder *folder, int percent, int64_t swaps) {
  for (int64_t i = 0; i < ITEMS; i++) {
    if (rand() % 100 >= percent) continue;
    folder->old_indexes[i] = -1;
    folder->items.keys[i] = rand() % ITEMS;
  }
  swap_drawn_items(folder, swaps);
  refresh_into(folder, folder->heap);
}

static int64_t draw_page_size(void) { return 1 + rand() % (1 << rand() % 8); }

// Scrolls over part of the folder, in either direction.
static void draw_scroll(Folder *folder) {
  int64_t size = draw_page_size(), start = rand() % ITEMS, step = rand() % 2 ? size : -size;
  for (; 0 <= start && start < ITEMS; start += step) show_page(folder, start, size);
}

static void draw_jumps(Folder *folder) {
  int64_t size = draw_page_size();
  for (int64_t left = rand() % (ITEMS / size); left > 0; left--) {
    show_page(folder, rand() % ITEMS, size);
  }
}

static void draw_long_page(Folder *folder) { show_page(folder, rand() % ITEMS, rand() % ITEMS); }

// Leaves a request unfinished.
static void draw_abandoned_page(Folder *folder) {
  int64_t start = rand() % ITEMS, size = rand() % ITEMS;
  folder->items.cancel_every = 1 + rand() % (10 * ITEMS);
  drop_page(folder, try_page(folder, start, size));
  folder->items.cancel_every = 2;
}

// A few requests of any kind, and then one that needs every rank. A callback that answers at random
// makes lopsided splits, and some that leave a side empty.
static void draw_history(Folder *folder) {
  void (*kinds[])(Folder *) = {draw_scroll, draw_jumps, draw_long_page, draw_abandoned_page};
  percent_less = rand() % 2 ? 0 : 15 + rand() % 70;
  for (int left = 1 + rand() % 3; left > 0; left--) kinds[rand() % 4](folder);
  if (rand() % 2) sort(folder);

  // Items that have changed since they were sorted take a check through all of its stages.
  if (rand() % 2) {
    for (int64_t i = 0; i < ITEMS; i++) folder->items.keys[i] = rand();
  }
  passes_check(folder, 1 + rand() % 3);
}

static void draw_history_with_changes(Folder *folder) {
  void (*kinds[])(Folder *) = {sort, draw_scroll, draw_jumps, draw_abandoned_page};
  kinds[rand() % 4](folder);
  change_items(folder, 1 + rand() % 70, 0);
  draw_history(folder);
}

static void draw_history_with_moves(Folder *folder) {
  void (*kinds[])(Folder *) = {sort, sort, draw_scroll, draw_jumps, draw_abandoned_page};
  kinds[rand() % 5](folder);
  for (int left = 1 + rand() % 2; left > 0; left--) {
    change_items(folder, rand() % 2 ? 0 : rand() % 30, ITEMS >> rand() % 10);
  }
  draw_history(folder);
}

int main(void) {
  usual_ticks = run(sort, SORTING_BYTES);
  run(scroll_halfway_and_sort, SORTING_BYTES);
  run(scroll_by_ten, SORTING_BYTES);
  for (int seed = 1; seed <= 30; seed++) {
    srand(seed);
    run(draw_history, ORDINARY_BYTES);
    run(draw_history_with_changes, 2 * ORDINARY_BYTES);  // The heap holds both sorters.
    if (seed <= 12) run(draw_history_with_moves, 2 * ORDINARY_BYTES);
  }
  puts("The history tests passed.");
}
