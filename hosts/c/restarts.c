// Tests that refreshes don't keep a request in a large folder from ending.
#include "folder.h"

enum { MIDDLE = COUNT / 2 };

static int64_t swapped(int64_t i) { return i == 10 ? 11 : i == 11 ? 10 : i; }
static int64_t reversed(int64_t i) { return COUNT - i; }
static int64_t eight_runs(int64_t i) { return i % 12500; }
static int64_t hundreds(int64_t i) { return 100 * (i / 100) + 37 * i % 100; }
static int64_t mixed(int64_t i) { return i * i * i % 100019; }

// A sorted folder with many empty files, which has come back in another order with new ones.
static Folder folder_after_many_moves(void) {
  Folder folder = folder_of(mixed);
  for (int64_t i = 0; i < COUNT; i += 50) folder.items.keys[i] = 0;
  expect_sort(&folder);
  for (int64_t i = 0; i < COUNT; i++) {
    int64_t was = folder.old_indexes[i] = 7919 * i % COUNT;
    folder.items.keys[i] = was % 50 ? mixed(was) : 0;
  }
  for (int64_t j = 0; j < 2000; j++) add_item(&folder, COUNT + j, 7919 * j % COUNT + 1);
  refresh(&folder);
  return folder;
}

static void leave_unchanged(Folder *folder) { (void)folder; }

static void remove_last(Folder *folder) { folder->items.count--; }

static void grow_item(Folder *folder, int64_t index) {
  folder->items.keys[index]++;
  folder->old_indexes[index] = -1;
}

static void grow_last(Folder *folder) { grow_item(folder, folder->items.count - 1); }

// Checks what a finished request cost, and its result. Also drops the folder.
static void expect_cost(const char *name, Folder *folder, int64_t start, int64_t size, int64_t cost,
                        int64_t limit) {
  folder->items.answers = cost;
  report(name, folder, limit);
  expect_page(folder, start, size < folder->items.count ? size : folder->items.count);
  drop_folder(folder);
}

// Returns whether the request ended before it was canceled, after `patience` answers.
static bool attempt(Folder *folder, int64_t start, int64_t size, int64_t patience) {
  folder->items.calls = folder->items.answers = 0;
  folder->items.cancel_every = patience + 1;
  lazysort_IntListOrProblem got =
      lazysort_Sorter_page(&folder->sorter, start, size, compare_keys, &folder->items);
  folder->items.cancel_every = 0;
  if (got.kind == lazysort_IntListOrProblem_ok) lazysort_drop_IntList(&got.ok);
  return got.kind == lazysort_IntListOrProblem_ok;
}

// Repeats a request, and has the folder change and be refreshed after every `patience` answers.
// Returns how many it took in all, but gives up once that's over `limit`.
static int64_t cost_with_changes(Folder *folder, int64_t start, int64_t size, int64_t patience,
                                 void (*change)(Folder *), int64_t limit) {
  int64_t cost = 0;
  for (; cost <= limit && !attempt(folder, start, size, patience); cost += patience) {
    change(folder);
    refresh(folder);
  }
  return cost + folder->items.answers;
}

static void expect_end(const char *name, Folder folder, int64_t start, int64_t size,
                       int64_t patience, void (*change)(Folder *), int64_t limit) {
  int64_t cost = cost_with_changes(&folder, start, size, patience, change, limit);
  expect_cost(name, &folder, start, size, cost, limit);
}

static void test_one_removal(void) {
  Folder folder = folder_of(swapped);
  EXPECT(!attempt(&folder, 0, PAGE, 90000));
  remove_last(&folder);
  refresh(&folder);
  EXPECT(attempt(&folder, 0, PAGE, MILLION));
  expect_cost("the rest of a page, after a removal", &folder, 0, PAGE, folder.items.answers, 19999);
}

enum { UNREADABLE = -1 };

static lazysort_Reply compare_readable(void *context, int64_t first, int64_t second) {
  const int64_t *keys = ((Items *)context)->keys;
  if (keys[first] == UNREADABLE || keys[second] == UNREADABLE) return (lazysort_Reply){.error = EIO};
  return compare_keys(context, first, second);
}

static void make_readable(Folder *folder, int64_t index) {
  folder->items.keys[index] = MILLION;
  folder->old_indexes[index] = -1;
}

// Every 500th file can't be read until it's mended, which is done after the error that it causes.
static void expect_end_past_errors(const char *name, Folder folder, int64_t start, int64_t size,
                                   void (*mend)(Folder *, int64_t)) {
  for (int64_t i = 250; i < COUNT; i += 500) folder.items.keys[i] = UNREADABLE;
  int64_t cost = 0;
  for (;;) {
    lazysort_IntListOrProblem got =
        lazysort_Sorter_page(&folder.sorter, start, size, compare_readable, &folder.items);
    cost += folder.items.answers;
    if (got.kind == lazysort_IntListOrProblem_ok) {
      lazysort_drop_IntList(&got.ok);
      break;
    }
    lazysort_Interruption stop = got.failed.interrupted;
    mend(&folder, folder.items.keys[stop.first] == UNREADABLE ? stop.first : stop.second);
    refresh(&folder);
  }
  expect_cost(name, &folder, start, size, cost, 299999);
}

static void test_unreadable_files(void) {
  expect_end_past_errors("swapped, first page, dropping unreadable files", folder_of(swapped), 0,
                         PAGE, remove_item);
  expect_end_past_errors("  the middle page", folder_of(swapped), MIDDLE, PAGE, remove_item);
  expect_end_past_errors("  a sort", folder_of(swapped), 0, COUNT, remove_item);
  expect_end_past_errors("  the middle page of hundreds", folder_of(hundreds), MIDDLE, PAGE,
                         remove_item);
  expect_end_past_errors("reversed, first page, mending unreadable files", folder_of(reversed), 0,
                         PAGE, make_readable);
  expect_end_past_errors("  the middle page", folder_of(reversed), MIDDLE, PAGE, make_readable);
}

static void test_the_last_file_keeps_changing(const char *name, void (*change)(Folder *)) {
  expect_end(name, folder_of(swapped), 0, PAGE, 10000, change, 2 * 101765);
  expect_end("  a sort", folder_of(swapped), 0, COUNT, 10000, change, 2 * 100009);
  expect_end("  a sort of eight runs", folder_of(eight_runs), 0, COUNT, 10000, change, 2 * 399987);
  expect_end("  the middle page of hundreds", folder_of(hundreds), MIDDLE, PAGE, 10000, change,
             2 * 153445);
  expect_end("  the first page of mixed", folder_of(mixed), 0, PAGE, 2000, change, 2 * 105182);
  expect_end("  a sort after many moves", folder_after_many_moves(), 0, MILLION, 1000, change,
             204000);
}

static void test_a_page_on_a_timer(void) {
  expect_end("the first page, refreshed on a timer", folder_of(mixed), 0, PAGE, 500,
             leave_unchanged, 105182 * 11 / 10);
  expect_end("the middle page, refreshed on a timer", folder_of(mixed), MIDDLE, PAGE, 500,
             leave_unchanged, 213987 * 11 / 10);
}

static void test_a_sort_after_many_moves(void) {
  expect_end("a sort after many moves, refreshed on a timer", folder_after_many_moves(), 0, MILLION,
             1000, leave_unchanged, 204000);
}

int main(void) {
  test_a_page_on_a_timer();
  test_a_sort_after_many_moves();
  test_one_removal();
  test_unreadable_files();
  test_the_last_file_keeps_changing("swapped, first page, as the last file grows", grow_last);
  test_the_last_file_keeps_changing("swapped, first page, as files are removed", remove_last);
  puts("The restart tests passed.");
}
