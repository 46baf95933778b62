// Tests that refreshes don't keep a request in a large folder from ending.
#include "folder.h"

enum { MIDDLE = COUNT / 2 };

static int64_t swapped(int64_t i) { return i == 10 ? 11 : i == 11 ? 10 : i; }
static int64_t reversed(int64_t i) { return COUNT - i; }
static int64_t eight_runs(int64_t i) { return i % 12500; }
static int64_t hundreds(int64_t i) { return 100 * (i / 100) + 37 * i % 100; }

// A sorted folder with many empty files, which has come back in another order with new ones.
static Folder folder_after_many_moves(void) {
  Folder folder = folder_of(mixed);
  for (int64_t i = 0; i < COUNT; i += 50) folder.items.keys[i] = 0;
  expect_sort(&folder);
  for (int64_t i = 0; i < COUNT; i++) {
    int64_t was = folder.old_indexes[i] = 7919 * i % COUNT;
    folder.items.keys[i] = was % 50 ? mixed(was) : 0;
  }
  for (int64_t j = 0; j < 2000; j++) add_item(&folder, COUNT + j, 7919 * j % COUNT + 1);
  refresh(&folder);
  return folder;
}

static void leave_unchanged(Folder *folder) { (void)folder; }

static void remove_last(Folder *folder) { folder->items.count--; }

static void grow_item(Folder *folder, int64_t index) {
  folder->items.keys[index]++;
  folder->old_indexes[index] = -1;
}

static void grow_last(Folder *folder) { grow_item(folder, folder->items.count - 1); }

// Checks what a finished request cost, and its result. Also drops the folder.
static void expect_cost(const char *name, Folder *folder, int64_t start, int64_t size, int64_t cost,
                        int64_t limit) {
  report(name, cost, limit);
  expect_page(folder, start, size < folder->items.count ? size : folder->items.count);
  drop_folder(folder);
}

// Returns whether the request ended before it was canceled, after `patience` answers.
static bool attempt(Folder *folder, int64_t start, int64_t size, int64_t patience) {
  set_patience(folder, patience);
  bool has_ended = drop_page(folder, try_page(folder, start, size));
  folder->items.cancel_every = 0;
  return has_ended;
}

// Repeats a request, and has the folder change and be refreshed after every `patience` answers.
// Returns how many it took in all, but gives up once that's over `limit`.
static int64_t cost_with_changes(Folder *folder, int64_t start, int64_t size, int64_t patience,
                                 void (*change)(Folder *), int64_t limit) {
  int64_t cost = 0;
  for (; cost <= limit && !attempt(folder, start, size, patience); cost += patience) {
    change(folder);
    refresh(folder);
  }
  return cost + folder->items.answers;
}

static void expect_end(const char *name, Folder folder, int64_t start, int64_t size,
                       int64_t patience, void (*change)(Folder *), int64_t limit) {
  int64_t cost = cost_with_changes(&folder, start, size, patience, change, limit);
  expect_cost(name, &folder, start, size, cost, limit);
}

static void test_one_removal(void) {
  Folder folder = folder_of(swapped);
  EXPECT(!attempt(&folder, 0, PAGE, 90000));
  remove_last(&folder);
  refresh(&folder);
  EXPECT(attempt(&folder, 0, PAGE, MILLION));
  expect_cost("the rest of a page, after a removal", &folder, 0, PAGE, folder.items.answers, 19999);
}

// The page stops partway through a split, whose pivot is the second item of the pair.
static void test_removing_an_item_of_the_interrupted_pair(int64_t gone, int64_t cost) {
  Folder folder = folder_of(mixed);
  set_patience(&folder, 50000);
  lazysort_IntListOrProblem got = try_page(&folder, 0, PAGE);
  EXPECT(got.kind == lazysort_IntListOrProblem_failed);
  EXPECT(got.failed.interrupted.first == 47769 && got.failed.interrupted.second == 26544);

  folder.items.cancel_every = 0;
  remove_item(&folder, gone);
  refresh(&folder);
  expect_page(&folder, 0, PAGE);
  EXPECT(folder.items.answers == cost);
  drop_folder(&folder);
}

enum { UNREADABLE = -1 };

static lazysort_Reply compare_readable(void *context, int64_t first, int64_t second) {
  const int64_t *keys = ((Items *)context)->keys;
  if (keys[first] == UNREADABLE || keys[second] == UNREADABLE) {
    return (lazysort_Reply){.error = EIO};
  }
  return compare_keys(context, first, second);
}

static void make_readable(Folder *folder, int64_t index) {
  folder->items.keys[index] = MILLION;
  folder->old_indexes[index] = -1;
}

// Every 500th file can't be read until it's mended, which is done after the error that it causes.
static void expect_end_past_errors(const char *name, Folder folder, int64_t start, int64_t size,
                                   void (*mend)(Folder *, int64_t)) {
  for (int64_t i = 250; i < COUNT; i += 500) folder.items.keys[i] = UNREADABLE;
  int64_t cost = 0;
  for (;;) {
    lazysort_IntListOrProblem got =
        lazysort_Sorter_page(&folder.sorter, start, size, compare_readable, &folder.items);
    cost += folder.items.answers;
    if (drop_page(&folder, got)) break;
    lazysort_Interruption stop = got.failed.interrupted;
    mend(&folder, folder.items.keys[stop.first] == UNREADABLE ? stop.first : stop.second);
    refresh(&folder);
  }
  expect_cost(name, &folder, start, size, cost, 299999);
}

static void test_unreadable_files(void) {
  expect_end_past_errors("swapped, first page, dropping unreadable files", folder_of(swapped), 0,
                         PAGE, remove_item);
  expect_end_past_errors("  the middle page", folder_of(swapped), MIDDLE, PAGE, remove_item);
  expect_end_past_errors("  a sort", folder_of(swapped), 0, COUNT, remove_item);
  expect_end_past_errors("  the middle page of hundreds", folder_of(hundreds), MIDDLE, PAGE,
                         remove_item);
  expect_end_past_errors("reversed, first page, mending unreadable files", folder_of(reversed), 0,
                         PAGE, make_readable);
  expect_end_past_errors("  the middle page", folder_of(reversed), MIDDLE, PAGE, make_readable);
}

static void test_the_last_file_keeps_changing(const char *name, void (*change)(Folder *)) {
  expect_end(name, folder_of(swapped), 0, PAGE, 10000, change, 2 * 101765);
  expect_end("  a sort", folder_of(swapped), 0, COUNT, 10000, change, 2 * 100009);
  expect_end("  a sort of eight runs", folder_of(eight_runs), 0, COUNT, 10000, change, 2 * 399987);
  expect_end("  the middle page of hundreds", folder_of(hundreds), MIDDLE, PAGE, 10000, change,
             2 * 153445);
  expect_end("  the first page of mixed", folder_of(mixed), 0, PAGE, 2000, change, 2 * 105182);
  expect_end("  a sort after many moves", folder_after_many_moves(), 0, MILLION, 1000, change,
             204000);
}

static void test_a_page_on_a_timer(void) {
  expect_end("the first page, refreshed on a timer", folder_of(mixed), 0, PAGE, 500,
             leave_unchanged, 105182 * 11 / 10);
  expect_end("the middle page, refreshed on a timer", folder_of(mixed), MIDDLE, PAGE, 500,
             leave_unchanged, 213987 * 11 / 10);
}

static void test_a_sort_after_many_moves(void) {
  expect_end("a sort after many moves, refreshed on a timer", folder_after_many_moves(), 0, MILLION,
             1000, leave_unchanged, 204000);
}

enum { DRAWN_COUNT = 4000 };

static int times_asked[DRAWN_COUNT];

static lazysort_Reply compare_and_tally(void *context, int64_t first, int64_t second) {
  times_asked[first]++;
  times_asked[second]++;
  return compare_keys(context, first, second);
}

// A folder of some shape, with a few items out of place.
static Folder draw_folder(void) {
  Folder folder = folder_with_room(DRAWN_COUNT, 4 * DRAWN_COUNT);
  int64_t *keys = folder.items.keys, shape = rand() % 6, step = rand() % 3 ? 10 : -10;
  for (int64_t i = 0; i < DRAWN_COUNT; i++) {
    int64_t sizes[] = {i, i, i / 1500, i % 500, hundreds(i), keys[i]};
    keys[i] = step * sizes[shape];
  }
  for (int left = rand() % 4; left > 0; left--) {
    keys[rand() % DRAWN_COUNT] = keys[rand() % DRAWN_COUNT];
  }
  return folder;
}

// Sorts the folder, and then declares all or half of the items in a stretch to be new.
static void sort_and_add(Folder *folder) {
  int64_t from = rand() % DRAWN_COUNT, to = from + rand() % (DRAWN_COUNT - from);
  EXPECT(attempt(folder, 0, MILLION, MILLION));
  for (int64_t i = from, step = 1 + rand() % 2; i < to; i += step) folder->old_indexes[i] = -1;
}

// The same, but it's sorted while it's in another order.
static void sort_move_and_add(Folder *folder) {
  int64_t keys[DRAWN_COUNT], old_indexes[DRAWN_COUNT];
  memcpy(keys, folder->items.keys, sizeof keys);
  shuffle(folder);
  for (int64_t i = 0; i < DRAWN_COUNT; i++) old_indexes[folder->old_indexes[i]] = i;
  refresh(folder);
  memcpy(folder->old_indexes, old_indexes, sizeof old_indexes);
  sort_and_add(folder);
  memcpy(folder->items.keys, keys, sizeof keys);
}

// Changes the items at some splits, which leaves a search for the items that are now beside them.
static void page_and_change_pivots(Folder *folder) {
  memset(times_asked, 0, sizeof times_asked);
  lazysort_IntListOrProblem got = lazysort_Sorter_page(&folder->sorter, rand() % DRAWN_COUNT, PAGE,
                                                       compare_and_tally, &folder->items);
  lazysort_drop_IntList(&got.ok);
  for (int64_t i = 0; i < DRAWN_COUNT; i++) {
    if (times_asked[i] > DRAWN_COUNT / 8) folder->old_indexes[i] = -1;
  }
}

static int64_t download;

static void grow_download(Folder *folder) { grow_item(folder, download); }

static void remove_first(Folder *folder) { remove_item(folder, 0); }

static void remove_drawn(Folder *folder) { remove_item(folder, rand() % folder->items.count); }

static void touch_drawn(Folder *folder) { folder->old_indexes[rand() % folder->items.count] = -1; }

// Returns what the request would cost with no break, and tallies what it would ask about.
static int64_t rehearse(Folder *folder, int64_t start, int64_t size) {
  lazysort_SorterOrProblem twin = lazysort_Sorter_refresh(
      &folder->sorter, (lazysort_IntSlice){folder->old_indexes, folder->items.count});
  Items items = {.keys = folder->items.keys, .count = folder->items.count};
  memset(times_asked, 0, sizeof times_asked);
  lazysort_IntListOrProblem got =
      lazysort_Sorter_page(&twin.ok, start, size, compare_and_tally, &items);
  lazysort_drop_IntList(&got.ok);
  lazysort_drop_Sorter(&twin.ok);
  return items.answers;
}

// This is often a pivot.
static int64_t most_asked_item(void) {
  int64_t most = 0;
  for (int64_t i = 0; i < DRAWN_COUNT; i++) {
    if (times_asked[i] > times_asked[most]) most = i;
  }
  return most;
}

// Whatever the folder, its history and the request, a change after every few hundred answers costs
// about what placing a file does. The rest of the limit is for a pivot that's lost or unlucky.
static void test_drawn_changes(int seed) {
  void (*histories[])(Folder *) = {leave_unchanged, leave_unchanged, sort_and_add,
                                   sort_move_and_add, page_and_change_pivots};
  void (*changes[])(Folder *) = {grow_download, grow_download, grow_last,  remove_last,
                                 remove_first,  remove_drawn,  touch_drawn};
  srand(seed);
  Folder folder = draw_folder();
  histories[rand() % 5](&folder);
  refresh(&folder);

  int64_t start = rand() % 2 ? 0 : rand() % (DRAWN_COUNT / 2), size = rand() % 3 ? PAGE : MILLION;
  bool is_stray = rand() % 2;
  if (is_stray) {
    download = rand() % DRAWN_COUNT;
    folder.items.keys[download] = folder.items.keys[rand() % DRAWN_COUNT];
    grow_download(&folder);
    refresh(&folder);
  }
  int64_t unbroken = rehearse(&folder, start, size), patience = 150 + rand() % 300;
  if (!is_stray) download = most_asked_item();

  int64_t limit = unbroken * 5 / 4 + 2 * DRAWN_COUNT;
  int64_t cost = cost_with_changes(&folder, start, size, patience, changes[rand() % 7], limit);
  if (cost > limit) fprintf(stderr, "seed %d takes too many comparisons\n", seed);
  EXPECT(cost <= limit);
  expect_page(&folder, start, size == PAGE ? PAGE : folder.items.count - start);
  drop_folder(&folder);
}

int main(void) {
  test_a_page_on_a_timer();
  test_a_sort_after_many_moves();
  test_one_removal();
  test_removing_an_item_of_the_interrupted_pair(47769, 55181);
  test_removing_an_item_of_the_interrupted_pair(26544, 105075);
  test_unreadable_files();
  test_the_last_file_keeps_changing("swapped, first page, as the last file grows", grow_last);
  test_the_last_file_keeps_changing("swapped, first page, as files are removed", remove_last);
  for (int seed = 1; seed <= 2000; seed++) test_drawn_changes(seed);
  puts("The restart tests passed.");
}
