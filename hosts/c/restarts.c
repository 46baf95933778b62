// Tests that refreshes don't keep a request in a large folder from ending.
#include "folder.h"

enum { MIDDLE = COUNT / 2 };

static int64_t mixed(int64_t i) { return i * i * i % 100019; }

static void leave_unchanged(Folder *folder) { (void)folder; }

// Makes a request, and has the folder change and be refreshed each time that it's canceled, which
// is after `patience` answers. It may take `limit` answers in all. Also drops the folder.
static void expect_end(const char *name, Folder folder, int64_t start, int64_t size,
                       int64_t patience, void (*change)(Folder *), int64_t limit) {
  int64_t cost = 0;
  folder.items.cancel_every = patience + 1;
  for (;;) {
    lazysort_IntListOrProblem got =
        lazysort_Sorter_page(&folder.sorter, start, size, compare_keys, &folder.items);
    cost += folder.items.answers;
    if (got.kind == lazysort_IntListOrProblem_ok) lazysort_drop_IntList(&got.ok);
    if (got.kind == lazysort_IntListOrProblem_ok || cost > limit) break;
    change(&folder);
    refresh(&folder);
  }

  folder.items.answers = cost;
  report(name, &folder, limit);
  expect_page(&folder, start, size < folder.items.count ? size : folder.items.count);
  drop_folder(&folder);
}

static void test_a_page_on_a_timer(void) {
  expect_end("the first page, refreshed on a timer", folder_of(mixed), 0, PAGE, 500,
             leave_unchanged, 105182 * 11 / 10);
  expect_end("the middle page, refreshed on a timer", folder_of(mixed), MIDDLE, PAGE, 500,
             leave_unchanged, 213987 * 11 / 10);
}

// A sorted folder with many empty files, which has come back in another order with new ones.
static Folder folder_after_many_moves(void) {
  Folder folder = folder_of(mixed);
  for (int64_t i = 0; i < COUNT; i += 50) folder.items.keys[i] = 0;
  expect_sort(&folder);
  for (int64_t i = 0; i < COUNT; i++) {
    int64_t was = folder.old_indexes[i] = 7919 * i % COUNT;
    folder.items.keys[i] = was % 50 ? mixed(was) : 0;
  }
  for (int64_t j = 0; j < 2000; j++) add_item(&folder, COUNT + j, 7919 * j % COUNT + 1);
  refresh(&folder);
  return folder;
}

static void test_a_sort_after_many_moves(void) {
  expect_end("a sort after many moves, refreshed on a timer", folder_after_many_moves(), 0, MILLION,
             1000, leave_unchanged, 204000);
}

int main(void) {
  test_a_page_on_a_timer();
  test_a_sort_after_many_moves();
  puts("The restart tests passed.");
}
