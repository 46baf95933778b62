// Tests what a refresh costs in large folders: comparisons, time and stack.
#include "folder.h"
#include <time.h>

static void test_ten_changes_after_a_sort(int refreshes, int64_t cancel_every) {
  Folder folder = folder_with_ties(COUNT);
  expect_sort(&folder);
  for (int i = 0; i < refreshes; i++) {
    replace_drawn_items(&folder, 10 / refreshes);
    refresh(&folder);
  }
  folder.items.cancel_every = cancel_every;
  expect_page(&folder, COUNT / 2, PAGE);
  expect_sort(&folder);
  report("a page and a sort, after ten changes", folder.items.answers, 510);
  drop_folder(&folder);
}

static void test_the_first_page_again(void) {
  Folder folder = folder_with_ties(COUNT);
  expect_page(&folder, 0, PAGE);
  remove_item(&folder, lazysort_Sorter_peek(&folder.sorter, 3).value);
  add_drawn_item(&folder);
  refresh(&folder);
  expect_page(&folder, 0, PAGE);
  report("the first page again", folder.items.answers, 9999);
  drop_folder(&folder);
}

static void test_a_canceled_sort_goes_on(void) {
  Folder folder = folder_with_ties(COUNT);
  folder.items.cancel_every = MILLION + 1;
  EXPECT(lazysort_Sorter_sort(&folder.sorter, compare_keys, &folder.items).kind ==
         lazysort_IntListOrProblem_failed);
  add_drawn_item(&folder);
  refresh(&folder);
  expect_sort(&folder);
  report("the rest of a sort that was canceled after a million", folder.items.answers, 749999);
  drop_folder(&folder);
}

static void test_the_last_item_fills_a_gap(void) {
  Folder folder = folder_without_ties();
  expect_sort(&folder);
  fill_gap(&folder, 7);
  refresh(&folder);
  expect_sort(&folder);
  report("a sort, after the last item fills a gap", folder.items.answers, 51);
  drop_folder(&folder);

  folder = folder_without_ties();
  expect_page(&folder, 0, PAGE);
  fill_gap(&folder, 7);
  refresh(&folder);
  expect_page(&folder, 0, PAGE);
  report("the first page again, after the same move", folder.items.answers, 9999);
  drop_folder(&folder);
}

static void test_a_drawn_order_after_a_sort(int64_t cancel_every) {
  Folder folder = folder_without_ties();
  expect_sort(&folder);
  shuffle(&folder);
  refresh(&folder);
  folder.items.cancel_every = cancel_every;
  expect_page(&folder, COUNT / 2, PAGE);
  expect_sort(&folder);
  report("a page and a sort, in a drawn order", folder.items.answers, COUNT);
  drop_folder(&folder);
}

static void test_a_drawn_order_with_ten_changes(void) {
  Folder folder = folder_without_ties();
  expect_sort(&folder);
  for (int i = 1; i <= 10; i++) remove_item(&folder, rand() % folder.items.count);
  for (int i = 1; i <= 10; i++) add_item(&folder, 0, COUNT + i);
  shuffle(&folder);
  refresh(&folder);
  expect_sort(&folder);
  report("a sort, in a drawn order with ten changes", folder.items.answers, COUNT + 510);
  drop_folder(&folder);
}

// Each round splits the same end of the folder, which would make an unbalanced tree as deep as
// there are rounds.
static void test_thousands_of_refreshes(void) {
  Folder folder = folder_with_ties(100);
  for (int64_t round = 1; round <= 3000; round++) {
    for (int i = 0; i < 20; i++) add_item(&folder, folder.items.count, 100 * round + rand() % 100);
    refresh(&folder);
    lazysort_IntListOrProblem got = get_page(&folder, folder.items.count - 1, 1);
    EXPECT(folder.items.keys[got.ok.data[0]] >= 100 * round && folder.items.answers <= 20 * 30);
    lazysort_drop_IntList(&got.ok);
  }
  expect_sort(&folder);
  drop_folder(&folder);
}

// However many blocks earlier pages have left, a refresh takes less processor time than a sort.
static void test_a_million_items(void) {
  Folder sorted = folder_with_ties(MILLION);
  clock_t began = clock();
  lazysort_IntListOrProblem got = get_page(&sorted, 0, MILLION);
  clock_t sort_ticks = clock() - began;
  lazysort_drop_IntList(&got.ok);

  Folder in_blocks = folder_with_ties(MILLION);
  for (int i = 0; i < MILLION / 20; i++) {
    drop_page(&in_blocks, get_page(&in_blocks, rand() % MILLION, 1));
  }

  Folder *folders[] = {&sorted, &in_blocks};
  for (int i = 0; i < 2; i++) {
    replace_drawn_items(folders[i], 10);
    began = clock();
    refresh(folders[i]);
    clock_t ticks = clock() - began;
    printf("a refresh of a million takes %.3f s\n", (double)ticks / CLOCKS_PER_SEC);
    EXPECT(ticks < sort_ticks);

    folders[i]->items.cancel_every = 2;
    expect_sort(folders[i]);
  }
  report("a sort of a million, after ten changes", sorted.items.answers, 600);
  drop_folder(&sorted);
  drop_folder(&in_blocks);
}

// A refresh and the pass after it take less processor time than a sort, even if every item ties.
static void test_a_million_moved_items(void) {
  Folder shuffled = folder_with_ties(MILLION), equal = folder_with_ties(MILLION);
  memset(equal.items.keys, 0, MILLION * sizeof(int64_t));
  expect_sort(&equal);
  clock_t began = clock();
  lazysort_IntListOrProblem got = get_page(&shuffled, 0, MILLION);
  clock_t sort_ticks = clock() - began;
  lazysort_drop_IntList(&got.ok);

  Folder *folders[] = {&shuffled, &equal};
  for (int i = 0; i < 2; i++) {
    shuffle(folders[i]);
    int64_t *expected = plain_order(&folders[i]->items);
    began = clock();
    refresh(folders[i]);
    clock_t refresh_ticks = clock() - began;
    expect_indexes(get_page(folders[i], 0, MILLION), expected, MILLION);
    clock_t ticks = clock() - began;
    printf("a refresh of a million moved takes %.3f s, and %.3f s with the pass\n",
           (double)refresh_ticks / CLOCKS_PER_SEC, (double)ticks / CLOCKS_PER_SEC);
    EXPECT(ticks < sort_ticks);
    report("a sort of a million, in a drawn order", folders[i]->items.answers, MILLION);
    free(expected);
    drop_folder(folders[i]);
  }
}

static void *test_all(void *unused) {
  test_ten_changes_after_a_sort(1, 0);
  test_ten_changes_after_a_sort(10, 0);
  test_ten_changes_after_a_sort(1, 2);
  test_the_first_page_again();
  test_a_canceled_sort_goes_on();
  test_the_last_item_fills_a_gap();
  test_a_drawn_order_after_a_sort(0);
  test_a_drawn_order_after_a_sort(2);
  test_a_drawn_order_with_ten_changes();
  test_thousands_of_refreshes();
  test_a_million_items();
  test_a_million_moved_items();
  return unused;
}

int main(void) {
  run_on_a_small_stack(test_all);
  puts("The refresh tests passed.");
}
