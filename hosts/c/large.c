// Runs a million items through each call. It checks the answers and the number of comparisons, and
// prints that number for each item, along with the time.
#include "folder.h"
#include <time.h>

static void report_per_item(const char *name, int64_t comparisons, clock_t began,
                            double limit_per_item) {
  double seconds = (double)(clock() - began) / CLOCKS_PER_SEC;
  printf("%5.2f s %6.2f per item  ", seconds, (double)comparisons / MILLION);
  report(name, comparisons, limit_per_item * MILLION);
}

// It shares their keys, and can't be refreshed.
static Folder folder_around(Items items) {
  return (Folder){.items = items, .sorter = new_sorter(items.count), .compare = compare_keys};
}

// Asks a new sorter for the ranks from..to, a page at a time, and repeats each canceled call.
static void measure(const char *name, Items items, const int64_t *expected, int64_t from,
                    int64_t to, int64_t page_size, double limit_per_item) {
  clock_t began = clock();
  Folder folder = folder_around(items);
  for (int64_t start = from; start < to; start += page_size) {
    expect_indexes(get_page(&folder, start, page_size), expected + start, page_size);
  }
  lazysort_drop_Sorter(&folder.sorter);
  report_per_item(name, folder.items.answers, began, limit_per_item);
}

static void measure_sort(const char *name, Items items, double limit_per_item) {
  int64_t *expected = plain_order(&items);
  measure(name, items, expected, 0, MILLION, MILLION, limit_per_item);
  free(expected);
}

static void measure_shuffled(void) {
  Items items = random_items(MILLION, MILLION);
  clock_t began = clock();
  int64_t *expected = plain_order(&items);
  report_per_item("shuffled, by qsort", qsort_items.answers, began, MILLION);
  measure("shuffled", items, expected, 0, MILLION, MILLION, 19);
  measure("the first page", items, expected, 0, PAGE, PAGE, 1.1);
  measure("the last page", items, expected, MILLION - PAGE, MILLION, PAGE, 1.1);
  measure("the median", items, expected, MILLION / 2, MILLION / 2 + 1, 1, 2.2);
  measure("every page in turn", items, expected, 0, MILLION, PAGE, 24);
  items.cancel_every = 2;
  measure("canceled at every other call", items, expected, 0, MILLION, MILLION, 19);
  free(expected);
  free(items.keys);
}

// Items that are one run take one pass, whatever is asked for.
static void measure_one_run(const char *name, Items items) {
  int64_t *expected = plain_order(&items);
  measure(name, items, expected, 0, MILLION, MILLION, 1);
  measure("  the middle page", items, expected, MILLION / 2, MILLION / 2 + PAGE, PAGE, 1);
  measure("  every page in turn", items, expected, 0, MILLION, PAGE, 1);
  free(expected);
}

static void measure_runs(void) {
  Items items = random_items(MILLION, 1);
  measure_one_run("all equal", items);
  for (int64_t i = 0; i < MILLION; i++) items.keys[i] = -i;
  measure_one_run("in the opposite order", items);
  for (int64_t i = 0; i < MILLION; i++) items.keys[i] = -i / 3;
  measure_sort("in the opposite order, with ties", items, 5);
  for (int64_t i = 0; i < MILLION; i++) items.keys[i] = i % (MILLION / 8);
  measure_sort("eight runs", items, 4);
  for (int64_t i = 0; i < MILLION; i++) items.keys[i] = i;
  measure_one_run("in order", items);
  for (int64_t i = 0; i < MILLION / 100; i++) items.keys[rand() % MILLION] = rand() % MILLION;
  measure_sort("in order, with 1% changed", items, 2.5);
  int64_t *expected = plain_order(&items);
  measure("  every page in turn", items, expected, 0, MILLION, PAGE, 18);
  free(expected);
  free(items.keys);
}

static void measure_check(void) {
  Folder folder = folder_around(random_items(MILLION, 1));
  folder.items.cancel_every = 2;
  clock_t began = clock();
  EXPECT(passes_check(&folder, 2));
  report_per_item("in order, checked to a reach of 2", folder.items.answers, began, 7);
  EXPECT(folder.items.answers == (MILLION - 1) + (6 * MILLION - 12));  // The sort, then the check.
  drop_folder(&folder);
}

// McIlroy's adversary. Its answers are consistent, but it leaves each key undecided, and above all
// the others, for as long as it can. So every pivot turns out to be among the least items.
typedef struct {
  Items items;
  int64_t decided, candidate;
} Adversary;

enum { UNDECIDED = MILLION };

static lazysort_Reply compare_as_adversary(void *context, int64_t first, int64_t second) {
  Adversary *adversary = context;
  int64_t *keys = adversary->items.keys;
  if (keys[first] == UNDECIDED && keys[second] == UNDECIDED) {
    keys[first == adversary->candidate ? first : second] = adversary->decided++;
  }
  if (keys[first] == UNDECIDED) adversary->candidate = first;
  if (keys[second] == UNDECIDED) adversary->candidate = second;
  return compare_keys(&adversary->items, first, second);
}

static void measure_adversary(void) {
  Adversary adversary = {.items = random_items(MILLION, 1)};
  for (int64_t i = 0; i < MILLION; i++) adversary.items.keys[i] = UNDECIDED;
  // Left to itself it would make the items one run, and no pivot would be chosen.
  adversary.items.keys[1] = adversary.decided++;
  clock_t began = clock();
  lazysort_Sorter sorter = new_sorter(MILLION);
  lazysort_IntOrProblem median =
      lazysort_Sorter_select(&sorter, MILLION / 2, compare_as_adversary, &adversary);
  report_per_item("the median, against an adversary", adversary.items.answers, began, 25);
  EXPECT(adversary.items.answers > 5 * MILLION);  // It really did spoil five pivots.
  int64_t *expected = plain_order(&adversary.items);
  EXPECT(median.kind == lazysort_IntOrProblem_ok && median.ok == expected[MILLION / 2]);
  lazysort_drop_Sorter(&sorter);
  free(expected);
  free(adversary.items.keys);
}

static void *measure_all(void *unused) {
  measure_shuffled();
  measure_runs();
  measure_check();
  measure_adversary();
  return unused;
}

int main(void) { run_on_a_small_stack(measure_all); }
