// Tests the library through its C header.
#include "harness.h"

static void test_sort_matches_qsort(void) {
  for (int64_t count = 0; count < 300; count++) {
    Items items = random_items(count, 1 + count / 3);
    int64_t *expected = plain_order(&items);
    lazysort_Sorter sorter = new_sorter(count);
    expect_indexes(lazysort_Sorter_sort(&sorter, compare_keys, &items), expected, count);
    lazysort_drop_Sorter(&sorter);
    free(expected);
    free(items.keys);
  }
}

static void test_a_canceled_sort_resumes(void) {
  Items unbroken = random_items(1000, 100), items = unbroken;
  int64_t *expected = plain_order(&items);
  lazysort_Sorter sorter = new_sorter(items.count);
  expect_indexes(lazysort_Sorter_sort(&sorter, compare_keys, &unbroken), expected, items.count);
  lazysort_drop_Sorter(&sorter);

  items.cancel_every = 2;
  sorter = new_sorter(items.count);
  lazysort_IntListOrProblem got = lazysort_Sorter_sort(&sorter, compare_keys, &items);
  while (got.kind == lazysort_IntListOrProblem_failed) {
    EXPECT(got.failed.kind == lazysort_Problem_interrupted);
    EXPECT(got.failed.interrupted.error == ECANCELED);
    got = lazysort_Sorter_sort(&sorter, compare_keys, &items);
  }
  expect_indexes(got, expected, items.count);
  EXPECT(items.answers == unbroken.answers);
  lazysort_drop_Sorter(&sorter);
  free(expected);
  free(items.keys);
}

static void test_pages_match_between_abandoned_requests(void) {
  Items items = random_items(2000, 300);
  int64_t *expected = plain_order(&items);
  lazysort_Sorter sorter = new_sorter(items.count);
  for (int round = 0; round < 20; round++) {
    items.cancel_every = 1 + rand() % 300;
    lazysort_IntListOrProblem abandoned = lazysort_Sorter_sort(&sorter, compare_keys, &items);
    EXPECT(abandoned.kind == lazysort_IntListOrProblem_failed);

    items.cancel_every = 0;
    int64_t start = rand() % 1980, rank = rand() % 2000;
    expect_indexes(lazysort_Sorter_page(&sorter, start, 20, compare_keys, &items),
                   expected + start, 20);
    lazysort_IntOrProblem selected = lazysort_Sorter_select(&sorter, rank, compare_keys, &items);
    EXPECT(selected.kind == lazysort_IntOrProblem_ok && selected.ok == expected[rank]);
    lazysort_IntOrNone known = lazysort_Sorter_peek(&sorter, rank);
    EXPECT(known.is_some && known.value == expected[rank]);
  }
  lazysort_drop_Sorter(&sorter);
  free(expected);
  free(items.keys);
}

static lazysort_Reply rock_paper_scissors(void *context, int64_t first, int64_t second) {
  (void)context;
  return (lazysort_Reply){.sign = (first + 1) % 3 == second ? INT64_MIN : INT64_MAX};
}

static void test_a_circle_is_reported(void) {
  lazysort_Sorter sorter = new_sorter(3);
  lazysort_FindingOrProblem got = lazysort_Sorter_check(&sorter, 2, rock_paper_scissors, NULL);
  EXPECT(got.kind == lazysort_FindingOrProblem_ok && got.ok.kind == lazysort_Finding_circular);
  EXPECT(got.ok.circular.size == 3);
  for (int64_t i = 0; i < 3; i++) {
    lazysort_Comparison link = got.ok.circular.data[i];
    EXPECT(link.first == i && link.second == (i + 1) % 3);
    EXPECT(link.relation == lazysort_Relation_less);
  }
  lazysort_drop_Finding(&got.ok);
  lazysort_drop_Sorter(&sorter);
}

static lazysort_Reply compare_low_bits(void *context, int64_t first, int64_t second) {
  return (lazysort_Reply){.sign = (int32_t)compare_keys(context, first, second).sign};
}

static void test_a_wrapped_difference_is_reported(void) {
  for (int folder = 0; folder < 100; folder++) {
    Items items = random_items(500, 1000000000);
    for (int64_t i = 0; i < items.count; i++) items.keys[i] *= 8;  // Sizes up to 8 GB.
    lazysort_Sorter sorter = new_sorter(items.count);
    lazysort_FindingOrProblem got = lazysort_Sorter_check(&sorter, 2, compare_low_bits, &items);
    EXPECT(got.kind == lazysort_FindingOrProblem_ok && got.ok.kind == lazysort_Finding_circular);
    lazysort_drop_Finding(&got.ok);
    lazysort_drop_Sorter(&sorter);
    free(items.keys);
  }
}

// Gives any sign at all, and now and then an error.
static lazysort_Reply compare_at_random(void *context, int64_t first, int64_t second) {
  compare_keys(context, first, second);  // This tests the indexes.
  return (lazysort_Reply){.sign = rand() % 7 - 3, .error = rand() % 100 ? 0 : -rand()};
}

static void test_a_random_callback_loses_no_index(void) {
  enum { COUNT = 500 };
  Items items = random_items(COUNT, 1);
  lazysort_Sorter sorter = new_sorter(COUNT);
  bool seen[COUNT] = {false};
  for (int64_t i = 0; i < COUNT; i++) {
    lazysort_FindingOrProblem finding = lazysort_Sorter_check(&sorter, 3, compare_at_random, &items);
    if (finding.kind == lazysort_FindingOrProblem_ok) lazysort_drop_Finding(&finding.ok);

    lazysort_IntOrProblem got;
    do got = lazysort_Sorter_select(&sorter, i * 187 % COUNT, compare_at_random, &items);
    while (got.kind == lazysort_IntOrProblem_failed);
    EXPECT(0 <= got.ok && got.ok < COUNT && !seen[got.ok]);
    seen[got.ok] = true;
  }
  lazysort_drop_Sorter(&sorter);
  free(items.keys);
}

static void test_an_impossible_count_is_refused(void) {
  lazysort_SorterOrProblem made = lazysort_Sorter_new(-1);
  EXPECT(made.kind == lazysort_SorterOrProblem_failed);
  EXPECT(made.failed.kind == lazysort_Problem_out_of_range);
}

int main(void) {
  test_sort_matches_qsort();
  test_a_canceled_sort_resumes();
  test_pages_match_between_abandoned_requests();
  test_a_circle_is_reported();
  test_a_wrapped_difference_is_reported();
  test_a_random_callback_loses_no_index();
  test_an_impossible_count_is_refused();
  puts("The C tests passed.");
}
