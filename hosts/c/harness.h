// What the C tests share: items with integer keys, and a callback that counts and can be canceled.
#ifndef HARNESS_H
#define HARNESS_H

#include "lazysort.h"
#include <errno.h>
#include <pthread.h>
#include <stdio.h>
#include <stdlib.h>
#include <string.h>

#define EXPECT(condition) \
  do { \
    if (!(condition)) { \
      fprintf(stderr, "%s:%d: expected %s\n", __FILE__, __LINE__, #condition); \
      exit(1); \
    } \
  } while (0)

typedef struct {
  int64_t *keys;
  int64_t count;
  int64_t calls;
  int64_t answers;
  int64_t cancel_every;  // 0 never cancels.
} Items;

static inline lazysort_Reply compare_keys(void *context, int64_t first, int64_t second) {
  Items *items = context;
  EXPECT(first != second);
  EXPECT(0 <= first && first < items->count && 0 <= second && second < items->count);
  items->calls++;
  if (items->cancel_every && items->calls % items->cancel_every == 0) {
    return (lazysort_Reply){.error = ECANCELED};
  }
  items->answers++;
  return (lazysort_Reply){.sign = items->keys[first] - items->keys[second]};
}

static inline Items random_items(int64_t count, int64_t spread) {
  Items items = {.keys = calloc(count + 1, sizeof(int64_t)), .count = count};
  EXPECT(items.keys);
  for (int64_t i = 0; i < count; i++) items.keys[i] = rand() % spread;
  return items;
}

static inline lazysort_Sorter new_sorter(int64_t count) {
  lazysort_SorterOrProblem made = lazysort_Sorter_new(count);
  EXPECT(made.kind == lazysort_SorterOrProblem_ok);
  return made.ok;
}

static Items qsort_items;

static inline int compare_for_qsort(const void *a, const void *b) {
  int64_t first = *(const int64_t *)a, second = *(const int64_t *)b;
  int64_t difference = qsort_items.keys[first] - qsort_items.keys[second];
  if (difference == 0) difference = first - second;
  qsort_items.answers++;
  return (difference > 0) - (difference < 0);
}

// The stable order, by the C library's own sort. Its count of comparisons is left in qsort_items.
static inline int64_t *plain_order(const Items *items) {
  int64_t *order = calloc(items->count + 1, sizeof *order);
  EXPECT(order);
  for (int64_t i = 0; i < items->count; i++) order[i] = i;
  qsort_items = (Items){.keys = items->keys};
  qsort(order, items->count, sizeof *order, compare_for_qsort);
  return order;
}

// Also frees the result.
static inline void expect_indexes(lazysort_IntListOrProblem got, const int64_t *expected,
                                  size_t size) {
  EXPECT(got.kind == lazysort_IntListOrProblem_ok && got.ok.size == size);
  for (size_t i = 0; i < size; i++) EXPECT(got.ok.data[i] == expected[i]);
  lazysort_drop_IntList(&got.ok);
}

// Prints what a request cost, and holds that to a limit.
static inline void report(const char *name, int64_t comparisons, int64_t limit) {
  printf("%-52s %8lld comparisons\n", name, (long long)comparisons);
  EXPECT(comparisons <= limit);
}

// A browser would sort on a worker thread, whose stack may be small.
static inline void run_on_a_small_stack(void *(*work)(void *)) {
  pthread_attr_t attributes;
  pthread_t worker;
  EXPECT(pthread_attr_init(&attributes) == 0);
  EXPECT(pthread_attr_setstacksize(&attributes, 256 * 1024) == 0);
  EXPECT(pthread_create(&worker, &attributes, work, NULL) == 0);
  EXPECT(pthread_join(worker, NULL) == 0);
}

#endif
