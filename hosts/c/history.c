// Tests that what a sorter has been asked before doesn't make it slow or large. The library's own
// work makes no comparisons, so this goes by processor time, with a wide margin.
#include "harness.h"
#include <time.h>

enum { COUNT = 50000, BYTES_PER_SCROLLED_ITEM = 48 };

// The processor time for each call of the callback, when a new sorter is paused at every other one.
static double usual_ticks;

// A sorter, and the work that it has been asked for.
typedef struct {
  Items items;
  lazysort_Heap heap;
  lazysort_Sorter sorter;
  clock_t began;
  int64_t returned;
} Session;

static void expect_usual_speed(const Session *session) {
  double work = COUNT + session->items.calls + session->returned;
  if (usual_ticks) EXPECT(clock() - session->began <= 10 * usual_ticks * work);
}

static lazysort_Reply compare(void *context, int64_t first, int64_t second) {
  Session *session = context;
  if (session->items.calls % 4096 == 0) expect_usual_speed(session);
  return compare_keys(&session->items, first, second);
}

// Makes a call within the session's memory.
#define CALL(session, call) EXPECT(lazysort_TRY(&(session)->heap, call) == lazysort_RETURNED)

// Repeats the request until it has its page.
static void get_page(Session *session, int64_t start, int64_t size) {
  lazysort_IntListOrProblem got;
  do CALL(session, got = lazysort_Sorter_page(&session->sorter, start, size, compare, session));
  while (got.kind == lazysort_IntListOrProblem_failed);
  session->returned += got.ok.size;
  CALL(session, lazysort_drop_IntList(&got.ok));
}

// Makes the requests of a new sorter, pausing at every other call. Returns the ticks for each call.
static double run(void (*make_requests)(Session *), size_t bytes_per_item) {
  Session session = {.items = random_items(COUNT, COUNT), .heap.limit = bytes_per_item * COUNT};
  session.items.cancel_every = 2;
  lazysort_SorterOrProblem made;
  CALL(&session, made = lazysort_Sorter_new(COUNT));
  session.sorter = made.ok;

  session.began = clock();
  make_requests(&session);
  expect_usual_speed(&session);
  double ticks = (double)(clock() - session.began) / session.items.calls;
  lazysort_free_heap(&session.heap);
  free(session.items.keys);
  return ticks;
}

static void sort(Session *session) { get_page(session, 0, COUNT); }

static void scroll_halfway_and_sort(Session *session) {
  for (int64_t start = 0; start < COUNT / 2; start += 50) get_page(session, start, 50);
  sort(session);
}

static void scroll_by_ten(Session *session) {
  for (int64_t start = 0; start < COUNT; start += 10) get_page(session, start, 10);
}

int main(void) {
  usual_ticks = run(sort, BYTES_PER_SCROLLED_ITEM);
  run(scroll_halfway_and_sort, BYTES_PER_SCROLLED_ITEM);
  run(scroll_by_ten, BYTES_PER_SCROLLED_ITEM);
  puts("The history tests passed.");
}
