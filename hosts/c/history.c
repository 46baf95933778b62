// Tests that what a sorter has been asked before doesn't make it slow or large. The library's own
// work makes no comparisons, so this goes by processor time, with a wide margin.
#include "harness.h"
#include <time.h>

enum { COUNT = 50000, BYTES_PER_SCROLLED_ITEM = 48, BYTES_PER_ITEM = 100 };

// The processor time for each call of the callback, when a new sorter is paused at every other one.
static double usual_ticks;

// A sorter, and the work that it has been asked for.
typedef struct {
  Items items;
  lazysort_Heap heap;
  lazysort_Sorter sorter;
  clock_t began;
  int64_t returned;
  int percent_less;  // Unless this is 0, the callback answers at random.
} Session;

static void expect_usual_speed(const Session *session) {
  double work = COUNT + session->items.calls + session->returned;
  if (usual_ticks) EXPECT(clock() - session->began <= 20 * usual_ticks * work);
}

static lazysort_Reply compare(void *context, int64_t first, int64_t second) {
  Session *session = context;
  if (session->items.calls % 4096 == 0) expect_usual_speed(session);
  lazysort_Reply reply = compare_keys(&session->items, first, second);
  if (session->percent_less) reply.sign = rand() % 100 < session->percent_less ? -1 : 1;
  return reply;
}

// Makes a call within the session's memory.
#define CALL(session, call) EXPECT(lazysort_TRY(&(session)->heap, call) == lazysort_RETURNED)

// Repeats the request until it has its page.
static void get_page(Session *session, int64_t start, int64_t size) {
  lazysort_IntListOrProblem got;
  do CALL(session, got = lazysort_Sorter_page(&session->sorter, start, size, compare, session));
  while (got.kind == lazysort_IntListOrProblem_failed);
  session->returned += got.ok.size;
  CALL(session, lazysort_drop_IntList(&got.ok));
}

static void get_finding(Session *session, int64_t reach) {
  lazysort_FindingOrProblem got;
  do CALL(session, got = lazysort_Sorter_check(&session->sorter, reach, compare, session));
  while (got.kind == lazysort_FindingOrProblem_failed);
  CALL(session, lazysort_drop_Finding(&got.ok));
}

// Makes the requests of a new sorter, pausing at every other call. Returns the ticks for each call.
static double run(void (*make_requests)(Session *), size_t bytes_per_item) {
  Session session = {.items = random_items(COUNT, COUNT), .heap.limit = bytes_per_item * COUNT};
  session.items.cancel_every = 2;
  lazysort_SorterOrProblem made;
  CALL(&session, made = lazysort_Sorter_new(COUNT));
  session.sorter = made.ok;

  session.began = clock();
  make_requests(&session);
  expect_usual_speed(&session);
  double ticks = (double)(clock() - session.began) / session.items.calls;
  lazysort_free_heap(&session.heap);
  free(session.items.keys);
  return ticks;
}

static void sort(Session *session) { get_page(session, 0, COUNT); }

static void scroll_halfway_and_sort(Session *session) {
  for (int64_t start = 0; start < COUNT / 2; start += 50) get_page(session, start, 50);
  sort(session);
}

static void scroll_by_ten(Session *session) {
  for (int64_t start = 0; start < COUNT; start += 10) get_page(session, start, 10);
}

// Changes that share of the items, swaps some, and goes on with a refreshed sorter in the same heap.
static void change_items(Session *session, int percent, int64_t swaps) {
  static int64_t old_indexes[COUNT];
  for (int64_t i = 0; i < COUNT; i++) {
    old_indexes[i] = rand() % 100 < percent ? -1 : i;
    if (old_indexes[i] < 0) session->items.keys[i] = rand() % COUNT;
  }
  swap_drawn_items(&session->items, old_indexes, swaps);

  lazysort_IntSlice listing = {old_indexes, COUNT};
  lazysort_SorterOrProblem made;
  CALL(session, made = lazysort_Sorter_refresh(&session->sorter, listing));
  CALL(session, lazysort_drop_Sorter(&session->sorter));
  session->sorter = made.ok;
}

static int64_t draw_page_size(void) { return 1 + rand() % (1 << rand() % 8); }

// Scrolls over part of the folder, in either direction.
static void draw_scroll(Session *session) {
  int64_t size = draw_page_size(), start = rand() % COUNT, step = rand() % 2 ? size : -size;
  for (; 0 <= start && start < COUNT; start += step) get_page(session, start, size);
}

static void draw_jumps(Session *session) {
  int64_t size = draw_page_size();
  for (int64_t left = rand() % (COUNT / size); left > 0; left--) {
    get_page(session, rand() % COUNT, size);
  }
}

static void draw_long_page(Session *session) { get_page(session, rand() % COUNT, rand() % COUNT); }

// Leaves a request unfinished.
static void draw_abandoned_page(Session *session) {
  int64_t start = rand() % COUNT, size = rand() % COUNT;
  lazysort_IntListOrProblem got;
  session->items.cancel_every = 1 + rand() % (10 * COUNT);
  CALL(session, got = lazysort_Sorter_page(&session->sorter, start, size, compare, session));
  session->items.cancel_every = 2;
  if (got.kind == lazysort_IntListOrProblem_ok) CALL(session, lazysort_drop_IntList(&got.ok));
}

// A few requests of any kind, and then one that needs every rank. A callback that answers at random
// makes lopsided splits, and some that leave a side empty.
static void draw_history(Session *session) {
  void (*kinds[])(Session *) = {draw_scroll, draw_jumps, draw_long_page, draw_abandoned_page};
  session->percent_less = rand() % 2 ? 0 : 15 + rand() % 70;
  for (int left = 1 + rand() % 3; left > 0; left--) kinds[rand() % 4](session);
  if (rand() % 2) sort(session);

  // Items that have changed since they were sorted take a check through all of its stages.
  if (rand() % 2) {
    for (int64_t i = 0; i < COUNT; i++) session->items.keys[i] = rand();
  }
  get_finding(session, 1 + rand() % 3);
}

static void draw_history_with_changes(Session *session) {
  void (*kinds[])(Session *) = {sort, draw_scroll, draw_jumps, draw_abandoned_page};
  kinds[rand() % 4](session);
  change_items(session, 1 + rand() % 70, 0);
  draw_history(session);
}

static void draw_history_with_moves(Session *session) {
  void (*kinds[])(Session *) = {sort, sort, draw_scroll, draw_jumps, draw_abandoned_page};
  kinds[rand() % 5](session);
  for (int left = 1 + rand() % 2; left > 0; left--) {
    change_items(session, rand() % 2 ? 0 : rand() % 30, COUNT >> rand() % 10);
  }
  draw_history(session);
}

int main(void) {
  usual_ticks = run(sort, BYTES_PER_SCROLLED_ITEM);
  run(scroll_halfway_and_sort, BYTES_PER_SCROLLED_ITEM);
  run(scroll_by_ten, BYTES_PER_SCROLLED_ITEM);
  for (int seed = 1; seed <= 30; seed++) {
    srand(seed);
    run(draw_history, BYTES_PER_ITEM);
    run(draw_history_with_changes, 2 * BYTES_PER_ITEM);  // The heap holds both sorters.
    if (seed <= 12) run(draw_history_with_moves, 2 * BYTES_PER_ITEM);
  }
  puts("The history tests passed.");
}
