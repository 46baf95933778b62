// Tests that the heap that README.md advises is enough for a folder that's in many blocks.
#include "folder.h"

enum { ADVISED_BYTES_PER_ITEM = 500, SPARE_BYTES = 65536 };

static void ask_for_pages(Folder *folder, int64_t size, int64_t step) {
  for (int64_t start = 0; start < folder->items.count; start += step) {
    lazysort_IntListOrProblem got = get_page(folder, start, size);
    lazysort_drop_IntList(&got.ok);
  }
}

static void keep_every(Folder *folder, int64_t step) {
  int64_t count = 0;
  for (int64_t i = 0; i < folder->items.count; i += step, count++) {
    folder->items.keys[count] = folder->items.keys[i];
    folder->old_indexes[count] = i;
  }
  folder->items.count = count;
  refresh(folder);
}

static void change_every(Folder *folder, int64_t step) {
  for (int64_t i = 0; i < folder->items.count; i += step) folder->old_indexes[i] = -1;
}

// Refreshes the folder into a fresh heap, and then drops it.
static void expect_refresh_within(Folder *folder, size_t bytes_per_item) {
  lazysort_Heap heap = {.limit = bytes_per_item * folder->items.count + SPARE_BYTES};
  lazysort_IntSlice listing = {folder->old_indexes, folder->items.count};
  lazysort_SorterOrProblem made;
  EXPECT(lazysort_TRY(&heap, made = lazysort_Sorter_refresh(&folder->sorter, listing)) ==
         lazysort_RETURNED);
  EXPECT(made.kind == lazysort_SorterOrProblem_ok);
  lazysort_free_heap(&heap);
  drop_folder(folder);
}

// These refreshes need only a fifth of the advice.
static void test_a_folder_that_has_shrunk(int64_t page_size, int64_t step) {
  Folder folder = folder_of(mixed);
  ask_for_pages(&folder, page_size, 100);
  keep_every(&folder, step);
  expect_refresh_within(&folder, 100);
}

static void test_ranks_after_many_changes(void) {
  Folder folder = folder_of(mixed);
  expect_sort(&folder);
  change_every(&folder, 3);
  refresh(&folder);
  ask_for_pages(&folder, 1, 10);
  expect_refresh_within(&folder, 100);
}

// A folder whose sorter always has a fresh heap of its own, with the advised limit.
typedef struct {
  Folder folder;
  lazysort_Heap heaps[2], *heap;
  int64_t patience;
  bool is_hostile;
} Session;

#define CALL(session, call) EXPECT(lazysort_TRY((session)->heap, call) == lazysort_RETURNED)

static lazysort_Reply compare(void *context, int64_t first, int64_t second) {
  Session *session = context;
  if (session->patience-- <= 0) return (lazysort_Reply){.error = ECANCELED};
  if (session->is_hostile) return (lazysort_Reply){.sign = rand() % 4 ? 1 : -1};
  return compare_keys(&session->folder.items, first, second);
}

static void take_fresh_heap(Session *session, int64_t count) {
  session->heap = &session->heaps[session->heap == &session->heaps[0]];
  *session->heap = (lazysort_Heap){.limit = ADVISED_BYTES_PER_ITEM * count + SPARE_BYTES};
}

static void refresh_session(Session *session, int64_t old_count) {
  Folder *folder = &session->folder;
  lazysort_Heap *old_heap = session->heap;
  lazysort_IntSlice listing = {folder->old_indexes, folder->items.count};
  lazysort_SorterOrProblem made;
  take_fresh_heap(session, old_count > folder->items.count ? old_count : folder->items.count);
  CALL(session, made = lazysort_Sorter_refresh(&folder->sorter, listing));
  EXPECT(made.kind == lazysort_SorterOrProblem_ok);
  folder->sorter = made.ok;
  lazysort_free_heap(old_heap);
  forget_changes(folder);
}

static void begin_session(Session *session) {
  Folder *folder = &session->folder;
  lazysort_drop_Sorter(&folder->sorter);
  take_fresh_heap(session, folder->items.count);
  CALL(session, folder->sorter = lazysort_Sorter_new(folder->items.count).ok);
}

static void check_and_end_session(Session *session) {
  session->patience = INT64_MAX;
  CALL(session, lazysort_Sorter_check(&session->folder.sorter, 1, compare, session));
  lazysort_free_heap(session->heap);
  free(session->folder.old_indexes);
  free(session->folder.items.keys);
}

static void select_rank(Session *session, int64_t rank) {
  CALL(session, lazysort_Sorter_select(&session->folder.sorter, rank, compare, session));
}

// Selects every so many ranks, and abandons each request after `patience` answers.
static void select_ranks(Session *session, int64_t step, int64_t patience) {
  for (int64_t rank = rand() % step; rank < session->folder.items.count; rank += step) {
    session->patience = patience;
    select_rank(session, rank);
  }
}

// Keeps the first few of every `step` ranks, and perhaps a later one, so that each block is tiny.
static void thin_out(Folder *folder, int64_t step) {
  int64_t *order = plain_order(&folder->items);
  int64_t width = 1 + rand() % 3, later = rand() % 2 * step / 2;
  for (int64_t rank = 0; rank < folder->items.count; rank++) {
    if (rank % step >= width && rank % step != later) folder->old_indexes[order[rank]] = -2;
  }
  int64_t count = 0;
  for (int64_t i = 0; i < folder->items.count; i++) {
    if (folder->old_indexes[i] == -2) continue;
    folder->items.keys[count] = folder->items.keys[i];
    folder->old_indexes[count++] = i;
  }
  folder->items.count = count;
  free(order);
}

static void draw_change(Folder *folder) {
  switch (rand() % 5) {
    case 0: change_every(folder, 2 + rand() % 3); break;
    case 1: change_every(folder, MILLION); break;
    case 2: fill_gap(folder, 0); break;
    case 3: folder->items.count--; break;
  }
}

// The most memory goes on tiny blocks that each have a step in progress, so the history aims for
// those.
static void test_drawn_history(int seed) {
  srand(seed);
  int64_t count = 30000 + rand() % 30000, step = 4 + rand() % 30, spread = 1 << rand() % 20;
  Session session = {.folder = folder_with_room(count, 0), .is_hostile = rand() % 6 == 0};
  Folder *folder = &session.folder;
  for (int64_t i = 0; i < count; i++) folder->items.keys[i] = i + rand() % spread;
  begin_session(&session);

  if (rand() % 2) {
    select_ranks(&session, 1, MILLION);
    change_every(folder, 2 + rand() % 3);
    refresh_session(&session, count);
  }
  for (int64_t wide = step << rand() % 10; wide >= step; wide /= 2) {
    select_ranks(&session, wide, MILLION);
  }
  if (rand() % 4) thin_out(folder, step);
  refresh_session(&session, count);

  for (int round = 0; round < 4; round++) {
    count = folder->items.count;
    if (rand() % 2) select_ranks(&session, count, MILLION);
    select_ranks(&session, 1 + rand() % 3, rand() % 2 ? 0 : rand() % 4);
    draw_change(folder);
    refresh_session(&session, count);
  }
  select_ranks(&session, 1, 0);
  check_and_end_session(&session);
}

int main(void) {
  test_a_folder_that_has_shrunk(10, 10);
  test_a_folder_that_has_shrunk(1, 27);
  test_ranks_after_many_changes();
  for (int seed = 1; seed <= 100; seed++) test_drawn_history(seed);
  puts("The tests of many blocks passed.");
}
