// A small file browser, which lists one page of a folder by size.
//
//   browse FOLDER [PAGE [TOLERANCE]]
//
// With a tolerance, sizes that are that close count as equal, and the order is checked. That's a
// common mistake, since it can make the comparisons circular.
#include "lazysort.h"
#include <dirent.h>
#include <errno.h>
#include <stdio.h>
#include <stdlib.h>
#include <string.h>
#include <sys/stat.h>
#include <unistd.h>

enum { PAGE_ROWS = 10, COMPARISONS_PER_FRAME = 20 };

typedef struct {
  bool is_known;
  int64_t bytes;
} FileSize;

typedef struct {
  struct dirent **entries;
  FileSize *sizes;
  int64_t tolerance;
  int comparisons_left;
} Folder;

static const char *name_of(const Folder *folder, int64_t index) {
  return folder->entries[index]->d_name;
}

// Returns 0, or an errno.
static int load_size(Folder *folder, int64_t index) {
  struct stat info;
  if (folder->sizes[index].is_known) return 0;
  if (stat(name_of(folder, index), &info) != 0) return errno;
  folder->sizes[index] = (FileSize){.is_known = true, .bytes = info.st_size};
  return 0;
}

static lazysort_Reply compare_sizes(void *context, int64_t first, int64_t second) {
  Folder *folder = context;
  if (folder->comparisons_left == 0) return (lazysort_Reply){.error = ECANCELED};
  folder->comparisons_left--;

  int error = load_size(folder, first);
  if (!error) error = load_size(folder, second);
  if (error) return (lazysort_Reply){.error = error};

  int64_t difference = folder->sizes[first].bytes - folder->sizes[second].bytes;
  return (lazysort_Reply){.sign = llabs(difference) <= folder->tolerance ? 0 : difference};
}

static void put_last_if_unreadable(Folder *folder, int64_t index) {
  int error = load_size(folder, index);
  if (!error) return;
  fprintf(stderr, "%s: %s\n", name_of(folder, index), strerror(error));
  folder->sizes[index] = (FileSize){.is_known = true, .bytes = INT64_MAX};
}

// Deals with whatever stopped a call, so that it can be made again.
static void recover(Folder *folder, lazysort_Problem problem) {
  if (problem.kind != lazysort_Problem_interrupted) abort();  // This passes no bad number.
  if (folder->comparisons_left == 0) {
    // A real browser would draw a frame here, and might go on to ask for some other page.
    folder->comparisons_left = COMPARISONS_PER_FRAME;
    if (problem.interrupted.error == ECANCELED) return;
  }
  put_last_if_unreadable(folder, problem.interrupted.first);
  put_last_if_unreadable(folder, problem.interrupted.second);
}

static void print_page(lazysort_Sorter *sorter, Folder *folder, int64_t start) {
  lazysort_IntListOrProblem page;
  for (;;) {
    page = lazysort_Sorter_page(sorter, start, PAGE_ROWS, compare_sizes, folder);
    if (page.kind == lazysort_IntListOrProblem_ok) break;
    recover(folder, page.failed);
  }
  for (size_t i = 0; i < page.ok.size; i++) puts(name_of(folder, page.ok.data[i]));
  lazysort_drop_IntList(&page.ok);
}

static void print_comparison(const Folder *folder, lazysort_Comparison comparison) {
  static const char symbols[] = {[lazysort_Relation_less] = '<',
                                 [lazysort_Relation_equal] = '=',
                                 [lazysort_Relation_greater] = '>'};
  printf("  %s %c %s\n", name_of(folder, comparison.first), symbols[comparison.relation],
         name_of(folder, comparison.second));
}

// Returns whether the comparisons were consistent.
static bool print_check(lazysort_Sorter *sorter, Folder *folder, int64_t reach) {
  lazysort_FindingOrProblem checked;
  for (;;) {
    checked = lazysort_Sorter_check(sorter, reach, compare_sizes, folder);
    if (checked.kind == lazysort_FindingOrProblem_ok) break;
    recover(folder, checked.failed);
  }

  lazysort_Finding finding = checked.ok;
  bool is_consistent = finding.kind == lazysort_Finding_consistent;
  if (finding.kind == lazysort_Finding_circular) {
    puts("These comparisons are circular:");
    for (size_t i = 0; i < finding.circular.size; i++) {
      print_comparison(folder, finding.circular.data[i]);
    }
  } else if (finding.kind == lazysort_Finding_misplaced) {
    puts("This comparison contradicts the order:");
    print_comparison(folder, finding.misplaced);
  }
  lazysort_drop_Finding(&finding);
  return is_consistent;
}

// Returns -1 if the text isn't a number.
static int64_t parse_number(const char *text) {
  char *end;
  errno = 0;
  long long number = strtoll(text, &end, 10);
  return errno || end == text || *end ? -1 : number;
}

static int is_visible(const struct dirent *entry) { return entry->d_name[0] != '.'; }

int main(int argc, char **argv) {
  int64_t page_number = argc > 2 ? parse_number(argv[2]) : 1;
  Folder folder = {.tolerance = argc > 3 ? parse_number(argv[3]) : 0};
  if (argc < 2 || argc > 4 || page_number < 1 || page_number > INT64_MAX / PAGE_ROWS ||
      folder.tolerance < 0) {
    fputs("usage: browse FOLDER [PAGE [TOLERANCE]]\n", stderr);
    return 2;
  }

  int count = chdir(argv[1]) == 0 ? scandir(".", &folder.entries, is_visible, alphasort) : -1;
  if (count < 0 || !(folder.sizes = calloc((size_t)count + 1, sizeof(FileSize)))) {
    perror(argv[1]);
    return 2;
  }

  lazysort_Sorter sorter = lazysort_Sorter_new(count).ok;  // Any count from scandir is in range.
  print_page(&sorter, &folder, (page_number - 1) * PAGE_ROWS);
  bool is_fine = argc <= 3 || print_check(&sorter, &folder, PAGE_ROWS);

  lazysort_drop_Sorter(&sorter);
  for (int i = 0; i < count; i++) free(folder.entries[i]);
  free(folder.entries);
  free(folder.sizes);
  if (fflush(stdout) != 0 || ferror(stdout)) {
    perror("standard output");
    return 2;
  }
  return is_fine ? 0 : 1;
}
