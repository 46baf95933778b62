// Comparisons aren't wasted, whatever a sorter is asked for.

import ../core/ordering { Index }
import ../lazysort { Sorter }
import ./helpers/callbacks { by_keys }
import ./helpers/folders { Folder, random_keys }
import ./helpers/requests { attempt_page, attempt_sort, cost_of_page }

test "a page at either end takes little over one pass, and the middle under three" {
  (start, limit) = each((0, 6500), (4980, 6500), (2490, 15_000))
  var sorter = Sorter(5000)
  expect cost_of_page(edit sorter, start, 20, random_keys(5000, 5000, 3)) <= limit
}

test "scrolling through every page takes at most half as much again as one sort" {
  keys = random_keys(5000, 5000, 4)
  var whole = Sorter(5000), paged = Sorter(5000), cost = 0
  for start in 0..5000 by 20 { cost += cost_of_page(edit paged, start, 20, keys) }
  expect 2 * cost <= 3 * cost_of_page(edit whole, 0, 5000, keys)
}

test "the pass isn't wasted if a few new items follow the sorted ones" {
  keys = Folder.in_order.keys(4990) + random_keys(10, 5000, 6)
  var sorter = Sorter(5000), cost = 0
  for start in 0..5000 by 20 { cost += cost_of_page(edit sorter, start, 20, keys) }
  expect cost <= 6500
}

test "a page uses the runs that a canceled sort made" {
  keys = random_keys(5000, 5000, 5)
  var sorter = Sorter(5000)
  most_of_a_sort = 50_000
  expect attempt_sort(edit sorter, most_of_a_sort, (a, b) => by_keys(keys, a, b)) is none
  expect cost_of_page(edit sorter, 0, 20, keys) <= 1000
}

// Requests that interrupt each other.

// What the callback has answered. A pair is the same either way round.
type Tally { answers: Int = 0, pairs: Set<(Index, Index)> = Set() }

fn Tally.repeats(self) -> Int { @answers - @pairs.size }

// Makes the requests in turn, again and again, until each has had its page. The callback cancels a
// request after `patience` answers.
fn take_turns(keys: [Int], pages: [(Int, Int)], patience: Int) -> Tally {
  var sorter = Sorter(keys.size), tally = Tally {}, waiting = Deque<(Int, Int)>()
  for page in pages { waiting.push_back(page) }
  while waiting.pop_front() is some((start, size)) {
    page = attempt_page(edit sorter, start, size, patience, (a, b) => {
      tally.answers += 1
      tally.pairs.add((min(a, b), max(a, b)))
      by_keys(keys, a, b)
    })

    if page is none { waiting.push_back((start, size)) }
    expect tally.answers <= 20 * keys.size  // Requests that undid each other would never end.
  }

  tally
}

fn scattered_pages(count: Size) -> List<(Int, Int)> {
  List.filled_by(count, at => (at * 777 % 1980, 20))
}

test "requests that keep interrupting each other cost little more than they would one by one" {
  keys = random_keys(2000, 2000, each(1, 2))
  ends: List<(Int, Int)> = [(0, 20), (1980, 20)]
  close_together: List<(Int, Int)> = [(990, 20), (1000, 1), (1005, 20)]
  pages = each(ends, close_together, scattered_pages(1), scattered_pages(8), scattered_pages(40))
  sorts: List<(Int, Int)> = if each(false, true) { [(0, 2000)] } else { [] }
  one_by_one = take_turns(keys, pages + sorts, 1_000_000)

  // The sort goes first here, so that the pages break into it.
  for patience in [1, 30, 1000, 8000] {
    tally = take_turns(keys, sorts + pages, patience)
    expect tally.answers <= one_by_one.answers * 110 / 100
    expect tally.repeats() <= one_by_one.repeats() + keys.size / 10
  }
}

test "wherever a page breaks into a sort, the two cost little more than the sort alone" {
  keys = random_keys(300, 300, 7)
  alone = take_turns(keys, [(0, 300)], 1_000_000)
  start = each(0, 140, 290)
  for patience in 1..alone.answers by 13 {
    expect take_turns(keys, [(0, 300), (start, 10)], patience).answers <= alone.answers * 115 / 100
  }
}

test "a page that breaks into the sort of a nearly sorted folder adds under three passes" {
  new_first = random_keys(10, 1000, 8) + Folder.in_order.keys(990)
  falling_ties = List.filled_by(1000, at => -at / 50)
  zigzag = List.filled_by(1000, at => if at % 2 == 0 { -at } else { at })
  keys = each(new_first, falling_ties, zigzag)
  alone = take_turns(keys, [(0, 1000)], 1_000_000)
  start = each(0, 500, 990)
  for patience in 1..alone.answers by 97 {
    expect take_turns(keys, [(0, 1000), (start, 10)], patience).answers < alone.answers + 3 * 1000
  }
}
