// The ways in which the tests call a sorter.

import random
import ../../core/audit { Finding }
import ../../core/ordering { Index }
import ../../lazysort { Sorter }
import ./callbacks { Compare, by_keys, reply_or_cancel }

pub fn sorted_by_keys(keys: [Int]) -> Sorter {
  var sorter = Sorter(keys.size)
  _ = sorter.sort((a, b) => by_keys(keys, a, b))
  sorter
}

pub fn peek_all(sorter: Sorter) -> List<Index?> {
  List.filled_by(sorter.count, rank => sorter.peek(rank))
}

// Returns none if it was canceled, which it is after `patience` answers. So do the next two.
pub fn attempt_page(
  edit sorter: Sorter,
  start: Int,
  size: Int,
  patience: Int,
  compare: Compare,
) -> List<Index>? {
  var left = patience
  sorter.page(
    start,
    size,
    (a, b) => reply_or_cancel(edit left, a, b, compare),
  ) catch :interrupted(_) {
    return none
  }
}

pub fn attempt_sort(edit sorter: Sorter, patience: Int, compare: Compare) -> List<Index>? {
  var left = patience
  sorter.sort((a, b) => reply_or_cancel(edit left, a, b, compare)) catch :interrupted(_) {
    return none
  }
}

pub fn attempt_check(edit sorter: Sorter, reach: Int, patience: Int, compare: Compare) -> Finding? {
  var left = patience
  sorter.check(reach, (a, b) => reply_or_cancel(edit left, a, b, compare)) catch :interrupted(_) {
    return none
  }
}

// Returns how many comparisons a page takes.
pub fn cost_of_page(edit sorter: Sorter, start: Int, size: Int, keys: [Int]) -> Int {
  var cost = 0
  _ = sorter.page(start, size, (a, b) => {
    cost += 1
    by_keys(keys, a, b)
  })

  cost
}

// Makes drawn requests, most of which are soon abandoned, and then sorts. Returns the total cost.
pub fn cost_of_browsing(edit sorter: Sorter, keys: [Int], requests: Int, seed: Int) -> Int {
  var rng = random.stream(seed, 4), cost = 0
  for _ in 0..requests {
    (start, size) = if rng.below(2) == 0 {
      (0, keys.size)
    } else {
      (rng.below(keys.size + 1), 1 + rng.below(9))
    }

    patience = rng.below(1 << rng.below(8))
    _ = attempt_page(edit sorter, start, size, patience, (a, b) => {
      cost += 1
      by_keys(keys, a, b)
    })
  }

  cost + cost_of_page(edit sorter, 0, keys.size, keys)
}
