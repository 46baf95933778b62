// Which numbers a call refuses, and what it does at the ends of their ranges.

import ../core/callback { Reply }
import ../lazysort { Sorter }
import ./helpers/callbacks { canceled }
import ./helpers/folders { the_five, the_four }
import ./helpers/requests { sorted_by_keys }

test "an impossible count is refused" {
  expect Sorter(each(-1, Int.min_value(), Int.max_value())) fails :out_of_range
}

test "a page is cut off at the end, and a rank that doesn't exist is refused" {
  var sorter = Sorter(3)
  huge = Int.max_value()
  expect sorter.page(each(3, 4, huge), huge, (_, _) => Reply { error: canceled }).is_empty()
  expect sorter.page(1, 0, (_, _) => Reply { error: canceled }).is_empty()
  expect sorter.page(1, huge, (_, _) => Reply {}) == [1, 2]
  expect sorter.page(-1, 1, (_, _) => Reply {}) fails :out_of_range
  expect sorter.page(0, -1, (_, _) => Reply {}) fails :out_of_range
  expect sorter.select(each(-1, 3), (_, _) => Reply {}) fails :out_of_range
  expect sorter.peek(each(-1, 3)) is none
}

test "a check needs a reach, but no items" {
  var sorter = Sorter(each(0, 1))
  expect sorter.check(each(0, -1), (_, _) => Reply {}) fails :out_of_range
  expect sorter.check(1, (_, _) => Reply { error: canceled }) == :consistent
}

test "old indexes that don't exist or come twice are refused" {
  lists: List<List<Int>> = [[0, 4], [1, 1], [-2], [0, -1, 0], [Int.min_value()], [Int.max_value()]]
  expect sorted_by_keys(the_four).refresh(each(lists)) fails :out_of_range
}

test "a repeated or missing old index is refused among moved ones too" {
  lists: List<List<Int>> = [[1, 1], [3, 0, 3], [2, -1, 2], [5, 0], [1, 0, -2]]
  expect sorted_by_keys(the_five).refresh(each(lists)) fails :out_of_range
}
