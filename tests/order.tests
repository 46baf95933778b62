// With consistent comparisons, each sort, page and rank matches the sorted listing.

import ../core/callback { Reply }
import ../lazysort { Sorter }
import ./helpers/callbacks { by_keys, canceled }
import ./helpers/folders { random_keys }
import ./helpers/histories { Request }
import ./helpers/plain { lists_each_index, plain_order }
import ./helpers/requests { attempt_page }

test "equal items keep their original order" {
  var sorter = Sorter(6)
  expect sorter.sort((a, b) => by_keys([3, 3, 2, 2, 1, 3], a, b)) == [4, 2, 3, 0, 1, 5]
}

test "no items, or one, need no comparison" {
  count = each(0, 1)
  var sorter = Sorter(count)
  expect lists_each_index(sorter.sort((_, _) => Reply { error: canceled }), count)
}

test "a sort matches the plain version" (count: u8, spread: u8, seed: Int) {
  keys = random_keys(count, Int(spread) + 1, seed)
  var sorter = Sorter(count)
  expect sorter.sort((a, b) => by_keys(keys, a, b)) == plain_order(keys)
}

test "pages in any sequence match the plain version, though some are abandoned" (
  requests: List<Request>,
  spread: u8,
  seed: Int,
) {
  keys = random_keys(250, Int(spread) + 1, seed)
  expected = plain_order(keys)
  var sorter = Sorter(keys.size)
  for Request { start, size, patience } in requests {
    page =
      attempt_page(edit sorter, start, size, patience, (a, b) => by_keys(keys, a, b)) else continue
    expect page == expected[min(Int(start), 250)..].first_items(size)
  }

  expect sorter.sort((a, b) => by_keys(keys, a, b)) == expected
}

test "each rank can be selected first, and is then known" {
  keys = random_keys(60, 15, 2)
  rank = each(0..60)
  var sorter = Sorter(60)
  expect sorter.peek(rank) is none
  expect sorter.select(rank, (a, b) => by_keys(keys, a, b)) == plain_order(keys)[rank]
  expect sorter.peek(rank) == plain_order(keys)[rank]
  expect sorter.select(rank, (_, _) => Reply { error: canceled }) == plain_order(keys)[rank]
}
