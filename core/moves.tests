import random

// The plain version: tries every choice of items.
fn most_that_rise(old_indexes: [Int], above: Int) -> Int {
  first = old_indexes.first() else return 0
  without = most_that_rise(old_indexes[1..], above)
  if first > above { max(without, 1 + most_that_rise(old_indexes[1..], first)) } else { without }
}

test without_moves {
  []                 => []
  [0, -1, 3]         => [0, -1, 3]
  [0, 4, 2, 3]       => [0, -1, 2, 3]
  [1, 2, -1, 0, 3]   => [1, 2, -1, -1, 3]
  [3, 4, 0, 1, 2, 5] => [-1, -1, 0, 1, 2, 5]
}

test "the moved items are the fewest that leave the others rising" (count: u8, seed: Int) {
  var old_indexes = List.filled_by(count % 16, at => max(at - 2, absent)), rng = random.new(seed)
  rng.shuffle(edit old_indexes)
  unmoved = without_moves(old_indexes).filter(was => was != absent)
  expect unmoved.is_sorted() and unmoved.size == most_that_rise(old_indexes, absent)
}
