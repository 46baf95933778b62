import random

const canceled: i32 = 125

fn by_keys(keys: [Int], first: Index, second: Index) -> Reply {
  expect first != second
  Reply { sign: keys[first] - keys[second] }
}

fn random_keys(count: Size, spread: Int, seed: Int) -> List<Int> {
  var rng = random.new(seed)
  List.filled_by(count, _ => rng.below(spread))
}

// The plain version: each item goes in front of the first earlier one that's greater.
fn plain_order(keys: [Int]) -> List<Index> {
  var order = List<Index>()
  for index, key in keys {
    order.insert(order.find_where(earlier => keys[earlier] > key) else order.size, index)
  }

  order
}

fn has_each_index_once(order: [Index], count: Size) -> Bool {
  order.sorted() == List.filled_by(count, index => Index(index))
}

test "equal items keep their original order" {
  var sorter = Sorter(6)
  expect sorter.sort((a, b) => by_keys([3, 3, 2, 2, 1, 3], a, b)) == [4, 2, 3, 0, 1, 5]
}

test "no items, or one, need no comparison" {
  count = each(0, 1)
  var sorter = Sorter(count)
  expect has_each_index_once(sorter.sort((_, _) => Reply { error: canceled }), count)
}

test "an impossible count is refused" {
  expect Sorter(each(-1, Int.min_value(), Int.max_value())) fails :out_of_range
}

test "a sort matches the plain version" (count: u8, spread: u8, seed: Int) {
  keys = random_keys(count, Int(spread) + 1, seed)
  var sorter = Sorter(count)
  expect sorter.sort((a, b) => by_keys(keys, a, b)) == plain_order(keys)
}

test "random replies still give every index once" (count: u8, seed: Int) {
  var sorter = Sorter(count), rng = random.new(seed)
  expect has_each_index_once(sorter.sort((_, _) => Reply { sign: rng.below(3) - 1 }), count)
}

test "an error comes back with its pair, whatever the sign beside it" {
  var sorter = Sorter(2)
  expect sorter.sort((_, _) => Reply { sign: 1, error: -5 }) fails :interrupted(Interruption {
    first: 0,
    second: 1,
    error: -5,
  })

  expect sorter.sort((_, _) => Reply { sign: Int.min_value() }) == [0, 1]
}

test "a sort that's canceled at every other call asks just what an unbroken one does" {
  keys = random_keys(150, 40, 1)
  var unbroken = Sorter(keys.size), expected = List<(Index, Index)>()
  _ = unbroken.sort((a, b) => {
    expected.push((a, b))
    by_keys(keys, a, b)
  })

  var sorter = Sorter(keys.size), answered = List<(Index, Index)>()
  for allowed in 1..=expected.size {
    order = sorter.sort((a, b) => {
      if answered.size == allowed { return Reply { error: canceled } }
      answered.push((a, b))
      by_keys(keys, a, b)
    }) catch :interrupted(_) {
      continue
    }

    expect allowed == expected.size and order == plain_order(keys)
  }

  expect answered == expected
}
