import random

fn counting(size: Size) -> Run { List.filled_by(size, at => Index(at)) }

fn shuffled(size: Size) -> List<Index> {
  var items = counting(size), rng = random.new(1)
  rng.shuffle(edit items)
  items
}

// Answers by the indexes' own values, up to `limit` times, and returns how many times it did.
fn MergeSort.answer_up_to(edit self, limit: Int) -> Int {
  var asked = 0
  while asked < limit and @question() is some(question) {
    @answer(question.first < question.second)
    asked += 1
  }

  asked
}

// Sorts the items, and returns how many questions that took.
fn cost_to_sort(items: [Index]) -> Int {
  var sort = MergeSort(Pile.of(items))
  asked = sort.answer_up_to(Int.max_value())
  expect sort.into_run() == items.sorted()
  asked
}

test "any items are sorted" (items: List<Index>) { _ = cost_to_sort(items) }

test "items that are in order, or the opposite order, take one pass" {
  size = each(1, 2, 3, 33, 1000)
  expect cost_to_sort(counting(size)) == size - 1
  expect cost_to_sort(counting(size).reversed()) == size - 1
}

test "a few new items after a sorted list take a search each" {
  expect cost_to_sort(counting(4000).map(at => Index(2 * at)) + [5001, 33, 7001, 1999]) <= 4060
}

test "four runs take a pass to find and two to merge" {
  expect cost_to_sort(counting(4000).map(at => Index(at % 1000 * 4 + at / 1000))) <= 3 * 4000
}

test "shuffled items take within 3% of the fewest comparisons possible" {
  fewest = 54_233  // This is log2(5000!).
  expect cost_to_sort(shuffled(5000)) <= fewest * 103 / 100
}

test "a sort can be turned back into a pile at any point" {
  var sort = MergeSort(Pile.of(shuffled(80)))
  _ = sort.answer_up_to(each(0..420))
  var again = MergeSort(sort.into_pile())
  _ = again.answer_up_to(Int.max_value())
  expect again.into_run() == counting(80)
}

test "an item that's added at any point of a sort takes only a search" {
  items = counting(400).map(at => Index(at % 100 * 8 + at / 100 * 2))
  var sort = MergeSort(Pile.of(items))
  asked = sort.answer_up_to(each(0..100) * 11)
  sort.add(333)
  expect asked + sort.answer_up_to(Int.max_value()) <= cost_to_sort(items) + 12
  expect sort.into_run() == (items + [333]).sorted()
}

test "a removal doesn't make the later merges uneven" {
  (items, gone) = (shuffled(2048), each(0..20) * 100)
  var earlier = MergeSort(Pile.of(items))
  asked = earlier.answer_up_to(9000)
  kept = List.filled_by(2048, index => index).filter(index => index != gone)
  changes = Changes.of(kept, 2048) else panic("the indexes rise")
  var sort = earlier.carried(changes) else panic("items were kept")
  expect asked + sort.answer_up_to(Int.max_value()) <= cost_to_sort(items) + 33
}
