const ten = Stretch { first: 0, last: 9 }

// Answers by the keys until it ends, and returns the first item of each pair that it asked about.
fn Rescan.finish(edit self, keys: [Int]) -> List<Index> {
  var asked = List<Index>()
  while @question() is some(question) {
    asked.push(question.first)
    @answer(keys[question.first] <= keys[question.second])
  }

  asked
}

test "it asks only about neighbors that no run has side by side" {
  var rescan = Rescan(Links.known_from(ten, [[0, 1, 2, 4, 5], [6, 7, 8]], none))
  expect rescan.finish([0, 1, 2, 3, 4, 5, 6, 7, 8, 9]) == [2, 3, 5, 8]
  expect rescan.links.first_run() == (ten, true)
}

test "it ends at the first pair that goes the other way" {
  var rescan = Rescan(Links.known_from(ten, [], none))
  expect rescan.finish([9, 8, 7, 6, 7, 4, 3, 2, 1, 0]) == [0, 1, 2, 3]
  expect rescan.links.first_run() == (Stretch { first: 0, last: 3 }, false)
}

test "a later rescan asks only beside what has changed, unless that was out of order" {
  var earlier = Rescan(Links.known_from(ten, [], none))
  _ = earlier.finish([0, 1, 2, 3, 4, 5, 99, 7, 8, 9])
  (changed, key, asked): (Size, Int, List<Index>) =
    each((9, 9, []), (2, 2, [1, 2]), (6, 98, [5, 6]), (6, 6, [5, 6, 7, 8]))

  var keys = [0, 1, 2, 3, 4, 5, 99, 7, 8, 9], old_indexes = [0, 1, 2, 3, 4, 5, 6, 7, 8, 9]
  (keys[changed], old_indexes[changed]) = (key, -1)
  changes = Changes.of(old_indexes, 10) else panic("it's a listing")
  var rescan =
    Rescan(Links.known_from(ten, [], earlier.links.carried(changes).map(known => Box.of(known))))
  expect rescan.finish(keys) == asked
}
