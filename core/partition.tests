// Partitions by the indexes' own values, and also returns how many questions that took.
fn partition_all(pile: Pile, pivot: Index) -> (Pile, Pile, Int) {
  var partition = Partition(pile, pivot), asked = 0
  while partition.question() is some(question) {
    partition.answer(question.first < question.second)
    asked += 1
  }

  (before, after) = partition.into_piles()
  (before, after, asked)
}

fn sorted_items(pile: Pile) -> List<Index> {
  var items = List<Index>()
  pile.list_into(edit items)
  items.sorted()
}

test "each item goes to its side, and runs stay in order" (
  runs: List<List<Index>>,
  loose: List<Index>,
  pivot: Index,
) {
  var pile = Pile.of(loose)
  for run in runs { pile.add_run(run.sorted()) }
  (before, after, _) = partition_all(pile, pivot)
  expect sorted_items(before) == sorted_items(pile).filter(item => item < pivot)
  expect sorted_items(after) == sorted_items(pile).filter(item => item >= pivot)
  expect (before.runs + after.runs).all(run => run.is_sorted())
}

test "a run takes a search, and a loose item takes one question" {
  pile = Pile { runs: [List.filled_by(1023, at => Index(at))], loose: [2000, 2001] }
  expect partition_all(pile, each(0, 400, 2000)).2 == 12
}

test "a split that's given up has its runs whole again" {
  pile = Pile { runs: [[0, 2, 4, 6, 8], [3, 9, 10], [1, 5, 7]], loose: [12, 11] }
  var partition = Partition(pile, 6)
  for _ in 0..each(0..12) {
    question = partition.question() else break
    partition.answer(question.first < question.second)
  }

  expect partition.into_pile() == pile
}

test "halving a run takes no questions about it" {
  var partition = Partition.halving(Pile { runs: [[0, 2, 4, 6], [5]], loose: [3] }, 0), asked = 0
  while partition.question() is some(question) {
    partition.answer(question.first < question.second)
    asked += 1
  }

  (before, after) = partition.into_piles()
  expect asked == 2 and before == Pile { runs: [[0, 2]], loose: [3] }
  expect after == Pile { runs: [[4, 6], [5]] }
}
