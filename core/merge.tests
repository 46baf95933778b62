// Merges by the indexes' own values, and also returns how many questions that took.
fn merge_all(source: Run, target: Run) -> (Run, Int) {
  var merge = Merge(source, target), asked = 0
  while merge.question() is some(question) {
    merge.answer(question.first < question.second)
    asked += 1
  }

  (merged, rest) = merge.into_runs()
  expect rest.is_empty()
  (merged, asked)
}

fn run_of(values: [u8]) -> Run { values.sorted().map(value => Index(value)) }

fn counting(from: Size, size: Size, step: Size = 1) -> Run {
  List.filled_by(size, at => Index(from + at * step))
}

test "two runs become one" (source: List<u8>, target: List<u8>, extra: u8) {
  expect merge_all(run_of(source), run_of(target + [extra])).0 == run_of(source + target + [extra])
}

test "a merge that's stopped early leaves two runs with all the items" {
  var merge = Merge(counting(0, 10, 2), counting(1, 10, 2))
  for _ in 0..each(0..19) {
    question = merge.question() else panic("the merge takes 19 questions")
    merge.answer(question.first < question.second)
  }

  (merged, rest) = merge.into_runs()
  expect merged.is_sorted() and rest.is_sorted()
  expect (merged + rest).sorted() == counting(0, 20)
}

test "one item is placed by a binary search" {
  expect merge_all([each(0, 777, 5000)], counting(2, 1023, 2)).1 == 10
}

test "runs that don't overlap take few questions, whichever comes first" {
  expect merge_all(counting(0, 1000), counting(1000, 1000)).1 <= 30
  expect merge_all(counting(1000, 1000), counting(0, 1000)).1 <= 30
}
