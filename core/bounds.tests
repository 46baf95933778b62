// Searches by the indexes' own values, and also returns how many questions that took.
fn search_all(pile: Pile, end: End) -> (Index, Int) {
  var search = Search(pile, end), asked = 0
  loop {
    question = search.question()
    asked += 1
    if search.answer(question.first < question.second) is some(found) { return (found, asked) }
  }
}

test "an end is found with one question for each run or loose item" (
  runs: List<List<Index>>,
  loose: List<Index>,
) {
  var pile = Pile.of(loose), items = List<Index>()
  for run in runs { pile.add_run(run.sorted()) }
  pile.list_into(edit items)
  least = items.min() else return
  greatest = items.max() else return

  cost = pile.runs.size + loose.size
  expect search_all(pile, :least) == (least, cost)
  expect search_all(pile, :greatest) == (greatest, cost)
}
