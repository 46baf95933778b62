// Searches by the indexes' own values, and also returns how many questions that took.
fn search_all(pile: Pile, end: End) -> (Index, Int) {
  var search = Search(pile, end), asked = 0
  loop {
    question = search.question()
    asked += 1
    if search.answer(question.first < question.second) is some(found) { return (found, asked) }
  }
}

test "an end is found with one question for each run or loose item" (
  runs: List<List<Index>>,
  loose: List<Index>,
) {
  var pile = Pile.of(loose), items = List<Index>()
  for run in runs { pile.add_run(run.sorted()) }
  pile.list_into(edit items)
  least = items.min() else return
  greatest = items.max() else return

  cost = pile.runs.size + loose.size
  expect search_all(pile, :least) == (least, cost)
  expect search_all(pile, :greatest) == (greatest, cost)
}

test "a search that's resumed after a refresh asks only about the items that it hadn't beaten" {
  pile = Pile { loose: [5, 3, 8, 1, 7, 0, 4, 2, 6] }
  var search = Search(pile, :least)
  for _ in 0..5 {
    _ = search.answer(search.question().first < search.question().second)
  }

  // The item 8 is removed, and then the best so far is too.
  changes = Changes.of([0, 1, 2, 3, 4, 5, 6, 7], 9) else panic("it's a listing")
  lead = search.lead(changes) else panic("the best item was kept")
  resumed = Search(pile.carried(changes), :least).resumed(lead) else panic("it has the best item")
  expect resumed.candidates[resumed.at..] == [1, 0, 4, 2, 6]
  expect search.lead(Changes.of([0, 2], 9) else panic("it's a listing")) is none
}
