// A failure or a cancel loses no work, and nor does a refresh with the unchanged listing.

import random
import ../core/callback { Interruption, Reply }
import ../core/ordering { Index }
import ../lazysort { Sorter }
import ./helpers/callbacks { by_keys, never_asked, reply_or_cancel, spoiled_signs }
import ./helpers/folders { Folder, random_keys, unchanged }
import ./helpers/histories { Call, Event, Request, live_through, make_call }
import ./helpers/plain { plain_order }
import ./helpers/requests { attempt_check, attempt_page, cost_of_page }

test "an error comes back with its pair, whatever the sign beside it" {
  var sorter = Sorter(2)
  expect sorter.sort((_, _) => Reply { sign: 1, error: -5 }) fails :interrupted(Interruption {
    first: 0,
    second: 1,
    error: -5,
  })

  expect sorter.sort((_, _) => Reply { sign: Int.min_value() }) == [0, 1]
}

test "a request that's canceled at every other call asks just what an unbroken one does" {
  keys = random_keys(150, 40, 1)
  (start, size) = each((0, 150), (0, 10), (70, 1), (30, 90), (140, 10))
  var unbroken = Sorter(keys.size), expected = List<(Index, Index)>()
  _ = unbroken.page(start, size, (a, b) => {
    expected.push((a, b))
    by_keys(keys, a, b)
  })

  var sorter = Sorter(keys.size), answered = List<(Index, Index)>()
  for attempts in 1..=expected.size {
    page = attempt_page(edit sorter, start, size, 1, (a, b) => {
      answered.push((a, b))
      by_keys(keys, a, b)
    }) else continue

    expect attempts == expected.size and page == plain_order(keys)[start..start + size]
    expect answered == expected
    return
  }

  panic("the request didn't finish")
}

test "calls that are refused or empty make no difference to a canceled page" {
  keys = List.filled_by(100, index => index.pow(3) % 101)
  var unbroken = Sorter(100), expected = List<(Index, Index)>()
  _ = unbroken.page(10, 5, (a, b) => {
    expected.push((a, b))
    by_keys(keys, a, b)
  })

  var sorter = Sorter(100), answered = List<(Index, Index)>()
  expect attempt_page(edit sorter, 10, 5, 60, (a, b) => {
    answered.push((a, b))
    by_keys(keys, a, b)
  }) is none

  expect sorter.page(-1, 5, never_asked) fails :out_of_range
  expect sorter.select(100, never_asked) fails :out_of_range
  expect sorter.check(0, never_asked) fails :out_of_range
  expect sorter.refresh([0, 0]) fails :out_of_range
  expect sorter.page(100, 5, never_asked).is_empty()

  page = sorter.page(10, 5, (a, b) => {
    answered.push((a, b))
    by_keys(keys, a, b)
  })

  expect page == [91, 12, 74, 77, 6] and answered == expected
}

test "a check that's canceled at every other call does just what an unbroken one does" {
  signs = spoiled_signs(20, each(0, 2, 40), each(0..4))
  var unbroken = Sorter(20), cost = 0

  // An order that came from other answers takes the check through all of its stages.
  if each(false, true) { _ = unbroken.sort((_, _) => Reply {}) }
  var sorter = copy unbroken
  expected = unbroken.check(3, (a, b) => {
    cost += 1
    Reply { sign: signs[a][b] }
  })

  for attempts in 1..=cost {
    finding = attempt_check(edit sorter, 3, 1, (a, b) => Reply { sign: signs[a][b] }) else continue
    expect attempts == cost and finding == expected
    return
  }

  panic("the check didn't finish")
}

test "after any history, a call that's repeated until it ends does just what an unbroken one does" (
  history: List<(Call, u8)>,
  call: Call,
  spoiled_pairs: u8,
  seed: Int,
) {
  signs = spoiled_signs(70, spoiled_pairs, seed)
  var sorter = Sorter(70), rng = random.new(seed)
  for (earlier, patience) in history.first_items(4) {
    var left: Int = patience
    _ = make_call(edit sorter, earlier, (a, b) => {
      reply_or_cancel(edit left, a, b, (_, _) => Reply { sign: signs[a][b] })
    }) catch :interrupted(_) {}
  }

  var unbroken = copy sorter, questions = List<(Index, Index)>()
  expected = make_call(edit unbroken, call, (a, b) => {
    questions.push((a, b))
    Reply { sign: signs[a][b] }
  })

  // Half of the comparisons fail, some of them several times in a row.
  var answered = 0, error: i32 = 0
  loop {
    returned = make_call(edit sorter, call, (a, b) => {
      expect error == 0 and questions.get(answered) == (a, b)
      if rng.below(2) == 0 { answered += 1 } else { error = i32(1 + rng.below(100)) }
      Reply { sign: signs[a][b], error }
    }) catch :interrupted(stop) {
      expect (stop.first, stop.second) == questions[answered] and stop.error == error
      error = 0
      continue
    }

    expect error == 0 and answered == questions.size and returned == expected
    return
  }
}

test "after any history, unchanged refreshes make no difference to what a request asks" (
  events: List<Event>,
  request: Request,
  spread: u8,
  seed: Int,
) {
  (last, keys) =
    live_through(events.first_items(6), Int(spread) + 1, seed, by_keys, (_, _, _) => {})
  var unbroken = copy last, questions = List<(Index, Index)>()
  expected = unbroken.page(request.start, request.size, (a, b) => {
    questions.push((a, b))
    by_keys(keys, a, b)
  })

  var sorter = last, answered = 0
  patience = 1 + request.patience % 8
  loop {
    sorter = sorter.refresh(unchanged(keys).old_indexes)
    page = attempt_page(edit sorter, request.start, request.size, patience, (a, b) => {
      expect questions.get(answered) == (a, b)
      answered += 1
      by_keys(keys, a, b)
    }) else continue

    expect answered == questions.size and page == expected
    return
  }
}

test "an unchanged refresh costs nothing at any point in a small folder" {
  seed = each(0..200)
  keys = random_keys(14, 100, seed)
  var unbroken = Sorter(14)
  whole_cost = cost_of_page(edit unbroken, seed % 14, 3, keys)
  for patience in 0..whole_cost {
    var earlier = Sorter(14)
    expect attempt_page(edit earlier, seed % 14, 3, patience, (a, b) => by_keys(keys, a, b)) is none
    var sorter = earlier.refresh(unchanged(keys).old_indexes)
    expect patience + cost_of_page(edit sorter, seed % 14, 3, keys) == whole_cost
  }
}

test "unchanged refreshes leave a sorted folder at one pass" {
  keys = each(Folder.all).keys(100)
  var sorter = Sorter(100), attempts = 1
  while attempt_page(edit sorter, 50, 5, 3, (a, b) => by_keys(keys, a, b)) is none {
    sorter = sorter.refresh(unchanged(keys).old_indexes)
    attempts += 1
    expect attempts <= 33
  }
}
