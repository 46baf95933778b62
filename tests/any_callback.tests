// However the callback behaves, no item is lost or listed twice, and only those that exist are
// asked about.

import random
import ../core/callback { Reply }
import ../core/ordering { Index }
import ../lazysort { Sorter }
import ./helpers/callbacks { by_keys }
import ./helpers/folders { the_five }
import ./helpers/histories { Event, Request, live_through }
import ./helpers/plain { lists_each_index }
import ./helpers/requests { attempt_page, sorted_by_keys }

test "random replies still give every index once" (count: u8, seed: Int) {
  var sorter = Sorter(count), rng = random.new(seed)
  expect lists_each_index(sorter.sort((_, _) => Reply { sign: rng.below(3) - 1 }), count)
}

test "even with random replies, a page never changes and no index is on two" (
  requests: List<Request>,
  seed: Int,
) {
  var sorter = Sorter(255), rng = random.new(seed), shown = List<(u8, List<Index>)>()
  for Request { start, size, patience } in requests {
    page = attempt_page(edit sorter, start, size, patience, (_, _) => {
      Reply { sign: rng.below(3) - 1 }
    }) else continue

    shown.push((start, page))
  }

  order = sorter.sort((_, _) => Reply { sign: rng.below(3) - 1 })
  expect lists_each_index(order, 255)
  for (start, page) in shown { expect order[start..].starts_with(page) }
}

test "a callback that always says the same still gets every index once" {
  sign = each(-1, 0, 1)
  var sorter = Sorter(300)
  _ = sorter.select(each(0, 150, 299), (_, _) => Reply { sign })
  expect lists_each_index(sorter.sort((_, _) => Reply { sign }), 300)
}

test "even with random replies, a refreshed sorter has each item once, and asks about no other" (
  events: List<Event>,
  seed: Int,
) {
  var rng = random.new(seed)
  (last, keys) = live_through(
    events.first_items(12),
    1,
    seed,
    (folder, a, b) => {
      expect a != b and a < folder.size and b < folder.size
      Reply { sign: rng.below(3) - 1 }
    },
    (_, _, _) => {},
  )

  var sorter = last
  expect lists_each_index(sorter.sort((_, _) => Reply { sign: rng.below(3) - 1 }), keys.size)
}

test "a change that wasn't declared among many moves loses no item" {
  var keys = the_five.reversed(), sorter = sorted_by_keys(the_five).refresh([4, 3, 2, 1, 0])
  keys[each(0..5)] = each(0, 30, 99)
  expect lists_each_index(sorter.sort((a, b) => by_keys(keys, a, b)), 5)
}
