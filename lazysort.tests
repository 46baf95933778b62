import random
import ./tests/helpers/callbacks { Signs, by_keys, canceled, reply_or_cancel, spoiled_signs }
import ./tests/helpers/folders {
  Folder, Listing, changed, folder_before, random_keys, the_five, the_four, unchanged,
}
import ./tests/helpers/histories { Call, Event, live_through, make_call }
import ./tests/helpers/plain { allowance, plain_order }
import ./tests/helpers/requests {
  attempt_page, attempt_sort, cost_of_browsing, cost_of_page, peek_all, sorted_by_keys,
}

test "any page of a sorted folder takes one pass, and all the others are then free" {
  count = each(2, 13, 14, 2000)
  keys = each(Folder.all).keys(count)
  var sorter = Sorter(count)
  expect cost_of_page(edit sorter, each(0, count / 2, count - 1), each(1, 50), keys) == count - 1
  for start in 0..count by 50 { expect cost_of_page(edit sorter, start, 50, keys) == 0 }
}

test "a sorted folder takes one pass, however its requests interrupt each other" (
  folder: Folder,
  requests: List<(u8, u8, u8)>,
) {
  keys = folder.keys(250)
  var sorter = Sorter(250), cost = 0
  for (start, size, patience) in requests {
    _ = attempt_page(edit sorter, start, size, patience, (a, b) => {
      cost += 1
      by_keys(keys, a, b)
    })
  }

  expect cost + cost_of_page(edit sorter, 0, 250, keys) == 249
}

// Cancels the call after `patience` answers, and returns how many times the callback was called.
fn Sorter.count_calls(edit self, call: Call, patience: Int, signs: Signs) -> Int {
  tested claim if succeeds { result == callback.call_back.calls.size }

  var calls = 0, left = patience
  _ = make_call(edit self, call, (a, b) => {
    calls += 1
    reply_or_cancel(edit left, a, b, (_, _) => Reply { sign: signs[a][b] })
  }) catch :interrupted(_) {}

  calls
}

test "the proofs see every call of the callback" (history: List<(Call, u8)>, seed: Int) {
  signs = spoiled_signs(20, 40, seed)
  var sorter = Sorter(20)
  for (call, patience) in history.first_items(4) { _ = sorter.count_calls(call, patience, signs) }

  // An order that came from other answers takes the check through all of its stages.
  _ = sorter.sort((_, _) => Reply {})
  expect sorter.count_calls(:check(2), Int.max_value(), signs) > 0
}

test "after a sort, removing an item leaves every rank settled" {
  var sorter = sorted_by_keys(the_four).refresh([0, 1, 3])
  expect peek_all(sorter) == [1, 2, 0]
  expect sorter.sort((_, _) => Reply { error: canceled }) == [1, 2, 0]
}

test "new items land among their equals in the order of the listing, and the old sorter stays" {
  keys = [10, 30, 10, 10, 20, 10, 10]
  var earlier = sorted_by_keys(the_four)
  var sorter = earlier.refresh([-1, 0, 1, -1, 2, 3, -1])
  expect peek_all(sorter).all(index => index is none)
  expect sorter.page(1, 3, (a, b) => by_keys(keys, a, b)) == [2, 3, 5]
  expect sorter.sort((a, b) => by_keys(keys, a, b)) == [0, 2, 3, 5, 6, 4, 1]
  expect earlier.sort((_, _) => Reply { error: canceled }) == [1, 3, 2, 0]
}

test "a changed item moves if that's declared, and otherwise a check finds it misplaced" {
  (earlier, keys) = (sorted_by_keys(the_four), [5, 10, 20, 10])
  var told = earlier.refresh([-1, 1, 2, 3]), stale = earlier.refresh([0, 1, 2, 3])
  expect told.sort((a, b) => by_keys(keys, a, b)) == [0, 1, 3, 2]
  expect stale.sort((a, b) => by_keys(keys, a, b)) == [1, 3, 2, 0]
  expect stale.check(1, (a, b) => by_keys(keys, a, b)) is :misplaced(pair)
    and (pair.first, pair.second) == (2, 0)
}

test "a folder can be emptied, and filled again" {
  var empty = sorted_by_keys(the_four).refresh([])
  expect empty.sort((_, _) => Reply { error: canceled }).is_empty()
  var filled = empty.refresh([-1, -1])
  expect filled.sort((a, b) => by_keys([7, 3], a, b)) == [1, 0]
}

test "a sort goes on without the item that it couldn't read" {
  var earlier = Sorter(4)
  expect earlier.sort((a, b) => {
    if a == 2 or b == 2 { Reply { error: 5 } } else { by_keys(the_four, a, b) }
  }) fails :interrupted(stop) and stop.error == 5

  var sorter = earlier.refresh([0, 1, 3])
  expect sorter.sort((a, b) => by_keys([30, 10, 10], a, b)) == [1, 2, 0]
}

test "after any history of refreshes, pages, peeks and a sort match the plain version" (
  events: List<Event>,
  spread: u8,
  seed: Int,
) {
  (last, keys) = live_through(
    events.first_items(12),
    Int(spread) + 1,
    seed,
    by_keys,
    (folder, start, page) => { expect plain_order(folder)[start..].starts_with(page) },
  )

  var sorter = last
  expected = plain_order(keys)
  for rank, known in peek_all(sorter) { expect known is none or known == expected[rank] }
  expect sorter.sort((a, b) => by_keys(keys, a, b)) == expected
}

test "dropping each file that can't be read doesn't start a page again" {
  var keys = random_keys(3000, 3000, 10), sorter = Sorter(3000), cost = 0
  loop {
    page = sorter.page(0, 20, (a, b) => {
      if keys[a] % 100 == 0 or keys[b] % 100 == 0 { return Reply { error: 5 } }
      cost += 1
      by_keys(keys, a, b)
    }) catch :interrupted(stop) {
      var listing = unchanged(keys)
      listing.remove(if keys[stop.first] % 100 == 0 { stop.first } else { stop.second })
      (sorter, keys) = (sorter.refresh(listing.old_indexes), listing.keys)
      continue
    }

    expect keys.size < 2990 and page == plain_order(keys)[..20] and cost <= 4000
    return
  }
}

test "a removal loses at most two comparisons an item of a request, and an unchanged listing none" {
  two_runs = List.filled_by(300, at => at % 150)
  keys = each(random_keys(300, 300, 9), two_runs, Folder.in_order.keys(300))
  (start, size) = each((0, 255), (0, 10), (150, 1))
  var unbroken = Sorter(300), questions = List<(Index, Index)>()
  _ = unbroken.page(start, size, (a, b) => {
    questions.push((a, b))
    by_keys(keys, a, b)
  })

  whole_cost = questions.size
  for patience in 0..whole_cost by 23 {
    var earlier = Sorter(300)
    expect attempt_page(edit earlier, start, size, patience, (a, b) => by_keys(keys, a, b)) is none

    // If a split is in progress, the second item of the interrupted pair is its pivot.
    (first, second) = questions[patience]
    for gone in [first, second] {
      var listing = unchanged(keys)
      listing.remove(gone)
      var shorter = earlier.refresh(listing.old_indexes)
      expect patience + cost_of_page(edit shorter, start, size, listing.keys)
        <= whole_cost + 2 * 300
    }

    var sorter = earlier.refresh(unchanged(keys).old_indexes)
    expect patience + cost_of_page(edit sorter, start, size, keys) == whole_cost
    expect patience + cost_of_page(edit earlier, start, size, keys) == whole_cost
  }
}

test "after a few changes, the same page costs under a tenth of what a new sorter's does" {
  seed = each(0..5)
  start = each(0, 5000, 9975, 19_940)
  keys = random_keys(20_000, 20_000, seed)
  var earlier = Sorter(keys.size)
  _ = cost_of_page(edit earlier, start, 50, keys)

  listing = changed(keys, 5, 5, 20_000, seed)
  var sorter = earlier.refresh(listing.old_indexes), fresh = Sorter(keys.size)
  expect 10 * cost_of_page(edit sorter, start, 50, listing.keys)
    < cost_of_page(edit fresh, start, 50, listing.keys)
  for rank in start..start + 50 { expect sorter.peek(rank) == fresh.peek(rank) }
}

test "a split outlives its pivot, and the search for another is made only once" {
  keys = random_keys(20_000, 20_000, 11)
  start = each(0, 19_950)
  var earlier = Sorter(keys.size), times_asked = List.filled(keys.size, 0)
  _ = earlier.page(start, 50, (a, b) => {
    times_asked[b] += 1
    by_keys(keys, a, b)
  })

  var listing = unchanged(keys)
  listing.remove(times_asked.find_max_by(times => times) else panic("there are items"))
  listing.insert(0, 10_000)
  var sorter = earlier.refresh(listing.old_indexes)
  expect 1 < cost_of_page(edit sorter, start, 50, listing.keys) < 2000

  var next = unchanged(listing.keys)
  next.insert(0, 10_000)
  var again = sorter.refresh(next.old_indexes)
  expect cost_of_page(edit again, start + 1, 49, next.keys) == 1
}

test "with nothing added, the ranks that were settled still are" {
  keys = random_keys(1000, 1000, 12)
  var earlier = Sorter(1000), listing = unchanged(keys)
  listing.remove(earlier.page(500, 20, (a, b) => by_keys(keys, a, b))[3])
  (sorter, expected) = (earlier.refresh(listing.old_indexes), plain_order(listing.keys))
  for rank in 500..519 { expect sorter.peek(rank) == expected[rank] }
}

test "a page stays cheap however often the folder has changed" {
  var keys = random_keys(2000, 2000, 13), sorter = Sorter(2000)
  _ = cost_of_page(edit sorter, 0, 10, keys)
  for round in 1..=200 {
    // The newest come first, so that every round splits the same end.
    var listing = unchanged(keys)
    for key in random_keys(30, 100, round) { listing.insert(listing.keys.size, key - 100 * round) }
    (sorter, keys) = (sorter.refresh(listing.old_indexes), listing.keys)
    expect cost_of_page(edit sorter, 0, 10, keys) <= 30 * 20
  }
}

test "after a sort, each new item stays within its allowance, whatever is asked for" {
  set_time_limit(120s)
  count = each(0, 1, 2, 3, 7, 14, 30, 120, 700)
  added = each(1, 2, 3, 9, 16, 33, 130, 320)
  for seed in 0..12 {
    keys = if seed % 4 == 0 { Folder.in_order.keys(count) } else { random_keys(count, 1000, seed) }

    // With a small spread, the new items all land in one place.
    first = changed(keys, seed % 2, added / 2, [1000, 1, 20][seed % 3], seed)
    second = changed(first.keys, 0, added - added / 2, [1000, 1, 20][seed % 3], seed + 1)
    var sorter = sorted_by_keys(keys).refresh(first.old_indexes).refresh(second.old_indexes)
    cost = cost_of_browsing(edit sorter, second.keys, 40 * seed, seed)
    expect cost <= added * allowance(second.keys.size)
    expect sorter.sort((_, _) => Reply { error: canceled }) == plain_order(second.keys)
  }
}

test "after a sort, one new item takes a binary search, even for a page" {
  var listing = unchanged(random_keys(4096, 5000, 14))
  earlier = sorted_by_keys(listing.keys)
  listing.insert(2000, each(-1, 1234, 5000))
  var sorter = earlier.refresh(listing.old_indexes)
  expect cost_of_browsing(edit sorter, listing.keys, 100, 1) <= 13 + 2
}

test "a page stays lazy when many items are added, even if it breaks into their sort" {
  (count, added) = each((0, 5000), (100, 5000), (5000, 4000))
  keys = random_keys(count, 5000, 15)
  listing = changed(keys, 0, added, 5000, 16)
  var sorter = sorted_by_keys(keys).refresh(listing.old_indexes)
  expect attempt_sort(edit sorter, each(0, 3000), (a, b) => by_keys(listing.keys, a, b)) is none
  expect cost_of_page(edit sorter, 0, 20, listing.keys) <= added * 5 / 2
}

test "a sort uses the runs among many new items" {
  var listing = unchanged(random_keys(4000, 4000, 17))
  earlier = sorted_by_keys(listing.keys)
  for at in 0..2000 { listing.insert(listing.keys.size, 2 * at) }
  var sorter = earlier.refresh(listing.old_indexes)
  expect cost_of_page(edit sorter, 0, 6000, listing.keys) <= 5 * 2000
}

test "a folder that's still sorted after a refresh takes at most one pass" (seed: Int, share: u8) {
  count = each(2, 3, 14, 200)
  keys = each(Folder.all).keys(count)
  var rng = random.new(seed), kept = List<Int>(), old_indexes = List<Int>()
  for key in keys {
    is_new = rng.below(256) < share
    old_indexes.push(if is_new { -1 } else { kept.size })
    if not is_new { kept.push(key) }
  }

  var earlier = Sorter(kept.size)
  was_sorted = attempt_page(edit earlier, 0, 1, rng.below(2 * count), (a, b) => by_keys(kept, a, b))
    is not none

  var sorter = earlier.refresh(old_indexes)
  cost = cost_of_browsing(edit sorter, keys, 10, seed)
  expect cost < count and if was_sorted { cost <= 2 * (count - kept.size) } else { true }
  expect sorter.sort((_, _) => Reply { error: canceled }) == plain_order(keys)
}

test "after a sort, every rank stays settled whichever items are removed, down to the last" {
  chosen = each(0..16)
  kept = List.filled_by(4, index => index).filter(index => (chosen >> index) % 2 == 1)
  var sorter = sorted_by_keys(the_four)

  // An item that comes and goes before anything is asked makes no difference.
  if each(false, true) {
    sorter = sorter.refresh([-1, 0, 1, 2, 3]).refresh([1, 2, 3, 4])
  }

  sorter = sorter.refresh(kept)
  for rank, index in plain_order(kept.map(was => the_four[was])) {
    expect sorter.peek(rank) == index
  }
}

test "a rank is settled as soon as no new item could move it" {
  keys = random_keys(1000, 1000, 18)
  var listing = unchanged(keys)
  listing.insert(500, 900)
  var sorter = sorted_by_keys(keys).refresh(listing.old_indexes)
  _ = cost_of_page(edit sorter, 0, 1, listing.keys)
  expect sorter.peek(499) == plain_order(listing.keys)[499] and sorter.peek(900) is none
}

test "a folder takes at most one pass once its only stray item is removed or put right" {
  sorted = each(Folder.in_order, :reversed).keys(600)
  stray = each(0, 1, 200, 599)
  var keys = copy sorted, listing = unchanged(sorted)
  keys[stray] = sorted[400]
  listing.remove(stray)
  if each(false, true) { listing.insert(stray, sorted[stray]) }

  (start, size) = each((0, 20), (300, 20), (0, 600))
  for patience in [50, 230, 400, 620, 5000] {
    var earlier = Sorter(600)
    _ = attempt_page(edit earlier, start, size, patience, (a, b) => by_keys(keys, a, b))

    var sorter = earlier.refresh(listing.old_indexes), cost = 0
    for from in 0..600 by 20 { cost += cost_of_page(edit sorter, from, 20, listing.keys) }
    expect cost < listing.keys.size
  }
}

test "the last item of a sorted folder is settled again once a new one has come and gone" {
  expect sorted_by_keys(the_four).refresh([-1, 2]).refresh([1]).peek(0) == 0
}

test "the last item can fill the gap that a removed one left, whether or not they were sorted" {
  earlier = if each(true, false) { sorted_by_keys(the_five) } else { Sorter(5) }
  var sorter = earlier.refresh([0, 4, 2, 3])
  expect sorter.page(1, 2, (a, b) => by_keys([30, 40, 50, 20], a, b)) == [0, 1]
  expect sorter.sort((a, b) => by_keys([30, 40, 50, 20], a, b)) == [3, 0, 1, 2]
}

test "one refresh can move, add and remove items" {
  var sorter = sorted_by_keys(the_five).refresh([2, -1, 1])
  expect sorter.sort((a, b) => by_keys([50, 25, 10], a, b)) == [2, 1, 0]
  expect sorter.check(1, (a, b) => by_keys([50, 25, 10], a, b)) == :consistent
}

test "a moved item lands among its equals in the order of the new listing" {
  var sorter = sorted_by_keys([7, 7, 7, 3, 7]).refresh([0, 4, 1, 2, 3])
  expect peek_all(sorter).all(index => index is none)
  expect sorter.sort((a, b) => by_keys([7, 7, 7, 7, 3], a, b)) == [4, 0, 1, 2, 3]
}

test "one moved item costs no more than a new one would, whatever had been asked" {
  keys = random_keys(1000, 300, 19)
  (start, size) = each((0, 1000), (0, 20), (500, 1))
  patience = each(300, 3000, 20_000)
  var earlier = Sorter(1000)
  _ = attempt_page(edit earlier, start, size, patience, (a, b) => by_keys(keys, a, b))

  (from, to) = each((999, 7), (0, 999))
  var moved = unchanged(keys), replaced = unchanged(keys)
  moved.move(from, to)
  replaced.remove(from)
  replaced.insert(to, keys[from])
  var sorter = earlier.refresh(moved.old_indexes), other = earlier.refresh(replaced.old_indexes)
  expect cost_of_page(edit sorter, start, size, moved.keys)
    <= cost_of_page(edit other, start, size, moved.keys)
}

test "after a sort, a reversed listing takes one pass, and the old sorter stays" {
  var earlier = sorted_by_keys(the_five)
  var sorter = earlier.refresh([4, 3, 2, 1, 0])
  expect cost_of_page(edit sorter, 0, 5, the_five.reversed()) <= 5
  expect peek_all(sorter) == [3, 1, 4, 0, 2]
  expect earlier.sort((_, _) => Reply { error: canceled }) == [1, 3, 0, 4, 2]
}

test "after a sort, moves cost no more than new items or one pass, whatever is asked for" {
  set_time_limit(120s)
  count = each(2, 3, 7, 14, 30, 120, 500)
  moves = each(1, 2, 5, 18, 19, 60, 2000)
  for seed in 0..12 {
    (spread, added) = ([1000, 1, 20][seed % 3], [0, 0, 1, 9][seed % 4])
    keys = random_keys(count, spread, seed)
    var listing = changed(keys, seed % 2, added, spread, seed)
    listing.move_drawn(moves, seed)
    var sorter = sorted_by_keys(keys).refresh(listing.old_indexes)
    (size, each_item) = (listing.keys.size, allowance(listing.keys.size))
    cost = cost_of_browsing(edit sorter, listing.keys, 10 * seed, seed)
    expect cost <= min(moves * each_item, size) + added * each_item
    expect sorter.sort((_, _) => Reply { error: canceled }) == plain_order(listing.keys)
  }
}

test "a folder that comes back in order takes at most one pass, with its new items" (
  seed: Int,
  share: u8,
) {
  count = each(3, 5, 14, 100)
  keys = each(Folder.all).keys(count)
  (old_keys, old_indexes) = folder_before(keys, share, each(1, 300), seed)
  var sorter = sorted_by_keys(old_keys).refresh(old_indexes)
  expect cost_of_browsing(edit sorter, keys, 10, seed) < count
  expect sorter.sort((_, _) => Reply { error: canceled }) == plain_order(keys)
}

test "equal items that swap places take one pass with the new ones around them" {
  var sorter = sorted_by_keys([5, 5]).refresh([-1, 1, -1, 0, -1])
  expect cost_of_page(edit sorter, 0, 5, [1, 5, 5, 5, 9]) == 4
}

test "new items that are almost in place cost no more for coming with many moves" {
  // The last new item is too large, so the guesses before it are given up.
  kept = Folder.in_order.keys(100).map(key => 1000 * key)
  keys = kept[..50] + List.filled_by(40, at => 49_001 + at) + [200_000] + kept[50..]
  unmoved = List.filled_by(141, at => if at < 50 { at } else if at < 91 { -1 } else { at - 41 })
  var still = sorted_by_keys(kept).refresh(unmoved)
  var moved =
    sorted_by_keys(kept.reversed()).refresh(unmoved.map(was => if was < 0 { -1 } else { 99 - was }))
  expect cost_of_page(edit moved, 0, 141, keys) <= 141 + cost_of_page(edit still, 0, 141, keys)
  expect moved.sort((_, _) => Reply { error: canceled }) == plain_order(keys)
}

test "refreshes during the pass over moved items lose none of it, even if they move more" {
  (spread, moves, added) = (each(1, 30, 1000), each(0, 1, 500), each(0, 60))
  keys = random_keys(200, spread, 20)
  var listing = changed(keys, 0, if spread == 1 { 0 } else { added }, spread, 21)
  listing.move_drawn(500, 22)
  var sorter = sorted_by_keys(keys).refresh(listing.old_indexes)
  for round in 0..9 {
    expect attempt_page(edit sorter, 0, 5, 20, (a, b) => by_keys(listing.keys, a, b)) is none
    listing = changed(listing.keys, round % 2, 0, spread, round)
    listing.move_drawn(moves, round)
    sorter = sorter.refresh(listing.old_indexes)
  }

  (size, cost) = (listing.keys.size, cost_of_page(edit sorter, 0, 300, listing.keys))
  expect cost <= 200 - 9 * 20 + if size > 200 { added * allowance(size) / 2 } else { 0 }
  expect sorter.sort((_, _) => Reply { error: canceled }) == plain_order(listing.keys)
}

test "removals during that pass don't cost a listing that's in order its new items' share" {
  (share, patience) = (each(60, 200), each(1, 7, 40))
  var keys = each(Folder.all).keys(300)
  (old_keys, old_indexes) = folder_before(keys, share, 1000, 32)
  var sorter = sorted_by_keys(old_keys).refresh(old_indexes), refreshes = 0
  while attempt_page(edit sorter, 0, 1, patience, (a, b) => by_keys(keys, a, b)) is none {
    var listing = unchanged(keys)
    listing.remove(keys.size - 1)
    (sorter, keys) = (sorter.refresh(listing.old_indexes), listing.keys)
    refreshes += 1
  }

  expect refreshes * patience < 300
  expect sorter.sort((_, _) => Reply { error: canceled }) == plain_order(keys)
}

test "a folder that's in order after a second refresh takes at most one pass" (
  seed: Int,
  share: u8,
  patience: u8,
) {
  keys = each(Folder.all).keys(40)
  (middle_keys, second) = folder_before(keys, share, each(0, 100), seed)
  (old_keys, first) = folder_before(middle_keys, share / 4, 100, seed / 2)
  var earlier = sorted_by_keys(old_keys).refresh(first)
  _ = attempt_page(edit earlier, 0, 40, patience % 40, (a, b) => by_keys(middle_keys, a, b))
  var sorter = earlier.refresh(second)
  cost = cost_of_browsing(edit sorter, keys, 10, seed)
  expect cost < 40 or not earlier.tree.knows_only_one_run()  // Earlier splits may come on top.
  expect sorter.sort((_, _) => Reply { error: canceled }) == plain_order(keys)
}

test "after any interrupted work, a listing in order takes one pass, besides finding pieces" (
  seed: Int,
  count: u8,
) {
  var rng = random.new(seed), keys = each(Folder.all).keys(2 + count % 40)
  var listings = List<Listing>()

  // The history is drawn backward. Each earlier folder has other items, which are later removed.
  for round in 0..1 + rng.below(3) {
    (kept, old_indexes) =
      folder_before(keys, rng.below(200), [0, 0, 1, 99][rng.below(4)], seed ^ round)
    earlier = changed(kept, 0, rng.below(3), 20, seed ^ round)
    listings.push(Listing {
      keys,
      old_indexes: old_indexes.map(was => {
        if was < 0 { -1 } else { earlier.old_indexes.find(was) else panic("it was kept") }
      }),
    })

    keys = earlier.keys
  }

  var sorter = Sorter(keys.size)
  for listing in reverse listings {
    patience = rng.below(1 << rng.below(10))
    size = if rng.below(3) == 0 { 1 } else { 255 }
    _ = attempt_page(edit sorter, 0, size, patience, (a, b) => by_keys(keys, a, b))
    (sorter, keys) = (sorter.refresh(listing.old_indexes), listing.keys)
  }

  has_pieces_to_find = sorter.tree is :placing(_)
  expect cost_of_browsing(edit sorter, keys, 3, seed) < keys.size or has_pieces_to_find
  expect sorter.sort((_, _) => Reply { error: canceled }) == plain_order(keys)
}

test "equal items that moved don't hide which way a listing is in order" {
  var earlier = sorted_by_keys([0, 0]).refresh([1, -1, -1, 0])
  expect attempt_page(edit earlier, 0, 1, 1, (a, b) => by_keys([0, 1, 1, 0], a, b)) is none
  var sorter = earlier.refresh([0, -1, 3, 1, 2])
  expect cost_of_page(edit sorter, 0, 5, [0, 0, 0, 1, 1]) <= 4
}

test "a sorted folder keeps its order through many moves, though only pages are asked for" {
  var keys = random_keys(1000, 300, 23)
  var sorter = sorted_by_keys(keys)
  for round in 0..8 {
    var listing = changed(keys, 2, 2, 300, round)
    listing.move_drawn(if round % 2 == 0 { 3000 } else { 3 }, round)
    (sorter, keys) = (sorter.refresh(listing.old_indexes), listing.keys)
    expect cost_of_page(edit sorter, 100 * round, 10, keys) <= 1000 + 2 * allowance(1000)
  }

  // The pages may have left any of the 16 new items unplaced, and the 12 that moved in threes.
  expect cost_of_page(edit sorter, 0, 1000, keys) <= (16 + 12) * allowance(1000)
  expect sorter.sort((_, _) => Reply { error: canceled }) == plain_order(keys)
}

test "moves after new items take one pass too, if nothing was asked in between" {
  keys = random_keys(1000, 300, 24)
  first = changed(keys, 0, 20, 300, 25)
  var second = unchanged(first.keys)
  second.move_drawn(3000, 26)
  var sorter = sorted_by_keys(keys).refresh(first.old_indexes).refresh(second.old_indexes)
  expect cost_of_browsing(edit sorter, second.keys, 50, 27) <= 1020 + 20 * allowance(1020)
  expect sorter.sort((_, _) => Reply { error: canceled }) == plain_order(second.keys)
}

test "moves within a sorted part don't cost the splits of all the rest" {
  keys = random_keys(2000, 2000, 28)
  var earlier = Sorter(2000), listing = unchanged(keys)
  for start in 0..2000 by 100 { _ = cost_of_page(edit earlier, start, 10, keys) }
  for index in earlier.page(0, 100, (a, b) => by_keys(keys, a, b)).sorted() {
    listing.move(index, 0)
  }

  var sorter = earlier.refresh(listing.old_indexes), cost = 0
  for start in 0..2000 by 100 { cost += cost_of_page(edit sorter, start, 10, listing.keys) }
  expect cost <= 100 * allowance(2000) / 2
}

test "moves cost at most one pass in all, through many refreshes with nothing asked between" {
  (refreshes, moves, removed) = each((3, 2, 0), (2, 12, 0), (30, 5, 1), (2, 900, 0), (2, 12, 180))
  (spread, added) = (each(1, 40, 1000), each(0, 1))
  var keys = random_keys(400, spread, 29)
  var sorter = sorted_by_keys(keys)
  for round in 0..refreshes {
    var listing = changed(keys, removed, added, spread, round)
    listing.move_drawn(moves, round)
    (sorter, keys) = (sorter.refresh(listing.old_indexes), listing.keys)
    sorter = sorter.refresh(unchanged(keys).old_indexes)
  }

  each_item = allowance(keys.size)
  expect cost_of_browsing(edit sorter, keys, 30, 30)
    <= min(refreshes * moves * each_item, keys.size) + refreshes * added * each_item
  expect sorter.sort((_, _) => Reply { error: canceled }) == plain_order(keys)
}

test "moves that have been paid for don't add up to a pass" {
  var keys = random_keys(1000, 300, 31)
  var sorter = sorted_by_keys(keys)
  for round in 0..30 {
    var listing = unchanged(keys)
    listing.move_drawn(3, round)
    (sorter, keys) = (sorter.refresh(listing.old_indexes), listing.keys)
    expect cost_of_page(edit sorter, 0, 1000, keys) <= 3 * allowance(1000)
  }
}

test "finding pieces may come on top of one pass where an interrupted sort had split the folder" {
  var earlier = sorted_by_keys([3, 2, 0]).refresh([0, 1, 2, -1, -1])
  _ = attempt_page(edit earlier, 0, 5, 5, (a, b) => by_keys([3, 2, 0, 3, 9], a, b))
  var sorter = earlier.refresh([2, 1, -1, 3, 0, 4])
  expect cost_of_page(edit sorter, 0, 6, [0, 2, 2, 3, 3, 9]) <= 7
  expect peek_all(sorter) == [0, 1, 2, 3, 4, 5]
}

test "a moved item's limit goes by the longest listing since it moved" {
  keys = [1, 0, 3, 2] + List.filled_by(31, at => at + 4)
  var sorter = sorted_by_keys(Folder.in_order.keys(35)).refresh(keys)
  sorter = sorter.refresh(List.filled_by(32, index => index))
  expect cost_of_page(edit sorter, 0, 32, keys[..32]) <= min(2 * allowance(35), 32)
  expect sorter.sort((_, _) => Reply { error: canceled }) == plain_order(keys[..32])
}
