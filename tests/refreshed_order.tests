// A refreshed sorter gives the order of its new listing, and leaves the old sorter as it was.

import ../core/callback { Reply }
import ../lazysort { Sorter }
import ./helpers/callbacks { by_keys, canceled, never_asked }
import ./helpers/folders { random_keys, the_five, the_four, unchanged }
import ./helpers/histories { Event, live_through }
import ./helpers/plain { plain_order }
import ./helpers/requests { cost_of_page, peek_all, sorted_by_keys }

test "after any history of refreshes, pages, peeks and a sort match the plain version" (
  events: List<Event>,
  spread: u8,
  seed: Int,
) {
  (last, keys) = live_through(
    events.first_items(12),
    Int(spread) + 1,
    seed,
    by_keys,
    (folder, start, page) => { expect plain_order(folder)[start..].starts_with(page) },
  )

  var sorter = last
  expected = plain_order(keys)
  for rank, known in peek_all(sorter) { expect known is none or known == expected[rank] }
  expect sorter.sort((a, b) => by_keys(keys, a, b)) == expected
}

test "new items land among their equals in the order of the listing, and the old sorter stays" {
  keys = [10, 30, 10, 10, 20, 10, 10]
  var earlier = sorted_by_keys(the_four)
  var sorter = earlier.refresh([-1, 0, 1, -1, 2, 3, -1])
  expect peek_all(sorter).all(index => index is none)
  expect sorter.page(1, 3, (a, b) => by_keys(keys, a, b)) == [2, 3, 5]
  expect sorter.sort((a, b) => by_keys(keys, a, b)) == [0, 2, 3, 5, 6, 4, 1]
  expect earlier.sort((_, _) => Reply { error: canceled }) == [1, 3, 2, 0]
}

test "a changed item moves if that's declared, and otherwise a check finds it misplaced" {
  (earlier, keys) = (sorted_by_keys(the_four), [5, 10, 20, 10])
  var told = earlier.refresh([-1, 1, 2, 3]), stale = earlier.refresh([0, 1, 2, 3])
  expect told.sort((a, b) => by_keys(keys, a, b)) == [0, 1, 3, 2]
  expect stale.sort((a, b) => by_keys(keys, a, b)) == [1, 3, 2, 0]
  expect stale.check(1, (a, b) => by_keys(keys, a, b)) is :misplaced(pair)
    and (pair.first, pair.second) == (2, 0)
}

test "a folder can be emptied, and filled again" {
  var empty = sorted_by_keys(the_four).refresh([])
  expect empty.sort((_, _) => Reply { error: canceled }).is_empty()
  var filled = empty.refresh([-1, -1])
  expect filled.sort((a, b) => by_keys([7, 3], a, b)) == [1, 0]
}

test "a sort goes on without the item that it couldn't read" {
  var earlier = Sorter(4)
  expect earlier.sort((a, b) => {
    if a == 2 or b == 2 { Reply { error: 5 } } else { by_keys(the_four, a, b) }
  }) fails :interrupted(stop) and stop.error == 5

  var sorter = earlier.refresh([0, 1, 3])
  expect sorter.sort((a, b) => by_keys([30, 10, 10], a, b)) == [1, 2, 0]
}

test "two refreshes of one sorter each outlive it" {
  (longer, shorter) = {
    earlier = sorted_by_keys(the_five)
    (earlier.refresh([0, 1, 2, 3, 4, -1]), earlier.refresh([4, 2, 0]))
  }

  var first = longer, second = shorter
  expect first.sort((a, b) => by_keys(the_five + [25], a, b)) == [1, 3, 5, 0, 4, 2]
  expect second.sort((a, b) => by_keys([40, 50, 30], a, b)) == [2, 0, 1]
}

// Moves.

test "the last item can fill the gap that a removed one left, whether or not they were sorted" {
  earlier = if each(true, false) { sorted_by_keys(the_five) } else { Sorter(5) }
  var sorter = earlier.refresh([0, 4, 2, 3])
  expect sorter.page(1, 2, (a, b) => by_keys([30, 40, 50, 20], a, b)) == [0, 1]
  expect sorter.sort((a, b) => by_keys([30, 40, 50, 20], a, b)) == [3, 0, 1, 2]
}

test "one refresh can move, add and remove items" {
  var sorter = sorted_by_keys(the_five).refresh([2, -1, 1])
  expect sorter.sort((a, b) => by_keys([50, 25, 10], a, b)) == [2, 1, 0]
  expect sorter.check(1, (a, b) => by_keys([50, 25, 10], a, b)) == :consistent
}

test "a moved item lands among its equals in the order of the new listing" {
  var sorter = sorted_by_keys([7, 7, 7, 3, 7]).refresh([0, 4, 1, 2, 3])
  expect peek_all(sorter).all(index => index is none)
  expect sorter.sort((a, b) => by_keys([7, 7, 7, 7, 3], a, b)) == [4, 0, 1, 2, 3]
}

test "after a sort, a reversed listing takes one pass, and the old sorter stays" {
  var earlier = sorted_by_keys(the_five)
  var sorter = earlier.refresh([4, 3, 2, 1, 0])
  expect cost_of_page(edit sorter, 0, 5, the_five.reversed()) <= 5
  expect peek_all(sorter) == [3, 1, 4, 0, 2]
  expect earlier.sort((_, _) => Reply { error: canceled }) == [1, 3, 0, 4, 2]
}

// Which ranks `peek` gives.

test "after a sort, removing an item leaves every rank settled" {
  var sorter = sorted_by_keys(the_four).refresh([0, 1, 3])
  expect peek_all(sorter) == [1, 2, 0]
  expect sorter.sort((_, _) => Reply { error: canceled }) == [1, 2, 0]
}

test "a shorter listing has only its own ranks, and the old sorter keeps all of its" {
  var earlier = sorted_by_keys(the_five)
  var sorter = earlier.refresh([0, 1, 3])
  expect sorter.select(2, never_asked) == 0
  expect sorter.select(3, never_asked) fails :out_of_range
  expect sorter.peek(3) is none
  expect sorter.page(2, 5, never_asked) == [0]
  expect earlier.select(4, never_asked) == 2
}

test "a new item that can't be read unsettles every rank, until it's removed" {
  var earlier = sorted_by_keys(the_five).refresh([0, 1, 2, 3, 4, -1])
  expect earlier.page(0, 2, (a, b) => {
    if a == 5 or b == 5 { Reply { error: 5 } } else { by_keys(the_five, a, b) }
  }) fails :interrupted(stop) and stop.error == 5

  expect peek_all(earlier).all(index => index is none)

  var sorter = earlier.refresh([0, 1, 2, 3, 4])
  expect peek_all(sorter) == [1, 3, 0, 4, 2]
  expect sorter.sort(never_asked) == [1, 3, 0, 4, 2]
}

test "after a sort, every rank stays settled whichever items are removed, down to the last" {
  chosen = each(0..16)
  kept = List.filled_by(4, index => index).filter(index => (chosen >> index) % 2 == 1)
  var sorter = sorted_by_keys(the_four)

  // An item that comes and goes before anything is asked makes no difference.
  if each(false, true) {
    sorter = sorter.refresh([-1, 0, 1, 2, 3]).refresh([1, 2, 3, 4])
  }

  sorter = sorter.refresh(kept)
  for rank, index in plain_order(kept.map(was => the_four[was])) {
    expect sorter.peek(rank) == index
  }
}

test "the last item of a sorted folder is settled again once a new one has come and gone" {
  expect sorted_by_keys(the_four).refresh([-1, 2]).refresh([1]).peek(0) == 0
}

test "with nothing added, the ranks that were settled still are" {
  keys = random_keys(1000, 1000, 12)
  var earlier = Sorter(1000), listing = unchanged(keys)
  listing.remove(earlier.page(500, 20, (a, b) => by_keys(keys, a, b))[3])
  (sorter, expected) = (earlier.refresh(listing.old_indexes), plain_order(listing.keys))
  for rank in 500..519 { expect sorter.peek(rank) == expected[rank] }
}

test "a rank is settled as soon as no new item could move it" {
  keys = random_keys(1000, 1000, 18)
  var listing = unchanged(keys)
  listing.insert(500, 900)
  var sorter = sorted_by_keys(keys).refresh(listing.old_indexes)
  _ = cost_of_page(edit sorter, 0, 1, listing.keys)
  expect sorter.peek(499) == plain_order(listing.keys)[499] and sorter.peek(900) is none
}
