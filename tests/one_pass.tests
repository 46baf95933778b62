// A folder that's in order takes one pass, whatever is asked for, and however it came to be so.

import random
import ../core/callback { Reply }
import ../lazysort { Sorter, is_placing, knows_one_run }
import ./helpers/callbacks { by_keys, canceled }
import ./helpers/folders { Folder, Listing, changed, folder_before, unchanged }
import ./helpers/plain { plain_order }
import ./helpers/requests { attempt_page, cost_of_browsing, cost_of_page, peek_all, sorted_by_keys }

test "any page of a sorted folder takes one pass, and all the others are then free" {
  count = each(2, 13, 14, 2000)
  keys = each(Folder.all).keys(count)
  var sorter = Sorter(count)
  expect cost_of_page(edit sorter, each(0, count / 2, count - 1), each(1, 50), keys) == count - 1
  for start in 0..count by 50 { expect cost_of_page(edit sorter, start, 50, keys) == 0 }
}

test "a sorted folder takes one pass, however its requests interrupt each other" (
  folder: Folder,
  requests: List<(u8, u8, u8)>,
) {
  keys = folder.keys(250)
  var sorter = Sorter(250), cost = 0
  for (start, size, patience) in requests {
    _ = attempt_page(edit sorter, start, size, patience, (a, b) => {
      cost += 1
      by_keys(keys, a, b)
    })
  }

  expect cost + cost_of_page(edit sorter, 0, 250, keys) == 249
}

// After items are added, removed or changed.

test "a folder that's still sorted after a refresh takes at most one pass" (seed: Int, share: u8) {
  count = each(2, 3, 14, 200)
  keys = each(Folder.all).keys(count)
  var rng = random.new(seed), kept = List<Int>(), old_indexes = List<Int>()
  for key in keys {
    is_new = rng.below(256) < share
    old_indexes.push(if is_new { -1 } else { kept.size })
    if not is_new { kept.push(key) }
  }

  var earlier = Sorter(kept.size)
  was_sorted = attempt_page(edit earlier, 0, 1, rng.below(2 * count), (a, b) => by_keys(kept, a, b))
    is not none

  var sorter = earlier.refresh(old_indexes)
  cost = cost_of_browsing(edit sorter, keys, 10, seed)
  expect cost < count and if was_sorted { cost <= 2 * (count - kept.size) } else { true }
  expect sorter.sort((_, _) => Reply { error: canceled }) == plain_order(keys)
}

test "a folder takes at most one pass once its only stray item is removed or put right" {
  sorted = each(Folder.in_order, :reversed).keys(600)
  stray = each(0, 1, 200, 599)
  var keys = copy sorted, listing = unchanged(sorted)
  keys[stray] = sorted[400]
  listing.remove(stray)
  if each(false, true) { listing.insert(stray, sorted[stray]) }

  (start, size) = each((0, 20), (300, 20), (0, 600))
  for patience in [50, 230, 400, 620, 5000] {
    var earlier = Sorter(600)
    _ = attempt_page(edit earlier, start, size, patience, (a, b) => by_keys(keys, a, b))

    var sorter = earlier.refresh(listing.old_indexes), cost = 0
    for from in 0..600 by 20 { cost += cost_of_page(edit sorter, from, 20, listing.keys) }
    expect cost < listing.keys.size
  }
}

// After items have moved.

test "a folder that comes back in order takes at most one pass, with its new items" (
  seed: Int,
  share: u8,
) {
  count = each(3, 5, 14, 100)
  keys = each(Folder.all).keys(count)
  (old_keys, old_indexes) = folder_before(keys, share, each(1, 300), seed)
  var sorter = sorted_by_keys(old_keys).refresh(old_indexes)
  expect cost_of_browsing(edit sorter, keys, 10, seed) < count
  expect sorter.sort((_, _) => Reply { error: canceled }) == plain_order(keys)
}

test "equal items that swap places take one pass with the new ones around them" {
  var sorter = sorted_by_keys([5, 5]).refresh([-1, 1, -1, 0, -1])
  expect cost_of_page(edit sorter, 0, 5, [1, 5, 5, 5, 9]) == 4
}

test "equal items that moved don't hide which way a listing is in order" {
  var earlier = sorted_by_keys([0, 0]).refresh([1, -1, -1, 0])
  expect attempt_page(edit earlier, 0, 1, 1, (a, b) => by_keys([0, 1, 1, 0], a, b)) is none
  var sorter = earlier.refresh([0, -1, 3, 1, 2])
  expect cost_of_page(edit sorter, 0, 5, [0, 0, 0, 1, 1]) <= 4
}

test "removals during the pass over moved items leave a listing in order at one pass" {
  (share, patience) = (each(60, 200), each(1, 7, 40))
  var keys = each(Folder.all).keys(300)
  (old_keys, old_indexes) = folder_before(keys, share, 1000, 32)
  var sorter = sorted_by_keys(old_keys).refresh(old_indexes), refreshes = 0
  while attempt_page(edit sorter, 0, 1, patience, (a, b) => by_keys(keys, a, b)) is none {
    var listing = unchanged(keys)
    listing.remove(keys.size - 1)
    (sorter, keys) = (sorter.refresh(listing.old_indexes), listing.keys)
    refreshes += 1
  }

  expect refreshes * patience < 300
  expect sorter.sort((_, _) => Reply { error: canceled }) == plain_order(keys)
}

test "a folder that's in order after a second refresh takes at most one pass" (
  seed: Int,
  share: u8,
  patience: u8,
) {
  keys = each(Folder.all).keys(40)
  (middle_keys, second) = folder_before(keys, share, each(0, 100), seed)
  (old_keys, first) = folder_before(middle_keys, share / 4, 100, seed / 2)
  var earlier = sorted_by_keys(old_keys).refresh(first)
  _ = attempt_page(edit earlier, 0, 40, patience % 40, (a, b) => by_keys(middle_keys, a, b))
  var sorter = earlier.refresh(second)
  cost = cost_of_browsing(edit sorter, keys, 10, seed)
  expect cost < 40 or not knows_one_run(earlier)  // Earlier splits may come on top.
  expect sorter.sort((_, _) => Reply { error: canceled }) == plain_order(keys)
}

test "after any interrupted work, a listing in order takes one pass, besides finding blocks" (
  seed: Int,
  count: u8,
) {
  var rng = random.new(seed), keys = each(Folder.all).keys(2 + count % 40)
  var listings = List<Listing>()

  // The history is drawn backward. Each earlier folder has other items, which are later removed.
  for round in 0..1 + rng.below(3) {
    (kept, old_indexes) =
      folder_before(keys, rng.below(200), [0, 0, 1, 99][rng.below(4)], seed ^ round)
    earlier = changed(kept, 0, rng.below(3), 20, seed ^ round)
    listings.push(Listing {
      keys,
      old_indexes: old_indexes.map(was => {
        if was < 0 { -1 } else { earlier.old_indexes.find(was) else panic("it was kept") }
      }),
    })

    keys = earlier.keys
  }

  var sorter = Sorter(keys.size)
  for listing in reverse listings {
    patience = rng.below(1 << rng.below(10))
    size = if rng.below(3) == 0 { 1 } else { 255 }
    _ = attempt_page(edit sorter, 0, size, patience, (a, b) => by_keys(keys, a, b))
    (sorter, keys) = (sorter.refresh(listing.old_indexes), listing.keys)
  }

  must_find_blocks = is_placing(sorter)
  expect cost_of_browsing(edit sorter, keys, 3, seed) < keys.size or must_find_blocks
  expect sorter.sort((_, _) => Reply { error: canceled }) == plain_order(keys)
}

test "finding blocks may come on top of one pass where an interrupted sort had split the folder" {
  var earlier = sorted_by_keys([3, 2, 0]).refresh([0, 1, 2, -1, -1])
  _ = attempt_page(edit earlier, 0, 5, 5, (a, b) => by_keys([3, 2, 0, 3, 9], a, b))
  var sorter = earlier.refresh([2, 1, -1, 3, 0, 4])
  expect cost_of_page(edit sorter, 0, 6, [0, 2, 2, 3, 3, 9]) <= 7
  expect peek_all(sorter) == [0, 1, 2, 3, 4, 5]
}
