// A moved item costs no more than a new one, and after a sort all the moves cost at most one pass.

import ../core/callback { Reply }
import ../lazysort { Sorter }
import ./helpers/callbacks { by_keys, canceled }
import ./helpers/folders { Folder, changed, random_keys, unchanged }
import ./helpers/plain { allowance, plain_order }
import ./helpers/requests { attempt_page, cost_of_browsing, cost_of_page, sorted_by_keys }

test "one moved item costs no more than a new one would, whatever had been asked" {
  keys = random_keys(1000, 300, 19)
  (start, size) = each((0, 1000), (0, 20), (500, 1))
  patience = each(300, 3000, 20_000)
  var earlier = Sorter(1000)
  _ = attempt_page(edit earlier, start, size, patience, (a, b) => by_keys(keys, a, b))

  (from, to) = each((999, 7), (0, 999))
  var moved = unchanged(keys), replaced = unchanged(keys)
  moved.move(from, to)
  replaced.remove(from)
  replaced.insert(to, keys[from])
  var sorter = earlier.refresh(moved.old_indexes), other = earlier.refresh(replaced.old_indexes)
  expect cost_of_page(edit sorter, start, size, moved.keys)
    <= cost_of_page(edit other, start, size, moved.keys)
}

test "after a sort, moves cost no more than new items or one pass, whatever is asked for" {
  set_time_limit(120s)
  count = each(2, 3, 7, 14, 30, 120, 500)
  moves = each(1, 2, 5, 18, 19, 60, 2000)
  for seed in 0..12 {
    (spread, added) = ([1000, 1, 20][seed % 3], [0, 0, 1, 9][seed % 4])
    keys = random_keys(count, spread, seed)
    var listing = changed(keys, seed % 2, added, spread, seed)
    listing.move_drawn(moves, seed)
    var sorter = sorted_by_keys(keys).refresh(listing.old_indexes)
    (size, each_item) = (listing.keys.size, allowance(listing.keys.size))
    cost = cost_of_browsing(edit sorter, listing.keys, 10 * seed, seed)
    expect cost <= min(moves * each_item, size) + added * each_item
    expect sorter.sort((_, _) => Reply { error: canceled }) == plain_order(listing.keys)
  }
}

test "moves within a sorted block don't cost the splits of all the rest" {
  keys = random_keys(2000, 2000, 28)
  var earlier = Sorter(2000), listing = unchanged(keys)
  for start in 0..2000 by 100 { _ = cost_of_page(edit earlier, start, 10, keys) }
  for index in earlier.page(0, 100, (a, b) => by_keys(keys, a, b)).sorted() {
    listing.move(index, 0)
  }

  var sorter = earlier.refresh(listing.old_indexes), cost = 0
  for start in 0..2000 by 100 { cost += cost_of_page(edit sorter, start, 10, listing.keys) }
  expect cost <= 100 * allowance(2000) / 2
}

test "new items that are almost in place cost no more for coming with many moves" {
  // The last new item is too large, so the guesses before it are given up.
  kept = Folder.in_order.keys(100).map(key => 1000 * key)
  keys = kept[..50] + List.filled_by(40, at => 49_001 + at) + [200_000] + kept[50..]
  unmoved = List.filled_by(141, at => if at < 50 { at } else if at < 91 { -1 } else { at - 41 })
  var still = sorted_by_keys(kept).refresh(unmoved)
  var moved =
    sorted_by_keys(kept.reversed()).refresh(unmoved.map(was => if was < 0 { -1 } else { 99 - was }))
  expect cost_of_page(edit moved, 0, 141, keys) <= 141 + cost_of_page(edit still, 0, 141, keys)
  expect moved.sort((_, _) => Reply { error: canceled }) == plain_order(keys)
}

// Through several refreshes.

test "moves after new items take one pass too, if nothing was asked in between" {
  keys = random_keys(1000, 300, 24)
  first = changed(keys, 0, 20, 300, 25)
  var second = unchanged(first.keys)
  second.move_drawn(3000, 26)
  var sorter = sorted_by_keys(keys).refresh(first.old_indexes).refresh(second.old_indexes)
  expect cost_of_browsing(edit sorter, second.keys, 50, 27) <= 1020 + 20 * allowance(1020)
  expect sorter.sort((_, _) => Reply { error: canceled }) == plain_order(second.keys)
}

test "moves cost at most one pass in all, through many refreshes with nothing asked between" {
  (refreshes, moves, removed) = each((3, 2, 0), (2, 12, 0), (30, 5, 1), (2, 900, 0), (2, 12, 180))
  (spread, added) = (each(1, 40, 1000), each(0, 1))
  var keys = random_keys(400, spread, 29)
  var sorter = sorted_by_keys(keys)
  for round in 0..refreshes {
    var listing = changed(keys, removed, added, spread, round)
    listing.move_drawn(moves, round)
    (sorter, keys) = (sorter.refresh(listing.old_indexes), listing.keys)
    sorter = sorter.refresh(unchanged(keys).old_indexes)
  }

  each_item = allowance(keys.size)
  expect cost_of_browsing(edit sorter, keys, 30, 30)
    <= min(refreshes * moves * each_item, keys.size) + refreshes * added * each_item
  expect sorter.sort((_, _) => Reply { error: canceled }) == plain_order(keys)
}

test "moves that have been paid for don't add up to a pass" {
  var keys = random_keys(1000, 300, 31)
  var sorter = sorted_by_keys(keys)
  for round in 0..30 {
    var listing = unchanged(keys)
    listing.move_drawn(3, round)
    (sorter, keys) = (sorter.refresh(listing.old_indexes), listing.keys)
    expect cost_of_page(edit sorter, 0, 1000, keys) <= 3 * allowance(1000)
  }
}

test "a moved item's limit goes by the longest listing since it moved" {
  keys = [1, 0, 3, 2] + List.filled_by(31, at => at + 4)
  var sorter = sorted_by_keys(Folder.in_order.keys(35)).refresh(keys)
  sorter = sorter.refresh(List.filled_by(32, index => index))
  expect cost_of_page(edit sorter, 0, 32, keys[..32]) <= min(2 * allowance(35), 32)
  expect sorter.sort((_, _) => Reply { error: canceled }) == plain_order(keys[..32])
}

test "a sorted folder keeps its order through many moves, though only pages are asked for" {
  var keys = random_keys(1000, 300, 23)
  var sorter = sorted_by_keys(keys)
  for round in 0..8 {
    var listing = changed(keys, 2, 2, 300, round)
    listing.move_drawn(if round % 2 == 0 { 3000 } else { 3 }, round)
    (sorter, keys) = (sorter.refresh(listing.old_indexes), listing.keys)
    expect cost_of_page(edit sorter, 100 * round, 10, keys) <= 1000 + 2 * allowance(1000)
  }

  // The pages may have left any of the 16 new items unplaced, and the 12 that moved in threes.
  expect cost_of_page(edit sorter, 0, 1000, keys) <= (16 + 12) * allowance(1000)
  expect sorter.sort((_, _) => Reply { error: canceled }) == plain_order(keys)
}

test "refreshes during the pass over moved items lose none of it, even if they move more" {
  (spread, moves, added) = (each(1, 30, 1000), each(0, 1, 500), each(0, 60))
  keys = random_keys(200, spread, 20)
  var listing = changed(keys, 0, if spread == 1 { 0 } else { added }, spread, 21)
  listing.move_drawn(500, 22)
  var sorter = sorted_by_keys(keys).refresh(listing.old_indexes)
  for round in 0..9 {
    expect attempt_page(edit sorter, 0, 5, 20, (a, b) => by_keys(listing.keys, a, b)) is none
    listing = changed(listing.keys, round % 2, 0, spread, round)
    listing.move_drawn(moves, round)
    sorter = sorter.refresh(listing.old_indexes)
  }

  (size, cost) = (listing.keys.size, cost_of_page(edit sorter, 0, 300, listing.keys))
  expect cost <= 200 - 9 * 20 + if size > 200 { added * allowance(size) / 2 } else { 0 }
  expect sorter.sort((_, _) => Reply { error: canceled }) == plain_order(listing.keys)
}
