// A refresh keeps what was learned, so removed, changed and new items cost little.

import ../core/callback { Reply }
import ../core/ordering { Index }
import ../lazysort { Sorter }
import ./helpers/callbacks { by_keys, canceled }
import ./helpers/folders { Folder, changed, random_keys, unchanged }
import ./helpers/plain { allowance, plain_order }
import ./helpers/requests {
  attempt_page, attempt_sort, cost_of_browsing, cost_of_page, sorted_by_keys,
}

// After a finished sort.

test "after a sort, each new item stays within its allowance, whatever is asked for" {
  set_time_limit(120s)
  count = each(0, 1, 2, 3, 7, 14, 30, 120, 700)
  added = each(1, 2, 3, 9, 16, 33, 130, 320)
  for seed in 0..12 {
    keys = if seed % 4 == 0 { Folder.in_order.keys(count) } else { random_keys(count, 1000, seed) }

    // With a small spread, the new items all land in one place.
    first = changed(keys, seed % 2, added / 2, [1000, 1, 20][seed % 3], seed)
    second = changed(first.keys, 0, added - added / 2, [1000, 1, 20][seed % 3], seed + 1)
    var sorter = sorted_by_keys(keys).refresh(first.old_indexes).refresh(second.old_indexes)
    cost = cost_of_browsing(edit sorter, second.keys, 40 * seed, seed)
    expect cost <= added * allowance(second.keys.size)
    expect sorter.sort((_, _) => Reply { error: canceled }) == plain_order(second.keys)
  }
}

test "after a sort, one new item takes a binary search, even for a page" {
  var listing = unchanged(random_keys(4096, 5000, 14))
  earlier = sorted_by_keys(listing.keys)
  listing.insert(2000, each(-1, 1234, 5000))
  var sorter = earlier.refresh(listing.old_indexes)
  expect cost_of_browsing(edit sorter, listing.keys, 100, 1) <= 13 + 2
}

test "a sort uses the runs among many new items" {
  var listing = unchanged(random_keys(4000, 4000, 17))
  earlier = sorted_by_keys(listing.keys)
  for at in 0..2000 { listing.insert(listing.keys.size, 2 * at) }
  var sorter = earlier.refresh(listing.old_indexes)
  expect cost_of_page(edit sorter, 0, 6000, listing.keys) <= 5 * 2000
}

test "a page stays lazy when many items are added, even if it breaks into their sort" {
  (count, added) = each((0, 5000), (100, 5000), (5000, 4000))
  keys = random_keys(count, 5000, 15)
  listing = changed(keys, 0, added, 5000, 16)
  var sorter = sorted_by_keys(keys).refresh(listing.old_indexes)
  expect attempt_sort(edit sorter, each(0, 3000), (a, b) => by_keys(listing.keys, a, b)) is none
  expect cost_of_page(edit sorter, 0, 20, listing.keys) <= added * 5 / 2
}

// After some pages.

test "after a few changes, the same page costs under a tenth of what a new sorter's does" {
  seed = each(0..5)
  start = each(0, 5000, 9975, 19_940)
  keys = random_keys(20_000, 20_000, seed)
  var earlier = Sorter(keys.size)
  _ = cost_of_page(edit earlier, start, 50, keys)

  listing = changed(keys, 5, 5, 20_000, seed)
  var sorter = earlier.refresh(listing.old_indexes), fresh = Sorter(keys.size)
  expect 10 * cost_of_page(edit sorter, start, 50, listing.keys)
    < cost_of_page(edit fresh, start, 50, listing.keys)
  for rank in start..start + 50 { expect sorter.peek(rank) == fresh.peek(rank) }
}

test "a split outlives its pivot, and the search for another is made only once" {
  keys = random_keys(20_000, 20_000, 11)
  start = each(0, 19_950)
  var earlier = Sorter(keys.size), times_asked = List.filled(keys.size, 0)
  _ = earlier.page(start, 50, (a, b) => {
    times_asked[b] += 1
    by_keys(keys, a, b)
  })

  var listing = unchanged(keys)
  listing.remove(times_asked.find_max_by(times => times) else panic("there are items"))
  listing.insert(0, 10_000)
  var sorter = earlier.refresh(listing.old_indexes)
  expect 1 < cost_of_page(edit sorter, start, 50, listing.keys) < 2000

  var next = unchanged(listing.keys)
  next.insert(0, 10_000)
  var again = sorter.refresh(next.old_indexes)
  expect cost_of_page(edit again, start + 1, 49, next.keys) == 1
}

test "a page stays cheap however often the folder has changed" {
  var keys = random_keys(2000, 2000, 13), sorter = Sorter(2000)
  _ = cost_of_page(edit sorter, 0, 10, keys)
  for round in 1..=200 {
    // The newest come first, so that every round splits the same end.
    var listing = unchanged(keys)
    for key in random_keys(30, 100, round) { listing.insert(listing.keys.size, key - 100 * round) }
    (sorter, keys) = (sorter.refresh(listing.old_indexes), listing.keys)
    expect cost_of_page(edit sorter, 0, 10, keys) <= 30 * 20
  }
}

// During a request.

test "a removal loses at most two comparisons an item of a request, and an unchanged listing none" {
  two_runs = List.filled_by(300, at => at % 150)
  keys = each(random_keys(300, 300, 9), two_runs, Folder.in_order.keys(300))
  (start, size) = each((0, 255), (0, 10), (150, 1))
  var unbroken = Sorter(300), questions = List<(Index, Index)>()
  _ = unbroken.page(start, size, (a, b) => {
    questions.push((a, b))
    by_keys(keys, a, b)
  })

  whole_cost = questions.size
  for patience in 0..whole_cost by 23 {
    var earlier = Sorter(300)
    expect attempt_page(edit earlier, start, size, patience, (a, b) => by_keys(keys, a, b)) is none

    // If a split is in progress, the second item of the interrupted pair is its pivot.
    (first, second) = questions[patience]
    for gone in [first, second] {
      var listing = unchanged(keys)
      listing.remove(gone)
      var shorter = earlier.refresh(listing.old_indexes)
      expect patience + cost_of_page(edit shorter, start, size, listing.keys)
        <= whole_cost + 2 * 300
    }

    var sorter = earlier.refresh(unchanged(keys).old_indexes)
    expect patience + cost_of_page(edit sorter, start, size, keys) == whole_cost
    expect patience + cost_of_page(edit earlier, start, size, keys) == whole_cost
  }
}

test "dropping each file that can't be read doesn't start a page again" {
  var keys = random_keys(3000, 3000, 10), sorter = Sorter(3000), cost = 0
  loop {
    page = sorter.page(0, 20, (a, b) => {
      if keys[a] % 100 == 0 or keys[b] % 100 == 0 { return Reply { error: 5 } }
      cost += 1
      by_keys(keys, a, b)
    }) catch :interrupted(stop) {
      var listing = unchanged(keys)
      listing.remove(if keys[stop.first] % 100 == 0 { stop.first } else { stop.second })
      (sorter, keys) = (sorter.refresh(listing.old_indexes), listing.keys)
      continue
    }

    expect keys.size < 2990 and page == plain_order(keys)[..20] and cost <= 4000
    return
  }
}
