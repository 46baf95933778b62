// A check can be trusted: it asks about each pair that's due, and what it reports is real.

import random
import ../core/audit { Finding }
import ../core/callback { Interruption, Reply }
import ../core/ordering { Index }
import ../lazysort { Sorter }
import ./helpers/callbacks { Signs, by_keys, canceled, signs_by_keys, spoiled_signs, wrapped_signs }
import ./helpers/folders { Folder, random_keys, unchanged }
import ./helpers/plain {
  is_consistent, is_real_circle, is_real_evidence, is_sound_within, questions_due,
}
import ./helpers/requests { attempt_check, sorted_by_keys }

// What it finds.

test "a check of every pair finds a real circle, exactly if there is one" {
  seed = each(0..300)
  signs = spoiled_signs(30, [0, 1, 3, 30, 300][seed % 5], seed)
  var sorter = Sorter(30)
  _ = sorter.page(seed % 37, 2, (a, b) => Reply { sign: signs[a][b] })
  finding = sorter.check(30, (a, b) => Reply { sign: signs[a][b] })
  expect if is_consistent(signs) { finding == :consistent } else { is_real_circle(finding, signs) }
}

test "every possible callback for three items is judged rightly" {
  code = each(0..729)
  var signs: Signs = List.filled(3, List.filled(3, 0))
  for at, (a, b) in [(0, 1), (1, 0), (0, 2), (2, 0), (1, 2), (2, 1)] {
    signs[a][b] = code / 3.pow(at) % 3 - 1
  }

  var sorter = Sorter(3)
  finding = sorter.check(2, (a, b) => Reply { sign: signs[a][b] })
  expect if is_consistent(signs) { finding == :consistent } else { is_real_circle(finding, signs) }
}

test "a check finds one changed answer, exactly if it contradicts the others that it asks for" {
  keys = [3, 1, 4, 1, 5, 9, 2, 6, 5]
  var sorter = Sorter(9), signs = signs_by_keys(keys)
  order = sorter.sort((a, b) => by_keys(keys, a, b))
  (from, to) = (each(0..9), each(0..9))
  if from == to { return }

  (first, second) = (order[from], order[to])
  signs[first][second] = (signs[first][second] + each(2, 3)) % 3 - 1
  if each(false, true) { signs[second][first] = -signs[first][second] }

  for reach in 1..=9 {
    finding = sorter.check(reach, (a, b) => Reply { sign: signs[a][b] })
    expect (finding == :consistent) == is_sound_within(reach, order, signs)
    if reach < (from - to).abs() { expect (finding == :consistent) == (min(from, to) > 0) }
    if finding != :consistent { expect is_real_evidence(finding, order, signs) }
  }
}

test "a first and last item that are each less than the other are a circle of two" {
  var sorter = Sorter(6), signs = signs_by_keys([0, 1, 2, 3, 4, 5])
  signs[5][0] = -1
  expect sorter.check(1, (a, b) => Reply { sign: signs[a][b] }) is :circular(links)
    and links.map(link => (link.first, link.relation, link.second))
      == [(0, :less, 5), (5, :less, 0)]
}

test "a reach of 1 finds the circle that a tolerance makes of three sizes" {
  sizes = [12, 6, 9]
  signs = sizes.map(a => sizes.map(b => if (a - b).abs() <= 4 { 0 } else { (a - b).sign() }))
  var sorter = Sorter(3)
  finding = sorter.check(1, (a, b) => Reply { sign: signs[a][b] })
  expect is_real_circle(finding, signs)
  expect finding is :circular(links) and links.size == 3
}

test "a difference that wraps is a circle, though every pair within reach agrees" {
  signs = wrapped_signs([2_000_000_000, 3_000_000_000, 4_000_000_000, 700_000_000])
  var sorter = Sorter(4)
  expect sorter.sort((a, b) => Reply { sign: signs[a][b] }) == [0, 1, 2, 3]

  finding = sorter.check(2, (a, b) => Reply { sign: signs[a][b] })
  expect is_real_circle(finding, signs)
  expect finding is :circular(links)
    and links.size == 3
    and links.any(link => (link.first, link.second) is (0, 3) | (3, 0))
  expect sorter.sort((a, b) => Reply { sign: signs[a][b] }) == [0, 1, 2, 3]
}

test "whatever the sizes, a short check passes a wrapped difference only if it's consistent" (
  count: u8,
  seed: Int,
) {
  largest = each(2_000_000_000, 3_000_000_000, 8_000_000_000)
  signs = wrapped_signs(random_keys(count, largest, seed))
  var sorter = Sorter(count)
  if each(false, true) {
    _ = sorter.page(count / 2, 2, (a, b) => Reply { sign: signs[a][b] })
  }

  is_sound = is_consistent(signs)
  for reach in 1..=3 {
    finding = sorter.check(reach, (a, b) => Reply { sign: signs[a][b] })
    expect if is_sound { finding == :consistent } else { is_real_circle(finding, signs) }
  }
}

test "an item that changed after a check is misplaced at the next, and stays where it was" {
  var sorter = Sorter(3)
  expect sorter.check(2, (a, b) => by_keys([10, 20, 30], a, b)) == :consistent
  expect sorter.check(2, (a, b) => by_keys([10, 99, 30], a, b)) is :misplaced(pair)
    and (pair.first, pair.second, pair.relation) == (1, 2, :greater)
  expect sorter.sort((_, _) => Reply { error: canceled }) == [0, 1, 2]
}

test "the first item of a sorted copy is compared with every other too" {
  signs = wrapped_signs([3_000_000_000, 2_000_000_000, 4_000_000_000, 700_000_000])
  var sorter = Sorter(4)
  _ = sorter.sort((a, b) => Reply { sign: a - b })
  expect signs[0][1] > 0  // These neighbors are misplaced, so the check goes on with a copy.
  expect is_real_circle(sorter.check(1, (a, b) => Reply { sign: signs[a][b] }), signs)
  expect sorter.sort((_, _) => Reply { error: canceled }) == [0, 1, 2, 3]
}

test "a circle through a new item is reported, and the order stays as it was sorted" {
  rock_paper_scissors: Signs = [[0, -1, 1], [1, 0, -1], [-1, 1, 0]]
  var sorter = sorted_by_keys([0, 1]).refresh([0, 1, -1])
  expect sorter.check(1, (a, b) => Reply { sign: rock_paper_scissors[a][b] }) is :circular(links)
    and links.map(link => (link.first, link.relation, link.second))
      == [(0, :less, 1), (1, :less, 2), (2, :less, 0)]
  expect sorter.sort((_, _) => Reply { error: canceled }) == [0, 1, 2]
}

// What it asks, and so what it can miss.

test "a consistent check asks each pair that's due once each way, and no others" {
  (count, reach, cost) =
    each((1000, 1, 3994), (1000, 2, 5988), (0, 1, 0), (1, 1, 0), (2, 1, 2), (6, 6, 30))
  var sorter = Sorter(count), asked = List<(Index, Index)>()
  order = sorter.sort((a, b) => Reply { sign: a - b })
  finding = sorter.check(reach, (a, b) => {
    asked.push((a, b))
    Reply { sign: a - b }
  })

  expect finding == :consistent and asked.size == cost
  expect asked.sorted() == questions_due(reach, order).keys().sorted()
}

test "a circle without the first item is missed until it's within reach" {
  var sorter = Sorter(6), signs = signs_by_keys([0, 1, 2, 3, 4, 5]), cost = 0
  (signs[5][1], signs[1][5]) = (-1, 1)
  _ = sorter.sort((a, b) => Reply { sign: signs[a][b] })
  finding = sorter.check(2, (a, b) => {
    cost += 1
    Reply { sign: signs[a][b] }
  })

  expect finding == :consistent and cost == 24
  expect is_real_circle(sorter.check(4, (a, b) => Reply { sign: signs[a][b] }), signs)
}

test "a circle through a tie with the first item is missed until its other two are within reach" {
  var sorter = Sorter(6), signs = signs_by_keys([0, 0, 0, 0, 0, 0])
  (signs[5][1], signs[1][5]) = (-1, 1)  // So 0 = 5, 5 < 1 and 1 = 0.
  expect sorter.check(3, (a, b) => Reply { sign: signs[a][b] }) == :consistent
  expect is_real_circle(sorter.check(4, (a, b) => Reply { sign: signs[a][b] }), signs)
}

// After an interruption.

test "a check that resumes with other reaches covers its last, and ignores no answer" {
  seed = each(0..1500)
  signs = spoiled_signs(10, seed % 4, seed)
  var sorter = Sorter(10), rng = random.stream(seed, 2), asked = List<(Index, Index)>(), longest = 0
  order = sorter.sort((a, b) => Reply { sign: signs[a][b] })
  loop {
    (reach, patience) = (1 + rng.below(6), rng.below(50))
    longest = max(longest, reach)
    finding = attempt_check(edit sorter, reach, patience, (a, b) => {
      asked.push((a, b))
      Reply { sign: signs[a][b] }
    }) else continue

    if finding == :consistent {
      expect is_sound_within(reach, order, signs)
      expect Set.of(asked).size == asked.size and asked.all(((a, b)) => asked.has((b, a)))
      expect Set.of(asked).has_all(questions_due(reach, order))
      expect questions_due(longest, order).has_all(Set.of(asked))
    } else {
      expect is_real_evidence(finding, order, signs) and not is_sound_within(longest, order, signs)
    }

    return
  }
}

test "a check that resumes with a shorter reach still reports the circle that it has met" {
  var sorter = Sorter(3)
  _ = sorter.sort((a, b) => Reply { sign: a - b })
  rock_paper_scissors: Signs = [[0, -1, 1], [1, 0, -1], [-1, 1, 0]]
  expect sorter.check(2, (a, b) => {
    Reply { sign: rock_paper_scissors[a][b], error: if (a, b) == (2, 0) { canceled } else { 0 } }
  }) fails :interrupted(_)

  finding = sorter.check(1, (a, b) => Reply { sign: rock_paper_scissors[a][b] })
  expect is_real_circle(finding, rock_paper_scissors)
}

test "a check that fails at the first and last items resumes, and repeats no answer" {
  (count, reach, next_reach, cost) = each((1000, 2, 2, 5988), (10, 1, 3, 60))
  error: i32 = each(5, canceled)
  last = Index(count - 1)
  var sorter = Sorter(count), asked = List<(Index, Index)>()
  order = sorter.sort((a, b) => Reply { sign: a - b })
  expect sorter.check(reach, (a, b) => {
    if (min(a, b), max(a, b)) == (0, last) { return Reply { error } }
    asked.push((a, b))
    Reply { sign: a - b }
  }) fails :interrupted(stop) and stop == Interruption { first: 0, second: last, error }

  resumed_at = asked.size
  finding = sorter.check(next_reach, (a, b) => {
    asked.push((a, b))
    Reply { sign: a - b }
  })

  expect finding == :consistent and asked.size == cost
  expect asked.sorted() == questions_due(next_reach, order).keys().sorted()

  // The same call starts with the pair that failed, and a longer reach with the pairs that it adds.
  expect asked[resumed_at] == if next_reach == reach { (0, last) } else { (1, 3) }
}

test "a refreshed sorter's first check starts afresh" {
  var earlier = sorted_by_keys(Folder.in_order.keys(1000))
  expect attempt_check(edit earlier, 1, 501, (a, b) => Reply { sign: a - b }) is none

  var sorter = earlier.refresh(List.filled_by(999, index => index))
  expect check_and_count(edit sorter, 1, Folder.in_order.keys(999)) == (:consistent, 3990)
}

test "an unchanged refresh starts a check again, though the old sorter's still resumes" {
  keys = Folder.in_order.keys(6)
  var earlier = sorted_by_keys(keys)
  expect attempt_check(edit earlier, 1, 7, (a, b) => by_keys(keys, a, b)) is none
  var sorter = earlier.refresh(unchanged(keys).old_indexes)
  expect check_and_count(edit sorter, 1, keys) == (:consistent, 18)
  expect check_and_count(edit earlier, 1, keys) == (:consistent, 11)
}

// Returns the finding, and how many comparisons it took.
fn check_and_count(edit sorter: Sorter, reach: Int, keys: [Int]) -> (Finding, Int) {
  var cost = 0
  finding = sorter.check(reach, (a, b) => {
    cost += 1
    by_keys(keys, a, b)
  })

  (finding, cost)
}
