// Plain versions of the rules, to judge the library by. They call none of its code.

import ../../core/audit { Finding }
import ../../core/ordering { Index }
import ./callbacks { Signs }

// The plain version: each item goes in front of the first earlier one that's greater.
pub fn plain_order(keys: [Int]) -> List<Index> {
  var order = List<Index>()
  for index, key in keys {
    order.insert(order.find_where(earlier => keys[earlier] > key) else order.size, index)
  }

  order
}

pub fn lists_each_index(order: [Index], count: Size) -> Bool {
  order.sorted() == List.filled_by(count, index => Index(index))
}

// What each new item may cost after a finished sort.
pub fn allowance(count: Int) -> Int {
  var bits = 0
  while (1 << bits) < count { bits += 1 }
  3 * bits
}

// The plain version of a check: the answers have to match how many items each one is above.
pub fn is_consistent(signs: Signs) -> Bool {
  above = signs.map(row => row.count(sign => sign > 0))
  every a in 0..signs.size {
    every b in 0..signs.size { signs[a][b] == (above[a] - above[b]).sign() }
  }
}

// The plain version of a shorter check: each stretch that it spans is in order, and is consistent
// when the first item is added to it.
pub fn is_sound_within(reach: Int, order: [Index], signs: Signs) -> Bool {
  every from in 0..order.size {
    stretch = order[from..].first_items(reach + 1)
    items = order[..1] + stretch
    is_consistent(items.map(a => items.map(b => signs[a][b])))
      and every b in stretch[1..] { (signs[order[from]][b], order[from]) < (0, b) }
  }
}

// What a check has to ask, if it meets no contradiction.
pub fn questions_due(reach: Int, order: [Index]) -> Set<(Index, Index)> {
  var due = Set<(Index, Index)>()
  for from, a in order {
    for to, b in order {
      if a != b and (min(from, to) == 0 or (from - to).abs() <= reach) { due.add((a, b)) }
    }
  }

  due
}

pub fn is_real_circle(finding: Finding, signs: Signs) -> Bool {
  :circular(links) = finding else return false
  given = links.map(link => signs[link.first][link.second])
  links.map(link => Int(link.relation) - 1) == given
    and given.has(-1) != given.has(1)
    and every at, link in links { link.second == links[(at + 1) % links.size].first }
}

pub fn is_real_evidence(finding: Finding, order: [Index], signs: Signs) -> Bool {
  :misplaced(pair) = finding else return is_real_circle(finding, signs)
  at = order.find(pair.first) else return false
  sign = signs[pair.first][pair.second]
  order.get(at + 1) == pair.second
    and Int(pair.relation) - 1 == sign
    and (sign, pair.first) > (0, pair.second)
}
