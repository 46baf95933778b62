// Decides what to do about items that have moved in the listing. A move changes no item's key, but
// ties go by the listing, so a moved item may belong on the other side of its equals.

import ./block { Block }
import ./changes { Changes, absent, rises }
import ./ordering { Index }
import ./strategy
import ./tree { Tree }

// A few moves at a time can add up to many, which one pass would serve better. But a tree forgets
// where its moved items were. So if it had just one run, that's kept here with them still in it,
// until a request begins to place them. It's otherwise empty, and only ever affects the cost.
pub data PendingMoves { earlier_order: List<Index> = [] }

pub fn PendingMoves.is_empty(self) -> Bool { @earlier_order.is_empty() }

pub type Plan =
  // A few moved items are placed like new ones.
  | one_by_one(PendingMoves)
  // Many take one pass over the order that they had, which is given by their new indexes.
  | one_pass(List<Index>)

// `unmoved` is the same listing as `changes`, with each moved item counted as new.
pub fn plan(tree: Tree, pending: PendingMoves, changes: Changes, unmoved: Changes) -> Plan {
  claim if result is :one_pass(order) {
    order.size > 0 and every item in order { item < changes.count() }
  }

  var known = List<Index>()
  list_known_order(tree, edit known)
  order = changes.carry(if pending.is_empty() { known[..] } else { pending.earlier_order[..] })
  staying = known.count(item => unmoved.new_index(item) is not none)

  // A pass saves placing the moved items of that order, but forgets all about the items outside it.
  has_one_run = knows_only_one_run(tree)
  forgotten = if has_one_run {
    0
  } else {
    unmoved.old_indexes.count(was => was != absent) - staying
  }

  if strategy.should_regroup(order.size - staying - forgotten, changes.count()) {
    return :one_pass(order)
  }

  :one_by_one(if has_one_run { PendingMoves { earlier_order: order } } else { PendingMoves {} })
}

// Adds the longest run of each block to `out`, so that together they make one run.
fn list_known_order(tree: Tree, edit out: List<Index>) {
  match tree {
    :open(block) => list_longest_run(block, edit out)
    :sorted(run) => out.extend(run)
    :placing(placing) => for block in placing.layout.blocks { list_longest_run(block, edit out) }
    :split(_, before, after) => {
      list_known_order(before, edit out)
      list_known_order(after, edit out)
    }
  }
}

fn list_longest_run(block: Block, edit out: List<Index>) {
  block.lend_runs(runs => if runs.max_by(run => run.size) is some(longest) { out.extend(longest) })
}

// Whether that run is all that it knows, apart from a step in progress.
pub fn knows_only_one_run(tree: Tree) -> Bool {
  tree is :sorted(_) or (tree is :open(block) and block.lend_runs(runs => runs.size <= 1))
}

// Returns the list with -1 for each moved item. Those are the fewest that have to be taken out for
// the other old indexes to rise, which patience sorting finds.
pub fn without_moves(old_indexes: [Int]) -> List<Int> {
  claim result.size == old_indexes.size and rises(result)
  claim every index, was in result { was == absent or was == old_indexes[index] }

  // An item's depth is the most that rise before it. `lowest` has the least old index at each
  // depth.
  var depths = List.filled(old_indexes.size, 0), lowest = List<Int>()
  for index, was in old_indexes {
    if was == absent { continue }
    depth = lowest.partition_point(other => other < was)
    if depth == lowest.size { lowest.push(was) } else { lowest[depth] = was }
    depths[index] = depth
  }

  var rising = List.filled(old_indexes.size, absent)
  var wanted_depth = lowest.size - 1, next = Int.max_value()
  for index, was in reverse old_indexes {
    invariant rises(rising) and every at, kept in rising {
      kept == absent or (at >= index and kept >= next and kept == old_indexes[at])
    }

    if absent < was < next and depths[index] == wanted_depth {
      rising[index] = was
      (wanted_depth, next) = (depths[index] - 1, was)
    }
  }

  rising
}
