// Decides what a refresh keeps when items have moved in the listing. A move changes no item's key,
// but ties go by the listing, so a moved item may belong on the other side of its equals.

import ./block { Block }
import ./changes { Changes, absent, is_listing, keeps_keys, new_items, rises }
import ./ordering { Index, Keys }
import ./ranks { has_each_index_once }
import ./regroup { Regroup }
import ./strategy
import ./tree { Tree }

// Returns the tree for a new listing, in which a few moved items are placed like new ones, and many
// take one pass over the order that they had.
//
// A few moves at a time can add up to many. So if the tree had just one run, this also returns that
// order with the moved items still in it, to be the next refresh's `earlier_order`. It's otherwise
// empty, and only ever affects the cost.
pub fn refresh(
  tree: Tree,
  earlier_order: [Index],
  changes: Changes,
  old_indexes: [Int],
) -> (Tree, List<Index>) {
  proved require has_each_index_once(tree.items(), changes.old_count())
  proved require changes.old_indexes == old_indexes
  claim result.0.is_valid() and has_each_index_once(result.0.items(), old_indexes.size)
  claim every old_keys: Keys {
    every keys: Keys {
      if keeps_keys(old_indexes, old_keys, keys) and tree.fits(old_keys) { result.0.fits(keys) }
    }
  }

  if tree is :open(block) and block.regroup()?.carried(changes, old_indexes) is some(regroup) {
    return (Tree(Block.of_regroup(regroup)), [])
  }

  if not changes.moves_any and earlier_order.is_empty() {
    // The old indexes rise, so even two kept items that tie are in the order that they were.
    proof changes.same_keys_keep_the_order()
    return (tree.refreshed(changes, new_items(old_indexes)), [])
  }

  rising = without_moves(old_indexes)
  unmoved = Changes.of(rising, changes.old_count()) else panic("it's part of a listing")
  arrivals = new_items(rising)

  var known = List<Index>()
  tree.list_known_order(edit known)
  order = changes.carry(if earlier_order.is_empty() { known[..] } else { earlier_order })
  staying = unmoved.carry(known).size

  // A pass saves placing the moved items of that order, but forgets all about the items outside it.
  has_one_run = tree.knows_only_one_run()
  forgotten = if has_one_run { 0 } else { old_indexes.size - arrivals.size - staying }
  if strategy.should_regroup(order.size - staying - forgotten, old_indexes.size) {
    return (Tree(Block.of_regroup(Regroup(order, old_indexes.size))), [])
  }

  proof unmoved.same_keys_keep_the_order()
  (tree.refreshed(unmoved, arrivals), if has_one_run { order } else { [] })
}

// Returns the list with -1 for each moved item. Those are the fewest that have to be taken out for
// the other old indexes to rise, which patience sorting finds.
fn without_moves(old_indexes: [Int]) -> List<Int> {
  claim result.size == old_indexes.size and rises(result)
  claim every index, was in result { was == absent or was == old_indexes[index] }

  // An item's depth is the most that rise before it. `lowest` has the least old index at each
  // depth.
  var depths = List.filled(old_indexes.size, 0), lowest = List<Int>()
  for index, was in old_indexes {
    if was == absent { continue }
    depth = lowest.partition_point(other => other < was)
    if depth == lowest.size { lowest.push(was) } else { lowest[depth] = was }
    depths[index] = depth
  }

  var rising = List.filled(old_indexes.size, absent)
  var wanted_depth = lowest.size - 1, next = Int.max_value()
  for index, was in reverse old_indexes {
    invariant rises(rising) and every at, kept in rising {
      kept == absent or (at >= index and kept >= next and kept == old_indexes[at])
    }

    if absent < was < next and depths[index] == wanted_depth {
      rising[index] = was
      (wanted_depth, next) = (depths[index] - 1, was)
    }
  }

  rising
}
