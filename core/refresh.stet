// Makes the tree for a listing that has changed. There are three ways, and the first that applies
// is taken:
//
// 1. A pass over moved items that was in progress goes on.
// 2. If many items have moved, such a pass begins. moves.stet decides that.
// 3. Each block is carried over without the items that are gone. The new items, and any that have
//    moved, wait for a request to place them.

import ./block { Block }
import ./changes { Changes, keeps_keys }
import ./layout { Layout, balanced_tree, items_of, refreshed_leaf }
import ./moves { PendingMoves }
import ./ordering { Keys }
import ./placing { Placing }
import ./ranks { has_each_index_once }
import ./regroup { Regroup }
import ./tree { Tree }

// Returns the new tree, and the moves that it has yet to place.
pub fn apply(tree: Tree, pending: PendingMoves, changes: Changes) -> (Tree, PendingMoves) {
  proved require has_each_index_once(tree.items(), changes.old_count())
  claim result.0.is_valid() and has_each_index_once(result.0.items(), changes.count())
  claim every old_keys: Keys {
    every keys: Keys {
      if keeps_keys(changes.old_indexes, old_keys, keys) and tree.fits(old_keys) {
        result.0.fits(keys)
      }
    }
  }

  if tree is :open(block) and block.regroup()?.carried(changes) is some(regroup) {
    return (Tree.leaf(Block.of_regroup(regroup)), PendingMoves {})
  }

  if not changes.moves_any and pending.is_empty() {
    // The old indexes rise, so even two kept items that tie are in the order that they were.
    proof changes.same_keys_keep_the_order()
    return (carried_tree(tree, changes), PendingMoves {})
  }

  // To `unmoved`, each moved item is one that was removed and one that's new.
  rising = moves.without_moves(changes.old_indexes)
  unmoved = Changes.of(rising, changes.old_count()) else panic("it's part of a listing")
  match moves.plan(tree, pending, changes, unmoved) {
    :one_pass(order) =>
      (Tree.leaf(Block.of_regroup(Regroup(order, changes.count()))), PendingMoves {})
    :one_by_one(still_pending) => {
      // Without the moved items, the old indexes rise here too.
      proof unmoved.same_keys_keep_the_order()
      (carried_tree(tree, unmoved), still_pending)
    }
  }
}

// Returns a tree of the items that were kept and those that are new, by their new indexes.
fn carried_tree(tree: Tree, changes: Changes) -> Tree {
  proved require has_each_index_once(tree.items(), changes.old_count())
  claim result.is_valid() and has_each_index_once(result.items(), changes.count())
  claim every old_keys: Keys {
    every keys: Keys {
      if changes.keeps(old_keys, keys) and tree.fits(old_keys) { result.fits(keys) }
    }
  }

  arrivals = changes.new_items()
  var layout = kept_layout(tree, changes)
  proof changes.listing_is_whole(tree.items(), layout.items(), arrivals)
  layout.arrivals.append(arrivals)
  if layout.blocks.size > 1 {
    if layout.arrivals.is_empty() { return balanced_tree(take layout.blocks) }
    lead = if tree is :placing(placing) { placing.lead(changes) } else { none }
    return :placing(Box.of(Placing(layout, lead)))
  }

  // With no split to be placed among, the new items can go straight into the one block.
  var block = layout.blocks.pop() else Box.of(Block([]))
  block.add_all(layout.arrivals)
  refreshed_leaf(block)
}

// Returns the tree's blocks and runs in a row, with just the items that were kept.
fn kept_layout(tree: Tree, changes: Changes) -> Layout {
  claim changes.carries(tree.items(), result.items()) and result.is_valid()
  claim every old_keys: Keys {
    every keys: Keys {
      if changes.keeps(old_keys, keys) and tree.fits(old_keys) { result.fits(keys) }
    }
  }

  match tree {
    :open(block) => Layout.of(block.carried(changes))
    :placing(placing) => placing.layout.carried(changes)
    :sorted(run) => Layout.of(Block.of_run(changes.carry(run)))
    :split(_, before, after) => {
      var layout = kept_layout(before, changes)
      later = kept_layout(after, changes)
      proof changes.split_is_kept(
        before.items(),
        after.items(),
        items_of(layout.blocks),
        items_of(later.blocks),
      )
      layout.append(later)
      layout
    }
  }
}
