// What an item's rank is, and why a settled item is at its rank. Only claims use this.

import ./ordering { Index, Keys, is_run, precedes }
import ./tree { Tree }

pub spec fn has_each_index_once(order: [Index], count: Int) -> Bool {
  order.size == count and every index: Index {
    order.count_of(index) == if index < count { 1 } else { 0 }
  }
}

// Where a stable sort of `count` items puts an index, which is how many of them precede it.
pub spec fn rank_of(index: Int, count: Int, keys: Keys) -> Int {
  range_list(0, count).count(other => precedes(other, index, keys))
}

pub proof fn settled_items_are_at_their_ranks(tree: Tree, count: Size) {
  require tree.is_valid(), has_each_index_once(tree.items(), count)
  claim every rank in 0..count {
    if tree.is_settled(rank) {
      every keys: Keys {
        if tree.fits(keys) { rank_of(tree.items()[rank], count, keys) == rank }
      }
    }
  } by {
    prove every keys: Keys {
      if tree.fits(keys) { rank_of(tree.items()[rank], count, keys) == rank }
    } by {
      settled_item_is_at_its_rank(tree, count, rank, keys)
    }
  }
}

proof fn settled_item_is_at_its_rank(tree: Tree, count: Size, rank: Int, keys: Keys) {
  require tree.is_valid(), has_each_index_once(tree.items(), count)
  require tree.fits(keys), tree.is_settled(rank)
  claim rank_of(tree.items()[rank], count, keys) == rank

  items = tree.items()
  item = items[rank]
  settled_item_splits_the_rest(tree, rank, keys)

  // The items all differ, so each one in front of it precedes it.
  prove items[..rank].count(other => precedes(other, item, keys)) == rank

  // And none behind it does.
  prove items[rank..].count(other => precedes(other, item, keys)) == 0
  any_order_gives_the_rank(items, count, item, keys)
}

proof fn any_order_gives_the_rank(order: [Index], count: Size, index: Index, keys: Keys) {
  require has_each_index_once(order, count)
  claim order.count(other => precedes(other, index, keys)) == rank_of(index, count, keys)

  prove every other in order + range_list(0, count) {
    order.count_of(other) == range_list(0, count).count_of(other)
  } by {
    range_has_each_once(count, other)
  }

  prove is_permutation(order, range_list(0, count))
}

pub proof fn counts_give_the_size(order: [Index], count: Size) {
  require every index: Index {
    order.count_of(index) == if index < count { 1 } else { 0 }
  }

  claim has_each_index_once(order, count)

  prove every other in order + range_list(0, count) {
    order.count_of(other) == range_list(0, count).count_of(other)
  } by {
    range_has_each_once(count, other)
  }

  prove is_permutation(order, range_list(0, count))
}

proof fn range_has_each_once(count: Size, index: Int) {
  claim range_list(0, count).count_of(index) == if 0 <= index < count { 1 } else { 0 }

  if count > 0 { range_has_each_once(count - 1, index) }
}

proof fn settled_item_splits_the_rest(tree: Tree, rank: Int, keys: Keys) {
  require tree.is_valid(), tree.fits(keys), tree.is_settled(rank)
  claim every at in 0..rank { not precedes(tree.items()[rank], tree.items()[at], keys) }
  claim every at in rank..tree.items().size {
    not precedes(tree.items()[at], tree.items()[rank], keys)
  }

  if tree is :split(cut, before, after) {
    if rank < cut {
      settled_item_splits_the_rest(before, rank, keys)
    } else {
      settled_item_splits_the_rest(after, rank - cut, keys)
    }
  }
}

// So no two indexes have the same rank.
pub proof fn ranks_follow_the_order(a: Index, b: Index, count: Size, keys: Keys) {
  require a < count
  claim if precedes(a, b, keys) { rank_of(a, count, keys) < rank_of(b, count, keys) }
}

pub proof fn ranked_items_are_a_run(order: [Index], count: Size) {
  require has_each_index_once(order, count)
  claim every keys: Keys {
    if (every rank, index in order { rank_of(index, count, keys) == rank }) { is_run(order, keys) }
  }
}
