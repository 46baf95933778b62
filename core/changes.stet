// How a new listing differs from the old one.

import ./ordering { Index, Keys, are_split, is_run, key_of, precedes }
import ./ranks { has_each_index_once }

// Stands for an item that the other listing doesn't have.
pub const absent = -1

// The old indexes exist and all differ, with -1 anywhere among them.
pub spec fn is_listing(old_indexes: [Int], old_count: Int) -> Bool {
  every index, was in old_indexes {
    was == -1
      or (0 <= was < old_count and every earlier in 0..index { old_indexes[earlier] != was })
  }
}

pub fn is_unchanged(old_indexes: [Int], old_count: Size) -> Bool {
  old_indexes.size == old_count and every index, was in old_indexes { was == index }
}

// No item has moved, so a tie between two kept items goes the same way in both listings.
pub spec fn rises(old_indexes: [Int]) -> Bool {
  every index, was in old_indexes {
    was == -1 or every earlier in 0..index { old_indexes[earlier] < was }
  }
}

// Every change was declared: each item that was kept has the key that it had.
pub spec fn keeps_keys(old_indexes: [Int], old_keys: Keys, keys: Keys) -> Bool {
  every index, was in old_indexes { was == -1 or key_of(index, keys) == key_of(was, old_keys) }
}

pub spec fn are_new_items(items: [Index], old_indexes: [Int]) -> Bool {
  every index: Index {
    items.count_of(index) == if old_indexes.get(index) == -1 { 1 } else { 0 }
  }
}

// Each list has an entry for every item of one listing, which is its index in the other.
pub type Changes {
  pub readonly old_indexes: [Int],
  new_indexes: List<Int>,
  pub readonly moves_any: Bool,
}
  claim @moves_any or rises(@old_indexes)
  claim is_listing(@old_indexes, @new_indexes.size) and @old_indexes.size <= Size.max_items()
  claim every index, was in @old_indexes { was == absent or @new_indexes.get(was) == index }
  claim every was, index in @new_indexes { index == absent or @old_indexes.get(index) == was }

pub fn Changes.count(self) -> Size { @old_indexes.size }

pub fn Changes.old_count(self) -> Size { @new_indexes.size }

pub spec fn Changes.is_kept(self, index: Index) -> Bool {
  index < @old_indexes.size and @old_indexes[index] != absent
}

// This only means something for an item that was kept.
pub spec fn Changes.old_index(self, index: Index) -> Index {
  if @is_kept(index) { Index(@old_indexes[index]) } else { 0 }
}

// Every two kept items are in the same order by both lists of keys.
pub spec fn Changes.keeps(self, old_keys: Keys, keys: Keys) -> Bool {
  every a: Index {
    every b: Index {
      if @is_kept(a) and @is_kept(b) {
        precedes(a, b, keys) == precedes(@old_index(a), @old_index(b), old_keys)
      }
    }
  }
}

pub proof fn Changes.same_keys_keep_the_order(self) {
  require rises(@old_indexes)
  claim every old_keys: Keys {
    every keys: Keys {
      if keeps_keys(@old_indexes, old_keys, keys) { @keeps(old_keys, keys) }
    }
  }
}

pub spec fn Changes.came_from(self, old_items: [Index], items: [Index]) -> Bool {
  every item in items { @is_kept(item) and old_items.has(@old_index(item)) }
}

// `items` are just the ones that were kept of `old_items`, by their new indexes, in any order.
pub spec fn Changes.carries(self, old_items: [Index], items: [Index]) -> Bool {
  claim if result { @came_from(old_items, items) }

  items.size <= old_items.size and every index: Index {
    items.count_of(index) == if @is_kept(index) { old_items.count_of(@old_index(index)) } else { 0 }
  }
}

pub proof fn Changes.split_is_kept(
  self,
  old_earlier: [Index],
  old_later: [Index],
  earlier: [Index],
  later: [Index],
) {
  require @came_from(old_earlier, earlier), @came_from(old_later, later)
  claim every old_keys: Keys {
    every keys: Keys {
      if @keeps(old_keys, keys) and are_split(old_earlier, old_later, old_keys) {
        are_split(earlier, later, keys)
      }
    }
  }
}

pub proof fn Changes.listing_is_whole(self, old_items: [Index], kept: [Index], arrivals: [Index]) {
  require has_each_index_once(old_items, @old_count())
  require @carries(old_items, kept), are_new_items(arrivals, @old_indexes)
  claim has_each_index_once(kept + arrivals, @old_indexes.size)

  ranks.counts_give_the_size(kept + arrivals, @old_indexes.size)
}

// Returns none if the list isn't one that a refresh takes.
pub fn Changes.of(old_indexes: [Int], old_count: Size) -> Changes? {
  claim (result is not none) == is_listing(old_indexes, old_count)
  claim if result is some(changes) {
    changes.old_indexes == old_indexes and changes.old_count() == old_count
  }

  var new_indexes = List.filled(old_count, absent), latest = absent, moves_any = false
  for index, was in old_indexes {
    invariant latest >= absent
      and if not moves_any {
        rises(old_indexes[..index]) and every earlier in 0..index { old_indexes[earlier] <= latest }
      }

    if was == absent { continue }
    if new_indexes.get(was) != absent { return none }
    if was < latest { moves_any = true }
    new_indexes[was] = index
    latest = was
  }

  Changes { old_indexes, new_indexes, moves_any }
}

// Returns the items that are new or have changed, in the order of the listing.
pub fn Changes.new_items(self) -> List<Index> {
  claim are_new_items(result, @old_indexes)

  var items = List<Index>()
  for index, was in @old_indexes {
    if was == absent { items.push(index) }
  }

  items
}

// Returns none if the item is gone.
pub fn Changes.new_index(self, old_index: Index) -> Index? {
  claim every index: Index {
    (result == index) == (@is_kept(index) and @old_index(index) == old_index)
  }

  Index.of(try @new_indexes.get(old_index))
}

// Returns the new indexes of the items that were kept, in the same order.
pub fn Changes.carry(self, old_items: [Index]) -> List<Index> {
  claim @carries(old_items, result)
  claim every old_keys: Keys {
    every keys: Keys {
      if @keeps(old_keys, keys) and is_run(old_items, old_keys) { is_run(result, keys) }
    }
  }

  var items = List<Index>()
  items.reserve(old_items.size)
  for old_item in old_items {
    if @new_index(old_item) is some(item) { items.push(item) }
  }

  items
}
