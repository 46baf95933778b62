// What a refresh keeps of a tree: its blocks and runs in a row, without the splits above them. The
// tree that's built from this is balanced, so no number of refreshes makes one deep.

import ./block { Block }
import ./bounds { Bounds, End }
import ./changes { Changes }
import ./ordering { Index, Keys, are_split }
import ./tree { Tree, height_limit }

// Each part's items come before the next one's. Nothing is known about the `arrivals`.
pub data Layout { parts: List<Box<Block>> = [], arrivals: List<Index> = [] }

pub spec fn items_of(parts: [Box<Block>]) -> [Index] { parts.flat_map(part => part.items()) }

pub spec fn are_in_order(parts: [Box<Block>], keys: Keys) -> Bool {
  (every part in parts { part.fits(keys) }) and every j in 0..parts.size {
    every i in 0..j { are_split(parts[i].items(), parts[j].items(), keys) }
  }
}

proof fn parts_are_split(parts: [Box<Block>], cut: Size) {
  require cut <= parts.size
  claim items_of(parts) == items_of(parts[..cut]) + items_of(parts[cut..])
  claim every keys: Keys {
    if are_in_order(parts, keys) {
      are_in_order(parts[..cut], keys) and are_in_order(parts[cut..], keys)
    }
  }

  claim every keys: Keys {
    if are_in_order(parts, keys) {
      are_split(items_of(parts[..cut]), items_of(parts[cut..]), keys)
    }
  }
}

proof fn items_around(parts: [Box<Block>], at: Size) {
  require at < parts.size
  claim items_of(parts) == items_of(parts[..at]) + parts[at].items() + items_of(parts[at + 1..])
}

proof fn part_follows_the_earlier(parts: [Box<Block>], at: Size) {
  require at < parts.size
  claim every keys: Keys {
    if are_in_order(parts, keys) { are_split(items_of(parts[..at]), parts[at].items(), keys) }
  }
}

// The item comes after the parts below `low`, and before those above `high`.
pub spec fn belongs_in(low: Int, high: Int, item: Index, parts: [Box<Block>], keys: Keys) -> Bool {
  every at, part in parts {
    (if at < low { End.greatest.is_at(item, part.items(), keys) })
      and if at > high { End.least.is_at(item, part.items(), keys) }
  }
}

pub spec fn Layout.items(self) -> [Index] { items_of(@parts) + @arrivals }

pub spec fn Layout.is_valid(self) -> Bool {
  every part in @parts { part.size > 0 and part.has_its_bounds() }
}

pub spec fn Layout.fits(self, keys: Keys) -> Bool { are_in_order(@parts, keys) }

fn size_of(parts: [Box<Block>]) -> Size {
  proved require items_of(parts).size <= Size.max_items()
  claim result == items_of(parts).size

  var size: Size = 0
  for at, part in parts {
    invariant size == items_of(parts[..at]).size

    size += part.size
  }

  size
}

pub fn Layout.of(take block: Block) -> Layout {
  proved require block.has_its_bounds()
  claim result.is_valid() and result.items() == (old block).items() and result.arrivals.is_empty()
  claim every keys: Keys {
    if (old block).fits(keys) { result.fits(keys) }
  }

  if block.size == 0 { Layout {} } else { Layout { parts: [Box.of(block)] } }
}

pub fn Layout.append(edit self, take later: Layout) {
  claim if (old self).is_valid() and (old later).is_valid() { @is_valid() }
  claim items_of(@parts) == items_of(old @parts) + items_of(old later.parts)
  claim @arrivals == old @arrivals + old later.arrivals
  claim every keys: Keys {
    if (old self).fits(keys)
        and (old later).fits(keys)
        and are_split(items_of(old @parts), items_of(old later.parts), keys) {
      @fits(keys)
    }
  }

  @parts.append(take later.parts)
  @arrivals.append(take later.arrivals)
}

// Returns the items that were kept, by their new indexes.
pub fn Layout.carried(self, changes: Changes) -> Layout {
  claim changes.carries(@items(), result.items()) and result.is_valid()
  claim changes.came_from(items_of(@parts), items_of(result.parts))
  claim every old_keys: Keys {
    every keys: Keys {
      if changes.keeps(old_keys, keys) and @fits(old_keys) { result.fits(keys) }
    }
  }

  var layout = Layout { arrivals: changes.carry(@arrivals) }
  for at, part in @parts {
    invariant layout.is_valid() and changes.carries(@arrivals, layout.arrivals)
    invariant changes.carries(items_of(@parts[..at]), items_of(layout.parts))
    invariant every old_keys: Keys {
      every keys: Keys {
        if changes.keeps(old_keys, keys) and @fits(old_keys) { layout.fits(keys) }
      }
    }

    later = Layout.of(part.carried(changes))
    prove items_of(@parts[..at + 1]) == items_of(@parts[..at]) + part.items()
    prove changes.carries(part.items(), items_of(later.parts))
    proof part_follows_the_earlier(@parts, at)
    proof changes.split_is_kept(
      items_of(@parts[..at]),
      part.items(),
      items_of(layout.parts),
      items_of(later.parts),
    )
    layout.append(later)
  }

  layout
}

// Moves the last arrival into a part. It's known to be within `passed`.
pub fn Layout.place(edit self, part: Size, passed: Bounds) {
  require part < @parts.size, not @arrivals.is_empty()
  proved require @is_valid() and @items().size <= Size.max_items()
  spec placed = (old @arrivals)[old @arrivals.size - 1]
  claim @is_valid() and is_permutation(@items(), (old self).items())
  claim @parts.size == old @parts.size and @arrivals.size == old @arrivals.size - 1
  claim every keys: Keys {
    if (old self).fits(keys)
        and passed.fits([placed], keys)
        and belongs_in(part, part, placed, old @parts, keys) {
      @fits(keys)
    }
  }

  proof items_around(@parts, part)
  item = @arrivals.remove(@arrivals.size - 1)
  @parts[part].add(item, passed)
  proof items_around(@parts, part)
  prove identical(@parts[..part], (old @parts)[..part])
  prove identical(@parts[part + 1..], (old @parts)[part + 1..])
  prove is_permutation(items_of(@parts), items_of(old @parts) + [item])
}

pub fn Layout.set_bound(edit self, part: Size, end: End, item: Index) {
  require part < @parts.size
  proved require @is_valid() and @parts[part].items().has(item)
  claim @is_valid() and @items() == (old self).items() and @arrivals == old @arrivals
  claim @parts.size == old @parts.size
    and every at, each in @parts { each.items() == (old @parts)[at].items() }
  claim every keys: Keys {
    if (old self).fits(keys) and end.is_at(item, (old @parts)[part].items(), keys) { @fits(keys) }
  }

  @parts[part].set_bound(end, item)
}

// Returns a balanced tree, in which the parts whose order is known are settled.
pub fn balanced_tree(take parts: List<Box<Block>>) -> Tree {
  proved require items_of(parts).size <= Size.max_items()

  take_parts_from(0, edit parts)
}

fn take_parts_from(from: Size, edit parts: List<Box<Block>>) -> Tree {
  require from <= parts.size
  proved require items_of(parts[from..]).size <= Size.max_items()
  decreases parts.size - from
  spec taken = (old parts)[from..]
  claim identical(parts, (old parts)[..from])
  claim result.is_valid() and is_permutation(result.items(), items_of(taken))
  claim result.max_height() <= height_limit(taken.size, items_of(taken).size)
  claim every keys: Keys {
    if are_in_order(taken, keys) { result.fits(keys) }
  }

  if from == parts.size { return :sorted([]) }
  if from + 1 == parts.size { return refreshed_leaf(parts.remove(from)) }

  middle = (from + parts.size) / 2
  proof parts_are_split(taken, middle - from)
  cut = size_of(parts[from..middle])
  after = take_parts_from(middle, edit parts)
  Tree.pair(cut, take_parts_from(from, edit parts), after)
}

// Returns a tree of just this block, which first looks whether the new listing has it in order.
pub fn refreshed_leaf(take block: Block) -> Tree {
  claim result.is_valid() and is_permutation(result.items(), (old block).items())
  claim result.max_height() <= (old block).splits_left()
  claim every keys: Keys {
    if (old block).fits(keys) { result.fits(keys) }
  }

  block.follow_listing()
  Tree.leaf(block)
}
