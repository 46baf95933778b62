// What a refresh keeps of a tree: its blocks and runs in a row, without the splits above them. The
// tree that's built from this is balanced, so no number of refreshes makes one deep.

import ./block { Block }
import ./bounds { Bounds, End }
import ./changes { Changes }
import ./ordering { Index, Keys, are_split }
import ./tree { Tree, height_limit }

// Each block's items come before the next one's. Nothing is known about the `arrivals`.
pub data Layout { blocks: List<Box<Block>> = [], arrivals: List<Index> = [] }

pub spec fn items_of(blocks: [Box<Block>]) -> [Index] { blocks.flat_map(block => block.items()) }

pub spec fn are_in_order(blocks: [Box<Block>], keys: Keys) -> Bool {
  (every block in blocks { block.fits(keys) }) and every j in 0..blocks.size {
    every i in 0..j { are_split(blocks[i].items(), blocks[j].items(), keys) }
  }
}

proof fn blocks_are_split(blocks: [Box<Block>], cut: Size) {
  require cut <= blocks.size
  claim items_of(blocks) == items_of(blocks[..cut]) + items_of(blocks[cut..])
  claim every keys: Keys {
    if are_in_order(blocks, keys) {
      are_in_order(blocks[..cut], keys) and are_in_order(blocks[cut..], keys)
    }
  }

  claim every keys: Keys {
    if are_in_order(blocks, keys) {
      are_split(items_of(blocks[..cut]), items_of(blocks[cut..]), keys)
    }
  }
}

proof fn items_around(blocks: [Box<Block>], at: Size) {
  require at < blocks.size
  claim items_of(blocks) == items_of(blocks[..at]) + blocks[at].items() + items_of(blocks[at + 1..])
}

proof fn block_follows_the_earlier(blocks: [Box<Block>], at: Size) {
  require at < blocks.size
  claim every keys: Keys {
    if are_in_order(blocks, keys) { are_split(items_of(blocks[..at]), blocks[at].items(), keys) }
  }
}

// The item comes after the blocks below `low`, and before those above `high`.
pub spec fn belongs_in(low: Int, high: Int, item: Index, blocks: [Box<Block>], keys: Keys) -> Bool {
  every at, block in blocks {
    (if at < low { End.greatest.is_at(item, block.items(), keys) })
      and if at > high { End.least.is_at(item, block.items(), keys) }
  }
}

pub spec fn Layout.items(self) -> [Index] { items_of(@blocks) + @arrivals }

pub spec fn Layout.is_valid(self) -> Bool {
  every block in @blocks { block.size > 0 and block.has_its_bounds() }
}

pub spec fn Layout.fits(self, keys: Keys) -> Bool { are_in_order(@blocks, keys) }

fn size_of(blocks: [Box<Block>]) -> Size {
  proved require items_of(blocks).size <= Size.max_items()
  claim result == items_of(blocks).size

  var size: Size = 0
  for at, block in blocks {
    invariant size == items_of(blocks[..at]).size

    size += block.size
  }

  size
}

pub fn Layout.of(take block: Block) -> Layout {
  proved require block.has_its_bounds()
  claim result.is_valid() and result.items() == (old block).items() and result.arrivals.is_empty()
  claim every keys: Keys {
    if (old block).fits(keys) { result.fits(keys) }
  }

  if block.size == 0 { Layout {} } else { Layout { blocks: [Box.of(block)] } }
}

pub fn Layout.append(edit self, take later: Layout) {
  claim if (old self).is_valid() and (old later).is_valid() { @is_valid() }
  claim items_of(@blocks) == items_of(old @blocks) + items_of(old later.blocks)
  claim @arrivals == old @arrivals + old later.arrivals
  claim every keys: Keys {
    if (old self).fits(keys)
        and (old later).fits(keys)
        and are_split(items_of(old @blocks), items_of(old later.blocks), keys) {
      @fits(keys)
    }
  }

  @blocks.append(take later.blocks)
  @arrivals.append(take later.arrivals)
}

// Returns the items that were kept, by their new indexes.
pub fn Layout.carried(self, changes: Changes) -> Layout {
  claim changes.carries(@items(), result.items()) and result.is_valid()
  claim changes.came_from(items_of(@blocks), items_of(result.blocks))
  claim every old_keys: Keys {
    every keys: Keys {
      if changes.keeps(old_keys, keys) and @fits(old_keys) { result.fits(keys) }
    }
  }

  var layout = Layout { arrivals: changes.carry(@arrivals) }
  for at, block in @blocks {
    invariant layout.is_valid() and changes.carries(@arrivals, layout.arrivals)
    invariant changes.carries(items_of(@blocks[..at]), items_of(layout.blocks))

    later = Layout.of(block.carried(changes))
    proof block_follows_the_earlier(@blocks, at)
    proof changes.split_is_kept(
      items_of(@blocks[..at]),
      block.items(),
      items_of(layout.blocks),
      items_of(later.blocks),
    )
    layout.append(later)
  }

  layout
}

// Moves the last arrival into the block at this position. It's known to be within `passed`.
pub fn Layout.place(edit self, position: Size, passed: Bounds) {
  require position < @blocks.size, not @arrivals.is_empty()
  proved require @is_valid() and @items().size <= Size.max_items()
  spec placed = (old @arrivals)[old @arrivals.size - 1]
  claim @is_valid() and is_permutation(@items(), (old self).items())
  claim @blocks.size == old @blocks.size and @arrivals.size == old @arrivals.size - 1
  claim every keys: Keys {
    if (old self).fits(keys)
        and passed.fits([placed], keys)
        and belongs_in(position, position, placed, old @blocks, keys) {
      @fits(keys)
    }
  }

  proof items_around(@blocks, position)
  item = @arrivals.remove(@arrivals.size - 1)
  @blocks[position].add(item, passed)
  proof items_around(@blocks, position)
  prove identical(@blocks[..position], (old @blocks)[..position])
  prove identical(@blocks[position + 1..], (old @blocks)[position + 1..])
  prove is_permutation(items_of(@blocks), items_of(old @blocks) + [item])
}

pub fn Layout.set_bound(edit self, position: Size, end: End, item: Index) {
  require position < @blocks.size
  proved require @is_valid() and @blocks[position].items().has(item)
  claim @is_valid() and @items() == (old self).items() and @arrivals == old @arrivals
  claim @blocks.size == old @blocks.size
    and every at, each in @blocks { each.items() == (old @blocks)[at].items() }
  claim every keys: Keys {
    if (old self).fits(keys) and end.is_at(item, (old @blocks)[position].items(), keys) {
      @fits(keys)
    }
  }

  @blocks[position].set_bound(end, item)
}

// Returns a balanced tree, in which the blocks whose order is known are settled.
pub fn balanced_tree(take blocks: List<Box<Block>>) -> Tree {
  proved require items_of(blocks).size <= Size.max_items()

  take_blocks_from(0, edit blocks)
}

fn take_blocks_from(from: Size, edit blocks: List<Box<Block>>) -> Tree {
  require from <= blocks.size
  proved require items_of(blocks[from..]).size <= Size.max_items()
  decreases blocks.size - from
  spec taken = (old blocks)[from..]
  claim identical(blocks, (old blocks)[..from])
  claim result.is_valid() and is_permutation(result.items(), items_of(taken))
  claim result.max_height() <= height_limit(taken.size, items_of(taken).size)
  claim every keys: Keys {
    if are_in_order(taken, keys) { result.fits(keys) }
  }

  if from == blocks.size { return :sorted([]) }
  if from + 1 == blocks.size { return refreshed_leaf(blocks.remove(from)) }

  middle = (from + blocks.size) / 2
  proof blocks_are_split(taken, middle - from)
  cut = size_of(blocks[from..middle])
  after = take_blocks_from(middle, edit blocks)
  Tree.pair(cut, take_blocks_from(from, edit blocks), after)
}

// Returns a tree of just this block, which first looks whether the new listing has it in order.
pub fn refreshed_leaf(take block: Block) -> Tree {
  claim result.is_valid() and is_permutation(result.items(), (old block).items())
  claim result.max_height() <= (old block).splits_left()
  claim every keys: Keys {
    if (old block).fits(keys) { result.fits(keys) }
  }

  block.follow_listing()
  Tree.leaf(block)
}
