// What a refresh keeps of a tree: its blocks and runs in a row, without the splits above them. The
// tree that's built from this is balanced, so no number of refreshes makes one deep.

import ./block { Block }
import ./bounds { Bounds }
import ./changes { Changes }
import ./ordering { Index, Keys, are_split }

// Each part's items come before the next one's. Nothing is known about the `arrivals`.
pub data Layout { parts: List<Block> = [], arrivals: List<Index> = [] }

pub spec fn items_of(parts: [Block]) -> [Index] { parts.flat_map(part => part.items()) }

pub spec fn are_in_order(parts: [Block], keys: Keys) -> Bool {
  (every part in parts { part.fits(keys) }) and every j in 0..parts.size {
    every i in 0..j { are_split(parts[i].items(), parts[j].items(), keys) }
  }
}

pub spec fn Layout.items(self) -> [Index] { items_of(@parts) + @arrivals }

pub spec fn Layout.is_valid(self) -> Bool {
  every part in @parts { part.size > 0 and part.has_its_bounds() }
}

pub spec fn Layout.fits(self, keys: Keys) -> Bool { are_in_order(@parts, keys) }

pub fn size_of(parts: [Block]) -> Size {
  proved require items_of(parts).size <= Size.max_items()
  claim result == items_of(parts).size

  var size: Size = 0
  for at, part in parts {
    invariant size == items_of(parts[..at]).size

    size += part.size
  }

  size
}

pub fn Layout.of(take block: Block) -> Layout {
  proved require block.has_its_bounds()
  claim result.is_valid() and result.items() == (old block).items() and result.arrivals.is_empty()
  claim every keys: Keys {
    if (old block).fits(keys) { result.fits(keys) }
  }

  if block.size == 0 { Layout {} } else { Layout { parts: [block] } }
}

pub fn Layout.append(edit self, take later: Layout) {
  claim if (old self).is_valid() and (old later).is_valid() { @is_valid() }
  claim is_permutation(@items(), (old self).items() + (old later).items())
  claim every keys: Keys {
    if (old self).fits(keys)
        and (old later).fits(keys)
        and are_split(items_of(old @parts), items_of(old later.parts), keys) {
      @fits(keys)
    }
  }

  @parts.append(take later.parts)
  @arrivals.append(take later.arrivals)
}

// Returns the items that were kept, by their new indexes.
pub fn Layout.carried(self, changes: Changes) -> Layout {
  claim changes.carries(@items(), result.items()) and result.is_valid()
  claim every old_keys: Keys {
    every keys: Keys {
      if changes.keeps(old_keys, keys) and @fits(old_keys) { result.fits(keys) }
    }
  }

  var layout = Layout { arrivals: changes.carry(@arrivals) }
  for part in @parts { layout.append(Layout.of(part.carried(changes))) }
  layout
}

// Moves the last arrival into a part. It's known to be within `passed`.
pub fn Layout.place(edit self, part: Size, passed: Bounds) {
  require part < @parts.size, not @arrivals.is_empty()

  item = @arrivals.remove(@arrivals.size - 1)
  @parts[part].add(item, passed)
}
