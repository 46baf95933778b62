// What the steps need of a list of items, beyond its own methods.

import ./ordering { Index }

// Removes the items that are wanted, and returns them.
pub fn take_where(edit items: List<Index>, is_wanted: pure fn(Index) -> Bool) -> List<Index> {
  claim is_permutation(result + items, old items)
  claim every item in result { is_wanted(item) }

  taken = items.filter(is_wanted)
  items.retain(item => not is_wanted(item))
  taken
}
