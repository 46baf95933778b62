// What the steps need of a list of items, beyond its own methods.

import ./ordering

// Removes the items that are wanted, and returns them.
pub fn take_where(
  edit items: List<ordering.Index>,
  is_wanted: pure fn(ordering.Index) -> Bool,
) -> List<ordering.Index> {
  claim is_permutation(result + items, old items)
  claim every item in result { is_wanted(item) }

  taken = items.filter(is_wanted)
  items.retain(item => not is_wanted(item))
  taken
}
