// Folders, each as a list of its items' keys, and the changes that are made to them.

import random

pub const the_four: List<Int> = [30, 10, 20, 10]

pub const the_five: List<Int> = [30, 10, 50, 20, 40]

pub fn random_keys(count: Size, spread: Int, seed: Int) -> List<Int> {
  var rng = random.new(seed)
  List.filled_by(count, _ => rng.below(spread))
}

// The ways in which a folder can be sorted already.
pub type Folder = in_order | reversed | all_equal | rising_with_ties

pub fn Folder.keys(self, count: Size) -> List<Int> {
  List.filled_by(count, at => match self {
    :in_order => at
    :reversed => -at
    :all_equal => 0
    :rising_with_ties => at / 3
  })
}

// A folder after some changes, and the list that tells a sorter of them.
pub data Listing { keys: List<Int>, old_indexes: List<Int> }

pub fn unchanged(keys: [Int]) -> Listing {
  Listing { keys, old_indexes: List.filled_by(keys.size, index => index) }
}

pub fn Listing.remove(edit self, index: Int) {
  _ = @keys.remove(index)
  _ = @old_indexes.remove(index)
}

pub fn Listing.insert(edit self, index: Int, key: Int) {
  @keys.insert(index, key)
  @old_indexes.insert(index, -1)
}

pub fn Listing.move(edit self, from: Int, to: Int) {
  @keys.insert(to, @keys.remove(from))
  @old_indexes.insert(to, @old_indexes.remove(from))
}

// Takes that many drawn items to drawn places.
pub fn Listing.move_drawn(edit self, moves: Int, seed: Int) {
  if @keys.is_empty() { return }
  var rng = random.stream(seed, 5)
  for _ in 0..moves { @move(rng.below(@keys.size), rng.below(@keys.size)) }
}

// Removes items and adds others, at drawn places and with drawn keys.
pub fn changed(keys: [Int], removed: Int, added: Int, spread: Int, seed: Int) -> Listing {
  var listing = unchanged(keys), rng = random.stream(seed, 3)
  for _ in 0..min(removed, keys.size) { listing.remove(rng.below(listing.keys.size)) }
  for _ in 0..added {
    listing.insert(rng.below(listing.keys.size + 1), rng.below(spread))
  }

  listing
}

// Returns an earlier folder's keys, and the list that makes `keys` of it. About `share` in 256 of
// the items are new, and that many of the others have been moved.
pub fn folder_before(keys: [Int], share: Int, moves: Int, seed: Int) -> (List<Int>, List<Int>) {
  var rng = random.new(seed), earlier = unchanged(keys)
  for index in reverse 0..keys.size {
    if rng.below(256) < share { earlier.remove(index) }
  }

  earlier.move_drawn(moves, seed)
  var old_indexes = List.filled(keys.size, -1)
  for was, index in earlier.old_indexes { old_indexes[index] = was }
  (earlier.keys, old_indexes)
}
