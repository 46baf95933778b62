// Decides whether to sort a block or split it, and where. These choices only affect how many
// comparisons are made, and never the order.

import random
import ./ordering { Run }

// The ranks `from..to`, counted from the start of a block or a subtree.
pub data Span { from: Size, to: Size }

// The ranks in each side of a split, counted from the start of that side.
pub fn Span.before(self, cut: Size) -> Span { Span { from: min(@from, cut), to: min(@to, cut) } }

pub fn Span.after(self, cut: Size) -> Span {
  Span { from: max(@from - cut, 0), to: max(@to - cut, 0) }
}

// Splitting a block this small saves next to nothing.
const small_size = 12

// A block's `bad_splits` are the splits above it that left it most of their items. An aimed split
// is meant to be one, so aiming stops early, or scrolling would take a pass for every page. Only
// bad luck or a hostile callback reaches the second limit, which keeps the cost to O(n log n).
const max_aimed_splits = 2
pub const max_bad_splits = 5

pub fn is_bad_split(side_size: Size, whole_size: Size) -> Bool { 8 * side_size > 7 * whole_size }

pub fn should_sort(size: Size, bad_splits: Size, wanted: Span) -> Bool {
  size <= small_size or bad_splits >= max_bad_splits or 4 * (wanted.to - wanted.from) >= 3 * size
}

// Merging new items uses any runs among them, but a page that breaks into a merge can waste a
// search at each level. It takes about this many items to make that a small cost for each.
const min_items_to_merge = 256

// For a block that was sorted before a refresh, returns which run to split at its middle, if any.
// That's a binary search for all the new items at once, which only goes as far as a request needs.
// A sample could cost far more than the new items may, unless they outnumber the run's.
pub fn run_to_halve(runs: [Run], size: Size, is_all_wanted: Bool) -> Size? {
  claim if result is some(at) { at < runs.size }

  longest = try runs.find_max_by(run => run.size)
  others = size - runs[longest].size
  if size <= 2 or others == 0 or 2 * others > size { return none }
  if is_all_wanted and others >= min_items_to_merge { none } else { longest }
}

// About how many comparisons a binary search takes, which is ⌈log₂ size⌉.
pub fn search_cost(size: Size) -> Int { 64 - u64(max(size - 1, 0)).leading_zeros() }

// About how many it takes to sort the sample of a block.
pub fn sample_cost(size: Size) -> Int { size.isqrt() * search_cost(size.isqrt()) }

// Whether one pass over the listing has to stand in for placing that many items. Placing one may
// take three searches, and all the moves together may only take one comparison for each item.
pub fn should_regroup(placings: Int, count: Size) -> Bool {
  claim if result { placings > 0 }

  count > 1 and placings > count / (3 * search_cost(count))
}

// Returns about √size rising positions. Each is jittered within its stretch, so that a pattern in
// the items can't line up with them. The seed is fixed for each attempt, so that a run can be
// repeated.
pub fn sample_positions(size: Size, attempt: u8 = 0) -> List<Size> {
  require size > 0
  claim result.size == size.isqrt() and every position in result { position < size }

  count = size.isqrt()
  stretch = size / count
  var rng = random.new(size + attempt)
  List.filled_by(count, at => Size(at * stretch + rng.below(stretch)))
}

// Returns which item of the sorted sample to split at. As in Floyd and Rivest's selection, it aims
// just beyond the wanted ranks, so that they probably land in a small block.
pub fn pivot_position(sample_size: Size, size: Size, bad_splits: Size, wanted: Span) -> Size {
  require sample_size > 0, size > 0, wanted.from <= size
  claim result < sample_size

  middle = sample_size / 2
  if bad_splits >= max_aimed_splits { return middle }

  stretch = size.ceil_div(sample_size)
  from_start = with_margin(wanted.to.ceil_div(stretch))
  from_end = with_margin((size - wanted.from).ceil_div(stretch))
  if from_start < middle { return from_start }
  if from_end < middle { sample_size - 1 - from_end } else { middle }
}

// Adds about one and a half standard deviations to an expected number of sampled items.
fn with_margin(expected: Size) -> Int { expected + (2 * expected).isqrt() }

// Returns where to cut the blocks `low..=high`, given the rank that each starts at. It goes by
// their sizes, since a new item most likely belongs in a large block.
pub fn middle_cut(starts: [Size], low: Size, high: Size) -> Size {
  require low < high < starts.size - 1
  claim low < result <= high

  middle = (starts[low] + starts[high + 1]) / 2
  low + 1 + starts[low + 1..high].partition_point(start => start < middle)
}
