// Sorts items by a comparison that may be slow, fail or be canceled. The caller keeps the items,
// and compares them by index.

import ./core/callback { Interruption, Reply }
import ./core/merge_sort { MergeSort }
import ./core/ordering { Index }
import ./core/pile { Pile }

pub type Problem =
  // The callback returned an error. No work is lost, so make the same call again to go on.
  | interrupted(Interruption)
  // A number was out of range, and nothing was done.
  | out_of_range

// All that has been learned about the order of one list of items. If the items or the way that
// they're compared change, make a new one.
pub type Sorter { work: MergeSort }

// The most items that a List can hold.
const max_count = 1 << 48

// Returns a sorter for the items 0 to count - 1. It compares nothing yet.
export fn Sorter.new(count: Int) -> Sorter fails Problem {
  if not 0 <= count <= max_count { fail :out_of_range }
  Sorter { work: MergeSort(Pile.of(List.filled_by(count, index => Index(index)))) }
}

// Returns every index, in order.
export fn Sorter.sort(edit self, compare: fn(Index, Index) -> Reply) -> List<Index> fails Problem {
  while @work.question() is some(question) {
    @work.answer(callback.is_before(question, compare) catch stop { fail :interrupted(stop) })
  }

  (copy @work).into_run()
}
