// Splits a pile into the items that come before a pivot and the rest, one comparison at a time.
// A run is cut by a binary search and stays in order, so what a sort has learned isn't lost.

import ./changes { Changes }
import ./effort { Effort }
import ./ordering { Index, Keys, Question, Run, are_split, is_run, is_true_answer, precedes }
import ./pile { Pile }

// Of the last run in `rest`, between `low` and `high` items come before the pivot.
pub type Partition {
  pub readonly pivot: Index,
  rest: Pile,
  before: Pile,
  after: Pile,
  low: Size,
  high: Size,
}
  claim @rest.has_no_empty_run() and @before.has_no_empty_run() and @after.has_no_empty_run()
  claim if @rest.runs.last() is some(run) { @low < @high <= run.size }

pub spec fn Partition.items(self) -> [Index] { @before.items() + @after.items() + @rest.items() }

pub spec fn Partition.fits(self, keys: Keys) -> Bool {
  @rest.fits(keys)
    and @before.fits(keys)
    and @after.fits(keys)
    and (every item in @before.items() { not precedes(@pivot, item, keys) })
    and (every item in @after.items() { not precedes(item, @pivot, keys) })
    and if @rest.runs.last() is some(run) {
      (every at in 0..@low { precedes(run[at], @pivot, keys) })
        and (every at in @high..run.size { not precedes(run[at], @pivot, keys) })
    }
}

pub spec fn Partition.effort(self) -> Effort {
  Effort { items: @rest.loose.size + @rest.runs.size, places: @high - @low }
}

pub fn Partition.new(take pile: Pile, pivot: Index) -> Partition {
  proved require pile.has_no_empty_run()
  claim result.items() == (old pile).items() and result.pivot == pivot
  claim every keys: Keys {
    if (old pile).fits(keys) { result.fits(keys) }
  }

  high = last_run_size(pile)
  Partition { pivot, rest: pile, before: Pile {}, after: Pile {}, low: 0, high }
}

// Splits at the middle item of one of the runs, which takes no comparisons to cut.
pub fn Partition.halving(take pile: Pile, at: Size) -> Partition {
  require at < pile.runs.size
  proved require pile.has_no_empty_run()
  claim is_permutation(result.items(), (old pile).items()) and result.items().has(result.pivot)
  claim every keys: Keys {
    if (old pile).fits(keys) { result.fits(keys) }
  }

  run = pile.runs.remove(at)
  middle = run.size / 2
  var before = Pile {}, after = Pile {}
  before.add_run(run[..middle])
  after.add_run(run[middle..])
  high = last_run_size(pile)
  Partition { pivot: run[middle], rest: pile, before, after, low: 0, high }
}

fn last_run_size(pile: Pile) -> Size { pile.runs.last()?.size else 0 }

pub fn Partition.is_done(self) -> Bool { @rest.loose.is_empty() and @rest.runs.is_empty() }

// How many loose items it has put on their sides.
pub fn Partition.progress(self) -> Int { @before.loose.size + @after.loose.size }

// Returns none once the partition is done. One question may compare the pivot with itself.
pub fn Partition.question(self) -> Question? {
  claim (result is none) == @is_done()
  claim if result is some(question) { @items().has(question.first) and question.second == @pivot }

  if @rest.loose.last() is some(item) { return Question { first: item, second: @pivot } }
  run = try @rest.runs.last()
  Question { first: run[(@low + @high) / 2], second: @pivot }
}

pub fn Partition.answer(edit self, is_before: Bool) {
  require not @is_done()
  claim @effort().is_less((old self).effort())
  claim is_permutation(@items(), (old self).items()) and @pivot == old @pivot
  claim every keys: Keys {
    if (old self).fits(keys) and is_true_answer((old self).question(), is_before, keys) {
      @fits(keys)
    }
  }

  if not @rest.loose.is_empty() {
    item = @rest.take_loose()
    if is_before { @before.loose.push(item) } else { @after.loose.push(item) }
    return
  }

  middle = (@low + @high) / 2
  (low, high) = if is_before { (middle + 1, @high) } else { (@low, middle) }
  if low == high { @cut_run(low) } else { (@low, @high) = (low, high) }
}

spec fn Partition.is_cut(self, position: Int, keys: Keys) -> Bool {
  run = @rest.runs.last() else return false
  every at in 0..run.size { precedes(run[at], @pivot, keys) == (at < position) }
}

fn Partition.cut_run(edit self, position: Size) {
  require @rest.runs.last() is some(last) and position <= last.size
  claim is_permutation(@items(), (old self).items())
  claim every keys: Keys {
    if (old self).fits(keys) and (old self).is_cut(position, keys) { @fits(keys) }
  }

  run = @rest.take_run()
  @before.add_run(run[..position])
  @after.add_run(run[position..])
  (@low, @high) = (0, last_run_size(@rest))
}

pub fn Partition.into_piles(take self) -> (Pile, Pile) {
  require @is_done()
  claim result.0.items() + result.1.items() == (old self).items()
  claim result.0.has_no_empty_run() and result.1.has_no_empty_run()
  claim every keys: Keys {
    if (old self).fits(keys) {
      result.0.fits(keys)
        and result.1.fits(keys)
        and are_split(result.0.items(), result.1.items(), keys)
    }
  }

  (take @before, take @after)
}

// Stops, and returns the items. The runs that were cut are joined up again.
pub fn Partition.into_pile(take self) -> Pile {
  claim is_permutation(result.items(), (old self).items()) and result.has_no_empty_run()
  claim every keys: Keys {
    if (old self).fits(keys) { result.fits(keys) }
  }

  while not (@before.runs.is_empty() and @after.runs.is_empty()) {
    decreases @before.runs.size + @after.runs.size
    invariant is_permutation(@items(), (old self).items())

    @rejoin_run()
  }

  var pile = take @rest
  pile.loose.append(@after.loose.reversed())
  pile.loose.append(@before.loose.reversed())
  pile
}

// Any run before the pivot leads on to any run after it.
fn Partition.rejoin_run(edit self) {
  require not (@before.runs.is_empty() and @after.runs.is_empty())
  claim @before.runs.size + @after.runs.size < old @before.runs.size + old @after.runs.size
  claim is_permutation(@items(), (old self).items())
  claim every keys: Keys {
    if (old self).fits(keys) { @fits(keys) }
  }

  lower: Run = if @before.runs.is_empty() { [] } else { @before.take_run() }
  upper: Run = if @after.runs.is_empty() { [] } else { @after.take_run() }
  @rest.add_run(lower + upper)
  (@low, @high) = (0, last_run_size(@rest))
}

// Returns the same split of the items that were kept, or none if its pivot is gone.
pub fn Partition.carried(self, changes: Changes) -> Partition? {
  claim if result is some(partition) {
    changes.carries(@items(), partition.items())
      and if @items().has(@pivot) { partition.items().has(partition.pivot) }
  }

  claim if result is some(partition) {
    every old_keys: Keys {
      every keys: Keys {
        if changes.keeps(old_keys, keys) and @fits(old_keys) { partition.fits(keys) }
      }
    }
  }

  pivot = try changes.new_index(@pivot)
  (rest, before, after) =
    (@rest.carried(changes), @before.carried(changes), @after.carried(changes))
  prove changes.is_kept(pivot) and changes.old_index(pivot) == @pivot
  prove changes.carries(@items(), before.items() + after.items() + rest.items())
  prove (before.items() + after.items() + rest.items()).count_of(pivot) == @items().count_of(@pivot)
  high = last_run_size(rest)
  Partition { pivot, rest, before, after, low: 0, high }
}

pub fn Partition.add(edit self, item: Index) {
  claim @items() == (old self).items() + [item] and @pivot == old @pivot
  claim every keys: Keys {
    if (old self).fits(keys) { @fits(keys) }
  }

  @rest.loose.push(item)
}

// Whether each item so far went to the side that its place in the listing would suggest.
pub fn Partition.agrees_with_listing(self, is_rising: Bool) -> Bool {
  @before.all(item => (item < @pivot) == is_rising)
    and @after.all(item => item == @pivot or (item > @pivot) == is_rising)
}
