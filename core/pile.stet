// Some items, and what's known so far about their order.

import ./changes { Changes }
import ./ordering { Index, Keys, Run, is_run }

// Nothing is known about the `loose` items. The steps take them from the end.
pub data Pile { runs: List<Run> = [], loose: List<Index> = [] }

pub spec fn Pile.items(self) -> [Index] { @runs.flat_map(run => run) + @loose }

pub spec fn Pile.has_no_empty_run(self) -> Bool {
  every run in @runs { run.size > 0 }
}

pub spec fn Pile.fits(self, keys: Keys) -> Bool {
  every run in @runs { is_run(run, keys) }
}

pub fn Pile.is_one_run(self) -> Bool { @runs.size == 1 and @loose.is_empty() }

// Whether the items are one run, or a scan might yet find that they are.
pub fn Pile.may_be_one_run(self) -> Bool { @runs.is_empty() or @is_one_run() }

// Returns a pile whose items will be looked at in the order given.
pub fn Pile.of(items: [Index]) -> Pile {
  claim is_permutation(result.items(), items) and result.runs.is_empty()

  Pile { loose: items.reversed() }
}

pub fn Pile.add_run(edit self, take run: Run) {
  claim is_permutation(@items(), (old self).items() + old run)

  if not run.is_empty() { @runs.push(run) }
}

pub fn Pile.take_run(edit self) -> Run {
  require not @runs.is_empty()
  claim is_permutation(@items() + result, (old self).items())

  @runs.remove(@runs.size - 1)
}

pub fn Pile.take_loose(edit self) -> Index {
  require not @loose.is_empty()
  claim @items() + [result] == (old self).items()

  @loose.remove(@loose.size - 1)
}

// Adds the items to `out`, in no particular order.
pub fn Pile.list_into(self, edit out: List<Index>) {
  claim out == old out + @items()

  for run in @runs { out.extend(run) }
  out.extend(@loose)
}

pub fn Pile.has(self, item: Index) -> Bool {
  claim result == @items().has(item)

  @loose.has(item) or @runs.any(run => run.has(item))
}

pub fn Pile.all(self, is_wanted: fn(Index) -> Bool) -> Bool {
  @loose.all(is_wanted) and @runs.all(run => run.all(is_wanted))
}

pub fn Pile.size(self) -> Size {
  proved require @items().size <= 1 << 56
  claim result == @items().size

  var size = @loose.size
  for at, run in @runs {
    invariant size == @loose.size + @runs[..at].flat_map(each => each).size

    size += run.size
  }

  size
}

// Returns the items that were kept, by their new indexes. A run stays a run, whatever has left it.
pub fn Pile.carried(self, changes: Changes) -> Pile {
  claim changes.carries(@items(), result.items()) and result.has_no_empty_run()
  claim every old_keys: Keys {
    every keys: Keys {
      if changes.keeps(old_keys, keys) and @fits(old_keys) { result.fits(keys) }
    }
  }

  var pile = Pile { loose: changes.carry(@loose) }
  for run in @runs { pile.add_run(changes.carry(run)) }

  pile
}

// Whether every run is in the order of the listing, or else in the opposite order.
pub fn Pile.agrees_with_listing(self, is_rising: Bool) -> Bool {
  @runs.all(run => every at in 1..run.size { (run[at - 1] < run[at]) == is_rising })
}

// Whether the items are next to each other in the listing.
pub fn Pile.is_one_stretch(self) -> Bool {
  var items = List<Index>()
  @list_into(edit items)
  items.min() is some(first) and items.all(item => item - first < items.size)
}

// Makes the items of all the other runs loose.
pub fn Pile.keep_longest_run(edit self) {
  proved require @has_no_empty_run()
  claim is_permutation(@items(), (old self).items()) and @has_no_empty_run()
  claim every keys: Keys {
    if (old self).fits(keys) { @fits(keys) }
  }

  at = @runs.find_max_by(run => run.size) else return
  longest = @runs.remove(at)
  var loose = List<Index>()
  @list_into(edit loose)
  self = Pile { runs: [longest], loose }
}

// Has the loose items looked at in the order of the listing.
pub fn Pile.sort_loose(edit self) {
  claim is_permutation(@items(), (old self).items())
  claim identical(@runs, old @runs) and @loose.size == old @loose.size

  @loose.sort_by_int(item => -item)
}
