// Some items, and what's known so far about their order.

import ./changes { Changes }
import ./ordering { Index, Keys, Run, Stretch, is_run }
import ./lists

// Nothing is known about the `loose` items. The steps take them from the end.
pub data Pile { runs: List<Run> = [], loose: List<Index> = [] }

pub spec fn Pile.items(self) -> [Index] { @runs.flat_map(run => run) + @loose }

pub spec fn Pile.has_no_empty_run(self) -> Bool {
  every run in @runs { run.size > 0 }
}

pub spec fn Pile.fits(self, keys: Keys) -> Bool {
  every run in @runs { is_run(run, keys) }
}

pub fn Pile.is_one_run(self) -> Bool { @runs.size == 1 and @loose.is_empty() }

// Whether the items are one run, or a scan might yet find that they are.
pub fn Pile.may_be_one_run(self) -> Bool { @runs.is_empty() or @is_one_run() }

// Returns a pile whose items will be looked at in the order given.
pub fn Pile.of(items: [Index]) -> Pile {
  claim is_permutation(result.items(), items) and result.runs.is_empty()

  Pile { loose: items.reversed() }
}

pub fn Pile.add_run(edit self, take run: Run) {
  claim is_permutation(@items(), (old self).items() + old run)

  if not run.is_empty() { @runs.push(run) }
}

pub fn Pile.take_run(edit self) -> Run {
  require not @runs.is_empty()
  claim is_permutation(@items() + result, (old self).items())

  @runs.remove(@runs.size - 1)
}

pub fn Pile.take_loose(edit self) -> Index {
  require not @loose.is_empty()
  claim @items() + [result] == (old self).items()

  @loose.pop() else panic("an item is loose")
}

// Adds the items to `out`, in no particular order.
pub fn Pile.list_into(self, edit out: List<Index>) {
  claim out == old out + @items()

  for run in @runs { out.extend(run) }
  out.extend(@loose)
}

pub fn Pile.has(self, item: Index) -> Bool {
  claim result == @items().has(item)

  @loose.has(item) or @runs.any(run => run.has(item))
}

pub fn Pile.all(self, is_wanted: fn(Index) -> Bool) -> Bool {
  @loose.all(is_wanted) and @runs.all(run => run.all(is_wanted))
}

pub fn Pile.size(self) -> Size {
  proved require @items().size <= 1 << 56
  claim result == @items().size

  var size = @loose.size
  for at, run in @runs {
    invariant size == @loose.size + @runs[..at].flat_map(each => each).size

    size += run.size
  }

  size
}

// Returns the items that were kept, by their new indexes. A run stays a run, whatever has left it.
pub fn Pile.carried(self, changes: Changes) -> Pile {
  claim changes.carries(@items(), result.items()) and result.has_no_empty_run()
  claim every old_keys: Keys {
    every keys: Keys {
      if changes.keeps(old_keys, keys) and @fits(old_keys) { result.fits(keys) }
    }
  }

  var pile = Pile { loose: changes.carry(@loose) }
  for run in @runs { pile.add_run(changes.carry(run)) }

  pile
}

// Whether every run is in the order of the listing, or else in the opposite order.
pub fn Pile.agrees_with_listing(self, is_rising: Bool) -> Bool {
  @runs.all(run => every at in 1..run.size { (run[at - 1] < run[at]) == is_rising })
}

// Returns none unless the items are next to each other in the listing.
pub fn Pile.stretch(self) -> Stretch? {
  claim if result is some(stretch) { stretch.is_among(@items()) }

  var items = List<Index>()
  @list_into(edit items)
  (first, last) = (try items.min(), try items.max())
  if last - first != items.size - 1 { return none }

  var is_here = List.filled(items.size, false)
  for item in items {
    invariant every index: Index {
      if is_here.get(index - first) == true { items.has(index) }
    }

    is_here[item - first] = true
  }

  if is_here.has(false) { none } else { Stretch { first, last } }
}

// Returns the pile with one run made of the loose items and whole runs that are within a stretch
// that's in order, and how many of them were joined.
pub fn Pile.joined(self, stretch: Stretch, is_rising: Bool) -> (Pile, Size) {
  proved require @has_no_empty_run()
  claim is_permutation(result.0.items(), @items()) and result.0.has_no_empty_run()
  claim every keys: Keys {
    if @fits(keys) and stretch.is_in_order(is_rising, keys) { result.0.fits(keys) }
  }

  var loose = copy @loose, others = Pile {}
  var joined = lists.take_where(edit loose, item => stretch.has(item)), count = joined.size
  for at, run in @runs {
    invariant is_permutation(
      joined + others.items() + loose,
      @loose + @runs[..at].flat_map(each => each),
    )
    invariant others.loose.is_empty() and others.has_no_empty_run() and 0 <= count <= joined.size
    invariant every item in joined { stretch.has(item) }
    invariant every keys: Keys {
      if @fits(keys) { others.fits(keys) }
    }

    if run.all(item => stretch.has(item)) {
      joined.extend(run)
      count += 1
    } else {
      others.add_run(run)
    }
  }

  run = sorted_by_index(joined, proof_only(stretch), is_rising)
  runs = if run.is_empty() { take others.runs } else { [run] + others.runs }
  (Pile { runs, loose }, count)
}

// Returns the items in the listing's order, or else the opposite one, as the stretch is.
fn sorted_by_index(take items: List<Index>, stretch: ProofOnly<Stretch>, is_rising: Bool) -> Run {
  proved require every item in items { stretch.has(item) }
  claim is_permutation(result, old items)
  claim every keys: Keys {
    if stretch.is_in_order(is_rising, keys) { is_run(result, keys) }
  }

  items.sort_by_int(item => if is_rising { item } else { -item })
  items
}

// Has the loose items looked at in the order of the listing.
pub fn Pile.sort_loose(edit self) {
  claim is_permutation(@items(), (old self).items())
  claim identical(@runs, old @runs) and @loose.size == old @loose.size

  @loose.sort_by_int(item => -item)
}
