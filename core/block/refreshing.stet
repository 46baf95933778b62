// What a refresh keeps of a block, and how it adds new items to one.

part of block

pub fn Block.of_run(take run: Run) -> Block {
  claim is_permutation(result.items(), old run) and result.has_its_bounds()
  claim every keys: Keys {
    if is_run(old run, keys) { result.fits(keys) }
  }

  bounds = Bounds { least: run.first(), greatest: run.last() }
  var pile = Pile {}
  pile.add_run(run)
  Block { size: pile.size(), bounds, bad_splits: 0, was_sorted: true, work: :waiting(pile) }
}

pub fn Block.of_regroup(take regroup: Regroup) -> Block {
  claim is_permutation(result.items(), (old regroup).items())
  claim every keys: Keys {
    if (old regroup).fits(keys) { result.fits(keys) }
  }

  size = regroup.size()
  work: Work = if regroup.question() is none {
    :waiting(regroup.into_pile())
  } else {
    :regrouping(Box.of(regroup))
  }

  var block = Block { size, bad_splits: 0, was_sorted: true, work }
  block.follow_listing()
  block
}

pub fn Block.regroup(self) -> read Regroup? {
  if @work is :regrouping(regroup) { regroup } else { none }
}

// Returns the items in order, if they were sorted before a refresh and no new item is among them.
pub fn Block.known_order(self) -> [Index]? {
  claim if result is some(run) {
    run == @items() and every keys: Keys {
      if @fits(keys) { is_run(run, keys) }
    }
  }

  if @was_sorted and @work is :waiting(pile) and pile.is_one_run() { pile.runs[0] } else { none }
}

// Returns a block of the items that were kept, by their new indexes.
pub fn Block.carried(self, changes: Changes) -> Block {
  claim changes.carries(@items(), result.items()) and result.has_its_bounds()
  claim every old_keys: Keys {
    every keys: Keys {
      if changes.keeps(old_keys, keys) and @fits(old_keys) { result.fits(keys) }
    }
  }

  earlier = @rescanned_work()
  var pile = (copy earlier).into_pile().carried(changes)
  if pile.runs.is_empty() and pile.loose.size == 1 { pile.add_run([pile.take_loose()]) }
  prove changes.carries(@items(), pile.items())
  spec kept = pile.items()
  if pile.is_one_run() {
    run = pile.take_run()
    prove is_permutation(run, kept)
    return Block.of_run(run)
  }

  (size, bounds) = (pile.size(), @bounds.carried(changes, pile))
  work = earlier.carried(changes) else :waiting(pile)
  prove changes.carries(@items(), work.items())
  prove is_permutation(work.items(), kept)
  proof bounds.still_hold(@bounds, changes, @items(), work.items())
  lost_pivots = @lost_pivots +% u8(earlier is :splitting(_) and work is :waiting(_))
  rescan = @rescan?.carried(changes).map(each => Box.of(each))
  Block {
    size,
    bounds,
    bad_splits: @bad_splits,
    was_sorted: @was_sorted,
    lost_pivots,
    work,
    rescan,
  }
}

// Returns the same work on the items that were kept, or none if its step has to be given up.
fn Work.carried(self, changes: Changes) -> Work? {
  proved require @is_valid()
  claim if result is some(work) {
    work.is_valid() and (work is :sorting(_) or self is :sampling(_, _) | :splitting(_))
  }

  claim if result is some(work) { changes.carries(@items(), work.items()) }
  claim if result is some(work) {
    every old_keys: Keys {
      every keys: Keys {
        if changes.keeps(old_keys, keys) and @fits(old_keys) { work.fits(keys) }
      }
    }
  }

  match self {
    :sorting(sort) => :sorting(Box.of(try sort.carried(changes)))
    :sampling(pile, sample) => :sampling(pile.carried(changes), Box.of(try sample.carried(changes)))
    :splitting(partition) => :splitting(Box.of(try partition.carried(changes)))
    :waiting(_) | :regrouping(_) => none
  }
}

// Adds an item that belongs somewhere among the block's ranks. It's known to be within `passed`,
// and may be beyond any other bound.
pub fn Block.add(edit self, item: Index, passed: Bounds) {
  proved require @size < Size.max_items()
  claim is_permutation(@items(), (old self).items() + [item])
  claim if (old self).has_its_bounds() { @has_its_bounds() }
  claim every keys: Keys {
    if (old self).fits(keys) and passed.fits([item], keys) { @fits(keys) }
  }

  if @bounds.least != passed.least { @bounds.least = none }
  if @bounds.greatest != passed.greatest { @bounds.greatest = none }

  match edit @work {
    :waiting(pile) | :sampling(pile, _) => pile.loose.push(item)
    :sorting(sort) if not sort.is_done() => sort.add(item)
    :splitting(partition) => partition.add(item)
    else => {
      var pile = replace(edit @work, :waiting(Pile {})).into_pile()
      pile.loose.push(item)
      @work = :waiting(pile)
    }
  }

  @size += 1
}

pub fn Block.add_all(edit self, items: [Index]) {
  proved require @size + items.size <= Size.max_items()
  claim is_permutation(@items(), (old self).items() + items)
  claim every keys: Keys {
    if (old self).fits(keys) { @fits(keys) }
  }

  for at, item in reverse items {
    invariant is_permutation(@items(), (old self).items() + items[at..])

    @add(item, Bounds {})
  }
}

pub fn Block.runs(self) -> List<Run> { @rescanned_work().into_pile().runs }

pub fn Block.search_for(self, end: End) -> Search {
  proved require @size > 0
  claim result.end == end and result.is_among(@items())
  claim every keys: Keys {
    if @fits(keys) { result.fits(@items(), keys) }
  }

  Search((copy @work).into_pile(), end)
}

pub fn Block.set_bound(edit self, end: End, item: Index) {
  claim @items() == (old self).items()
  claim if (old self).has_its_bounds() and @items().has(item) { @has_its_bounds() }
  claim every keys: Keys {
    if (old self).fits(keys) and end.is_at(item, @items(), keys) { @fits(keys) }
  }

  match end {
    :least => @bounds.least = item
    :greatest => @bounds.greatest = item
  }
}
