// What a refresh keeps of a block, and how it adds new items to one.

part of block

pub fn Block.of_run(take run: Run) -> Block {
  claim is_permutation(result.items(), old run) and result.has_its_bounds()
  claim every keys: Keys {
    if is_run(old run, keys) { result.fits(keys) }
  }

  bounds = Bounds { least: run.first(), greatest: run.last() }
  var pile = Pile {}
  pile.add_run(run)
  Block {
    size: pile.size(),
    bounds,
    bad_splits: 0,
    was_sorted: true,
    stage: :working(:waiting(pile)),
  }
}

pub fn Block.of_regroup(take regroup: Regroup) -> Block {
  claim is_permutation(result.items(), (old regroup).items())
  claim every keys: Keys {
    if (old regroup).fits(keys) { result.fits(keys) }
  }

  size = regroup.size()
  stage: Stage = if regroup.question() is none {
    :working(:waiting(regroup.into_pile()))
  } else {
    :regrouping(Box.of(regroup))
  }

  var block = Block { size, bad_splits: 0, was_sorted: true, stage }
  block.follow_listing()
  block
}

// Stops the pass over moved items, and leaves the work waiting with what it has found.
fn Stage.end_regroup(edit self) {
  proved require self is :regrouping(_)

  :regrouping(regroup) = @take_out() else panic("it was regrouping")
  self = :working(:waiting(regroup.into_pile()))
}

pub fn Block.regroup(self) -> read Regroup? {
  if @stage is :regrouping(regroup) { regroup } else { none }
}

// Returns the items in order, if they were sorted before a refresh and no new item is among them.
pub fn Block.known_order(self) -> [Index]? {
  claim if result is some(run) {
    run == @items() and every keys: Keys {
      if @fits(keys) { is_run(run, keys) }
    }
  }

  if @was_sorted and @stage is :working(:waiting(pile)) and pile.is_one_run() {
    pile.runs[0]
  } else {
    none
  }
}

// Returns a block of the items that were kept, by their new indexes.
pub fn Block.carried(self, changes: Changes) -> Block {
  claim changes.carries(@items(), result.items()) and result.has_its_bounds()
  claim every old_keys: Keys {
    every keys: Keys {
      if changes.keeps(old_keys, keys) and @fits(old_keys) { result.fits(keys) }
    }
  }

  @lend_work(work => @carried_with(work, changes))
}

// Lets `look` see the work that a refresh goes on from, which is what a pass would leave if it
// ended now.
fn Block.lend_work<T: Owned>(self, look: fn(Work) -> T) -> T {
  match @stage {
    :regrouping(regroup) => look(:waiting((copy regroup).into_pile()))
    :rescanning(rescan, paused) => paused.lend_after(rescan.links, @size, look)
    :working(work) => if @links is some(links) {
      work.lend_after(links, @size, look)
    } else {
      look(work)
    }
  }
}

// Does the job of `carried`, as if the block's work were `old_work`.
fn Block.carried_with(self, old_work: Work, changes: Changes) -> Block {
  proved require old_work.is_valid() and is_permutation(old_work.items(), @items())
  proved require @bad_splits < strategy.max_bad_splits or not old_work.leads_to_a_split()
  claim changes.carries(@items(), result.items()) and result.has_its_bounds()
  claim every old_keys: Keys {
    every keys: Keys {
      if changes.keeps(old_keys, keys) and @fits(old_keys) and old_work.fits(old_keys) {
        result.fits(keys)
      }
    }
  }

  var pile = old_work.lend_pile(old_pile => old_pile.carried(changes))
  if pile.runs.is_empty() and pile.loose.size == 1 { pile.add_run([pile.take_loose()]) }
  prove changes.carries(@items(), pile.items())
  spec kept = pile.items()
  if pile.is_one_run() {
    run = pile.take_run()
    prove is_permutation(run, kept)
    return Block.of_run(run)
  }

  (size, bounds) = (pile.size(), @bounds.carried(changes, pile))
  work = old_work.carried(changes) else :waiting(pile)
  prove changes.carries(@items(), work.items())
  prove is_permutation(work.items(), kept)
  proof bounds.still_hold(@bounds, changes, @items(), work.items())
  has_lost_pivot = old_work is :splitting(_) and work is :waiting(_)
  links = @latest_links()?.carried(changes).map(each => Box.of(each))
  Block {
    size,
    bounds,
    bad_splits: @bad_splits,
    was_sorted: @was_sorted,
    lost_pivots: @lost_pivots +% u8(has_lost_pivot),
    stage: :working(work),
    links,
  }
}

// Returns the same work on the items that were kept, or none if its step has to be given up.
fn Work.carried(self, changes: Changes) -> Work? {
  proved require @is_valid()
  claim if result is some(work) {
    work.is_valid() and (work is :sorting(_) or @leads_to_a_split())
  }

  claim if result is some(work) { changes.carries(@items(), work.items()) }
  claim if result is some(work) {
    every old_keys: Keys {
      every keys: Keys {
        if changes.keeps(old_keys, keys) and @fits(old_keys) { work.fits(keys) }
      }
    }
  }

  match self {
    :sorting(sort) => :sorting(Box.of(try sort.carried(changes)))
    :sampling(pile, sample) => :sampling(pile.carried(changes), Box.of(try sample.carried(changes)))
    :splitting(partition) => :splitting(Box.of(try partition.carried(changes)))
    :waiting(_) => none
  }
}

// Adds an item that belongs somewhere among the block's ranks. It's known to be within `passed`,
// and may be beyond any other bound.
pub fn Block.add(edit self, item: Index, passed: Bounds) {
  proved require @size < Size.max_items()
  claim is_permutation(@items(), (old self).items() + [item])
  claim if (old self).has_its_bounds() { @has_its_bounds() }
  claim every keys: Keys {
    if (old self).fits(keys) and passed.fits([item], keys) { @fits(keys) }
  }

  if @bounds.least != passed.least { @bounds.least = none }
  if @bounds.greatest != passed.greatest { @bounds.greatest = none }

  match edit @stage {
    :regrouping(regroup) => regroup.add(item)
    :rescanning(_, paused) => paused.add(item)
    :working(work) => work.add(item)
  }

  @size += 1
}

fn Work.add(edit self, item: Index) {
  proved require @is_valid()
  claim @is_valid() and (not @leads_to_a_split() or (old self).leads_to_a_split())
  claim is_permutation(@items(), (old self).items() + [item])
  claim every keys: Keys {
    if (old self).fits(keys) { @fits(keys) }
  }

  match edit self {
    :waiting(pile) | :sampling(pile, _) => pile.loose.push(item)
    :sorting(sort) if not sort.is_done() => sort.add(item)
    :splitting(partition) => partition.add(item)
    :sorting(_) => {
      var pile = @take_out().into_pile()
      pile.loose.push(item)
      self = :waiting(pile)
    }
  }
}

pub fn Block.add_all(edit self, items: [Index]) {
  proved require @size + items.size <= Size.max_items()
  claim is_permutation(@items(), (old self).items() + items)
  claim every keys: Keys {
    if (old self).fits(keys) { @fits(keys) }
  }

  for at, item in reverse items {
    invariant is_permutation(@items(), (old self).items() + items[at..])

    @add(item, Bounds {})
  }
}

// Lets `look` see the runs that a refresh would keep.
pub fn Block.lend_runs<T: Owned>(self, look: fn([Run]) -> T) -> T {
  @lend_work(work => work.lend_pile(pile => look(pile.runs)))
}

pub fn Block.search_for(self, end: End) -> Search {
  proved require @size > 0
  claim result.end == end and result.is_among(@items())
  claim every keys: Keys {
    if @fits(keys) { result.fits(@items(), keys) }
  }

  match @stage {
    :regrouping(regroup) => Search((copy regroup).into_pile(), end)
    :rescanning(_, paused) => paused.lend_pile(pile => Search(pile, end))
    :working(work) => work.lend_pile(pile => Search(pile, end))
  }
}

pub fn Block.set_bound(edit self, end: End, item: Index) {
  claim @items() == (old self).items()
  claim if (old self).has_its_bounds() and @items().has(item) { @has_its_bounds() }
  claim every keys: Keys {
    if (old self).fits(keys) and end.is_at(item, @items(), keys) { @fits(keys) }
  }

  match end {
    :least => @bounds.least = item
    :greatest => @bounds.greatest = item
  }
}
