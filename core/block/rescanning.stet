// When a block is rescanned, and what becomes of its work then.

part of block

// After a refresh, begins a rescan if the items are a stretch of the listing that may be in order,
// so that a sorted folder still takes one pass.
pub fn Block.follow_listing(edit self) {
  claim @splits_left() == (old self).splits_left()
  claim is_permutation(@items(), (old self).items())
  claim if old @work is :waiting(_) { @work is :waiting(_) }
  claim every keys: Keys {
    if (old self).fits(keys) { @fits(keys) }
  }

  if @work is :regrouping(_) { return }
  earlier = @rescan.take()
  pile = (copy @work).into_pile()
  stretch = pile.stretch() else return
  if edit @work is :waiting(waiting) { waiting.sort_loose() }
  if not [true, false].any(is_rising => @work.agrees_with_listing(pile, is_rising)) { return }

  @rescan = Box.of(Rescan(stretch, pile.runs, earlier))
  if not @is_rescanning() { @work = @rescanned_work() }
}

// Whether all that's known of its items, which are `pile`, suits a listing that's sorted that way.
fn Work.agrees_with_listing(self, pile: Pile, is_rising: Bool) -> Bool {
  if self is :splitting(partition) and not partition.agrees_with_listing(is_rising) { return false }
  pile.agrees_with_listing(is_rising)
}

// Returns the work to go on with. It gives up its step for the run that a rescan has found, but
// only if that saves more than the step has cost.
fn Block.rescanned_work(self) -> Work {
  claim result.is_valid() and (result is :waiting(_) or identical(result, @work))
  claim is_permutation(result.items(), @items())
  claim every keys: Keys {
    if @fits(keys) { result.fits(keys) }
  }

  if @rescan is some(rescan) {
    var pile = (copy @work).into_pile()
    (stretch, is_rising) = rescan.found()
    saved = pile.join(stretch, is_rising) - 1
    if pile.is_one_run() or saved > @cost_of_step() { return :waiting(pile) }
  }

  copy @work
}

// About how many comparisons it would lose by giving up the step in progress.
fn Block.cost_of_step(self) -> Int {
  match @work {
    :waiting(_) | :regrouping(_) => 0
    :sorting(_) => strategy.search_cost(@size)
    :sampling(_, _) => strategy.sample_cost(@size)
    :splitting(partition) => strategy.sample_cost(@size) + partition.progress()
  }
}
