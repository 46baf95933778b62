// Items that are known to fill a range of ranks, in an order that isn't known yet. Work on a block
// ends when it's either sorted or split in two. This file runs a request, by the steps in
// block/work.stet, and the other two parts have all that a refresh does to a block.
//
// What's marked `inline` runs for every comparison, and a sort is several percent slower otherwise.

part block/work, block/refreshing, block/rescanning

import ./bounds { Bounds, End, Search }
import ./changes { Changes }
import ./effort { Effort }
import ./merge_sort { MergeSort }
import ./ordering { Answer, Index, Keys, Question, Run, are_split, is_run }
import ./partition { Partition }
import ./pile { Pile }
import ./regroup { Regroup }
import ./rescan { Links, Rescan }
import ./strategy { Span }

// A refresh may give a block one of two passes to make, before it gets on with its work.
type Stage =
  | regrouping(Box<Regroup>)
  // The work is paused until the rescan ends.
  | rescanning(Box<Rescan>, Box<Work>)
  | working(Work)

spec fn Stage.items(self) -> [Index] {
  match self {
    :regrouping(regroup) => regroup.items()
    :rescanning(_, paused) => paused.items()
    :working(work) => work.items()
  }
}

spec fn Stage.is_valid(self, may_split: Bool) -> Bool {
  match self {
    :regrouping(regroup) => regroup.question() is not none
    :rescanning(rescan, paused) => not rescan.is_done()
      and rescan.links.stretch.is_among(paused.items())
      and paused.is_valid()
      and (may_split or not paused.leads_to_a_split())
    :working(work) => work.is_valid() and (may_split or not work.leads_to_a_split())
  }
}

spec fn Stage.fits(self, keys: Keys) -> Bool {
  match self {
    :regrouping(regroup) => regroup.fits(keys)
    :rescanning(rescan, paused) => rescan.links.fits(keys) and paused.fits(keys)
    :working(work) => work.fits(keys)
  }
}

fn Stage.take_out(edit self) -> Stage { replace(edit self, :working(:waiting(Pile {}))) }

pub type Block {
  pub readonly size: Size,
  pub readonly bounds: Bounds = Bounds {},
  bad_splits: Size,
  // Its items were in order until a refresh added to them.
  was_sorted: Bool = false,
  // Each pivot that's lost changes the next sample, so one file that keeps changing can't always be
  // the pivot. It's only a seed, and it wraps so that the sample never stops changing.
  lost_pivots: u8 = 0,
  stage: Stage,
  // What its latest rescan found, once that has ended.
  links: Box<Links>? = none,
}
  claim @stage.is_valid(@bad_splits < strategy.max_bad_splits) and @size == @stage.items().size

pub spec fn Block.items(self) -> [Index] { @stage.items() }

pub spec fn Block.fits(self, keys: Keys) -> Bool {
  @stage.fits(keys)
    and @bounds.fits(@items(), keys)
    and if @links is some(links) { links.fits(keys) }
}

// An inconsistent callback can leave a bound on the wrong side of a split.
pub spec fn Block.has_its_bounds(self) -> Bool { @bounds.are_among(@items()) }

pub spec fn Block.effort(self) -> Effort {
  match @stage {
    :regrouping(regroup) => Effort { stages: 5, items: regroup.steps_left() }
    :rescanning(rescan, _) => Effort { stages: 4, items: rescan.links_left() }
    :working(work) => work.effort()
  }
}

// No chain of splits below this block is longer, since each one shrinks it or is a bad split.
pub spec fn Block.splits_left(self) -> Int { @size + max(0, strategy.max_bad_splits - @bad_splits) }

pub type Outcome = sorted(Run) | split(Block, Block)

pub spec fn Outcome.items(self) -> [Index] {
  match self {
    :sorted(run) => run
    :split(before, after) => before.items() + after.items()
  }
}

pub spec fn Outcome.fits(self, keys: Keys) -> Bool {
  match self {
    :sorted(run) => is_run(run, keys)
    :split(before, after) =>
      before.fits(keys) and after.fits(keys) and are_split(before.items(), after.items(), keys)
  }
}

pub fn Block.new(items: [Index]) -> Block {
  claim is_permutation(result.items(), items)
  claim every keys: Keys { result.fits(keys) }

  Block { size: items.size, bad_splits: 0, stage: :working(:waiting(Pile.of(items))) }
}

// Chooses the work that leads to the wanted ranks. Call it before each `question`.
//
// Whatever is wanted, a sort goes on while the items make one run, so those that are already in
// order take one pass. After that it gives way to a split, which can use its runs. A split that has
// begun is always finished, so requests that keep interrupting each other still make progress.
pub inline fn Block.aim_at(edit self, wanted: Span) {
  require wanted.from <= @size
  claim identical(self, old self) or @effort().is_less((old self).effort())
  claim is_permutation(@items(), (old self).items())
  claim @is_done() or @question() is not none
  claim @is_on_course(wanted) and if (old self).is_on_course(wanted) { identical(self, old self) }
  claim every keys: Keys {
    if (old self).fits(keys) { @fits(keys) }
  }

  if not @is_on_course(wanted) { @change_course(wanted) }
}

fn Block.change_course(edit self, wanted: Span) {
  require wanted.from <= @size
  proved require not @is_on_course(wanted)
  claim @effort().is_less((old self).effort())
  claim is_permutation(@items(), (old self).items())
  claim @is_on_course(wanted) and (@is_done() or @question() is not none)
  claim every keys: Keys {
    if (old self).fits(keys) { @fits(keys) }
  }

  :working(work) = @stage.take_out() else panic("a pass is always on course")
  if work is :sampling(pile, sample) {
    run = sample.into_run()
    pivot = run[strategy.pivot_position(run.size, @size, @bad_splits, wanted)]
    @stage = :working(:splitting(Box.of(Partition(pile, pivot))))
    return
  }

  // It's waiting, or else has a sort that has to give way.
  pile = work.into_pile()
  should_sort = strategy.should_sort(@size, @bad_splits, wanted)
  may_halve = @was_sorted and @bad_splits < strategy.max_bad_splits
  next: Work = if may_halve and strategy.run_to_halve(pile.runs, @size, should_sort) is some(at) {
    :splitting(Box.of(Partition.halving(pile, at)))
  } else if should_sort or pile.may_be_one_run() {
    :sorting(Box.of(MergeSort(pile)))
  } else {
    begin_sampling(pile, @lost_pivots)
  }

  @stage = :working(next)
}

pub fn Block.is_on_course(self, wanted: Span) -> Bool {
  :working(work) = @stage else return true
  match work {
    :waiting(_) => false
    :sorting(sort) => sort.has_one_run() or strategy.should_sort(@size, @bad_splits, wanted)
    :sampling(_, sample) => not sample.is_done()
    :splitting(_) => true
  }
}

fn begin_sampling(take pile: Pile, lost_pivots: u8) -> Work {
  proved require pile.has_no_empty_run() and pile.items().size >= 4
  claim result.is_valid() and result.items() == (old pile).items()
  claim result is :sampling(_, sort) and not sort.is_done()

  var items = List<Index>()
  pile.list_into(edit items)
  sample = strategy.sample_positions(items.size, lost_pivots).map(at => items[at])
  :sampling(pile, Box.of(MergeSort(Pile.of(sample))))
}

pub fn Block.is_done(self) -> Bool { @stage is :working(work) and work.is_done() }

// Returns none once the block is done.
pub inline fn Block.question(self) -> Question? {
  claim if result is some(question) { question.is_about(@items()) }

  match @stage {
    :working(work) => work.question()
    :regrouping(regroup) => regroup.question()
    :rescanning(rescan, _) => rescan.question()
  }
}

pub inline fn Block.answer(edit self, answer: Answer) {
  proved require @question() is not none
  claim @effort().is_less((old self).effort())
  claim is_permutation(@items(), (old self).items())
  claim every keys: Keys {
    if (old self).fits(keys) and answer.is_true((old self).question(), keys) { @fits(keys) }
  }

  match edit @stage {
    :working(work) => work.answer(answer.is_before)
    :regrouping(regroup) => if not regroup.answer(answer) {
      @stage.end_regroup()
      @follow_listing()
    }
    :rescanning(rescan, _) => {
      rescan.answer(answer.is_before)
      if rescan.is_done() { @links = Box.of(@stage.end_rescan(@size)) }
    }
  }
}

pub fn Block.into_outcome(take self) -> Outcome {
  require @is_done()
  claim if result is :split(before, after) {
    max(before.splits_left(), after.splits_left()) < (old self).splits_left()
  }

  claim result.items() == (old self).items()
  claim every keys: Keys {
    if (old self).fits(keys) { result.fits(keys) }
  }

  (size, bounds, bad_splits, was_sorted) = (@size, @bounds, @bad_splits, @was_sorted)
  match take @stage {
    :working(:sorting(sort)) => :sorted(sort.into_run())
    :working(:splitting(partition)) => {
      (lower, upper) = (Bounds { least: bounds.least }, Bounds { ..bounds, least: partition.pivot })
      (before, after) = partition.into_piles()
      :split(
        side_of_split(before, lower, size, bad_splits, was_sorted),
        side_of_split(after, upper, size, bad_splits, was_sorted),
      )
    }
    else => panic("the block isn't done")
  }
}

fn side_of_split(
  take pile: Pile,
  bounds: Bounds,
  whole_size: Size,
  bad_splits: Size,
  was_sorted: Bool,
) -> Block {
  proved require pile.has_no_empty_run() and pile.items().size <= whole_size
  proved require bad_splits < strategy.max_bad_splits

  size = pile.size()
  is_bad = strategy.is_bad_split(size, whole_size)
  Block {
    size,
    bounds,
    bad_splits: if is_bad { bad_splits + 1 } else { bad_splits },
    was_sorted,
    stage: :working(:waiting(pile)),
  }
}
