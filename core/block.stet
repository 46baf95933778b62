// Items that are known to fill a range of ranks, in an order that isn't known yet. Work on a block
// ends when it's either sorted or split in two.

import ./merge_sort { MergeSort }
import ./ordering { Index, Question, Run }
import ./partition { Partition }
import ./pile { Pile }
import ./strategy { Span }

type Work =
  | waiting(Pile)
  | sorting(MergeSort)
  // The sort has copies of a few of the pile's items, and one of them will be the pivot.
  | sampling(Pile, MergeSort)
  | splitting(Partition)

pub type Block { pub readonly size: Size, bad_splits: Size, work: Work }

pub type Outcome = sorted(Run) | split(Block, Block)

pub fn Block.new(items: [Index]) -> Block {
  Block { size: items.size, bad_splits: 0, work: :waiting(Pile.of(items)) }
}

// Chooses the work that leads to the wanted ranks. Call it before each `question`.
//
// A sort gives way to a split, which can use its runs. A split that has begun is always finished,
// so requests that keep interrupting each other still make progress.
pub fn Block.aim_at(edit self, wanted: Span) {
  should_sort = strategy.should_sort(@size, @bad_splits, wanted)
  is_on_course = match @work {
    :waiting(_) => false
    :sorting(_) => should_sort
    :sampling(_, sample) => not sample.is_done()
    :splitting(_) => true
  }

  if is_on_course { return }
  @work = match replace(edit @work, :waiting(Pile {})) {
    :waiting(pile) => if should_sort { :sorting(MergeSort(pile)) } else { begin_sampling(pile) }
    :sorting(sort) => begin_sampling(sort.into_pile())
    :sampling(pile, sample) => {
      run = sample.into_run()
      :splitting(
        Partition(pile, run[strategy.pivot_position(run.size, @size, @bad_splits, wanted)])
      )
    }
    :splitting(partition) => :splitting(partition)
  }
}

fn begin_sampling(take pile: Pile) -> Work {
  var items = List<Index>()
  pile.list_into(edit items)
  sample = strategy.sample_positions(items.size).map(at => items[at])
  :sampling(pile, MergeSort(Pile.of(sample)))
}

pub fn Block.is_done(self) -> Bool {
  match @work {
    :waiting(_) | :sampling(_, _) => false
    :sorting(sort) => sort.is_done()
    :splitting(partition) => partition.is_done()
  }
}

// Returns none once the block is done.
pub fn Block.question(self) -> Question? {
  match @work {
    :waiting(_) => none
    :sorting(sort) | :sampling(_, sort) => sort.question()
    :splitting(partition) => partition.question()
  }
}

pub fn Block.answer(edit self, is_before: Bool) {
  match edit @work {
    :waiting(_) => panic("a block that's waiting has asked nothing")
    :sorting(sort) => sort.answer(is_before)
    :sampling(_, sample) => sample.answer(is_before)
    :splitting(partition) => partition.answer(is_before)
  }
}

pub fn Block.into_outcome(take self) -> Outcome {
  (size, bad_splits) = (@size, @bad_splits)
  match take @work {
    :waiting(_) | :sampling(_, _) => panic("the block isn't done")
    :sorting(sort) => :sorted(sort.into_run())
    :splitting(partition) => {
      (before, after) = partition.into_piles()
      :split(part_of(before, size, bad_splits), part_of(after, size, bad_splits))
    }
  }
}

fn part_of(take pile: Pile, whole_size: Size, bad_splits: Size) -> Block {
  size = pile.size()
  is_bad = strategy.is_bad_split(size, whole_size)
  Block { size, bad_splits: if is_bad { bad_splits + 1 } else { bad_splits }, work: :waiting(pile) }
}
