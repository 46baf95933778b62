// The steps that sort a block or split it, as one type.

part of block

// The step that a block has reached. Every block has room for one, so the large ones are boxed.
type Work =
  | waiting(Pile)
  | sorting(Box<MergeSort>)
  // The sort has copies of a few of the pile's items, and one of them will be the pivot.
  | sampling(Pile, Box<MergeSort>)
  | splitting(Box<Partition>)

spec fn Work.items(self) -> [Index] {
  match self {
    :waiting(pile) | :sampling(pile, _) => pile.items()
    :sorting(sort) => sort.items()
    :splitting(partition) => partition.items()
  }
}

spec fn Work.is_valid(self) -> Bool {
  match self {
    :waiting(pile) => pile.has_no_empty_run()
    :sorting(_) => true
    :sampling(pile, sample) => pile.has_no_empty_run()
      and sample.items().size > 0
      and every item in sample.items() { pile.items().has(item) }
    :splitting(partition) => partition.items().has(partition.pivot)
  }
}

spec fn Work.fits(self, keys: Keys) -> Bool {
  match self {
    :waiting(pile) | :sampling(pile, _) => pile.fits(keys)
    :sorting(sort) => sort.fits(keys)
    :splitting(partition) => partition.fits(keys)
  }
}

spec fn Work.effort(self) -> Effort {
  match self {
    :waiting(_) => Effort { stages: 3 }
    :sorting(sort) => Effort { ..sort.effort(), stages: 2 }
    :sampling(_, sample) => Effort { ..sample.effort(), stages: 1 }
    :splitting(partition) => partition.effort()
  }
}

spec fn Work.leads_to_a_split(self) -> Bool { self is :sampling(_, _) | :splitting(_) }

fn Work.is_done(self) -> Bool {
  match self {
    :waiting(_) | :sampling(_, _) => false
    :sorting(sort) => sort.is_done()
    :splitting(partition) => partition.is_done()
  }
}

inline fn Work.question(self) -> Question? {
  match self {
    :waiting(_) => none
    :sorting(sort) | :sampling(_, sort) => sort.question()
    :splitting(partition) => partition.question()
  }
}

inline fn Work.answer(edit self, is_before: Bool) {
  proved require @question() is not none

  match edit self {
    :waiting(_) => panic("work that's waiting has asked nothing")
    :sorting(sort) => sort.answer(is_before)
    :sampling(_, sample) => sample.answer(is_before)
    :splitting(partition) => partition.answer(is_before)
  }
}

// Moves the work out, so that its items can go on to the next step without being copied.
fn Work.take_out(edit self) -> Work { replace(edit self, :waiting(Pile {})) }

// Gives up the step that's in progress, and keeps the runs.
fn Work.into_pile(take self) -> Pile {
  proved require @is_valid()
  claim is_permutation(result.items(), (old self).items()) and result.has_no_empty_run()
  claim every keys: Keys {
    if (old self).fits(keys) { result.fits(keys) }
  }

  match take self {
    :waiting(pile) | :sampling(pile, _) => pile
    :sorting(sort) => sort.into_pile()
    :splitting(partition) => partition.into_pile()
  }
}

// Lets `look` see the items as `into_pile` would give them, without giving up the step. A sort or a
// split has some of its runs cut in two, so only those have to be copied.
fn Work.lend_pile<T: Owned>(self, look: fn(Pile) -> T) -> T {
  proved require @is_valid()

  match self {
    :waiting(pile) | :sampling(pile, _) => look(pile)
    :sorting(_) | :splitting(_) => look((copy self).into_pile())
  }
}
