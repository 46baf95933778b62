// Finds whether a refreshed listing is still in order, or in the opposite order. It goes through
// the listing like a scan, but doesn't ask about two neighbors that are both in the run that was
// kept.

import ./ordering { Index, Keys, Question, Run, is_run, is_true_answer, precedes }
import ./pile { Pile }

// `found` is the start of the listing, and the rest is `kept[at..]` mixed with `loose`, which is
// taken from the end. Only the first `anchored` items found are known to lead on to `kept[at..]`.
pub type Rescan {
  is_rising: Bool,
  found: List<Index>,
  anchored: Size,
  kept: List<Index>,
  at: Size,
  loose: List<Index>,
}
  claim @anchored <= @found.size and @at <= @kept.size

pub spec fn Rescan.items(self) -> [Index] { @found + @kept[@at..] + @loose }

pub spec fn Rescan.items_left(self) -> Int { @kept.size - @at + @loose.size }

spec fn may_follow(later: Index, earlier: Index, is_rising: Bool, keys: Keys) -> Bool {
  not if is_rising { precedes(later, earlier, keys) } else { precedes(earlier, later, keys) }
}

spec fn is_ordered(items: [Index], is_rising: Bool, keys: Keys) -> Bool {
  every j in 0..items.size {
    every i in 0..j { may_follow(items[j], items[i], is_rising, keys) }
  }
}

pub spec fn Rescan.fits(self, keys: Keys) -> Bool {
  is_ordered(@found, @is_rising, keys)
    and is_ordered(@kept, @is_rising, keys)
    and every j in @at..@kept.size {
      every i in 0..@anchored { may_follow(@kept[j], @found[i], @is_rising, keys) }
    }
}

pub fn Rescan.new(take run: Run, take loose: List<Index>) -> Rescan {
  require not run.is_empty(), not loose.is_empty()
  claim is_permutation(result.items(), old run + old loose) and result.question() is not none
  claim every keys: Keys {
    if is_run(old run, keys) { result.fits(keys) }
  }

  is_rising = run[0] < run[run.size - 1]
  if not is_rising { run.reverse() }

  var found = List<Index>()
  found.reserve(run.size + loose.size)
  var rescan = Rescan { is_rising, found, anchored: 0, kept: run, at: 0, loose }
  rescan.take_next()
  rescan.pass_known()
  rescan
}

fn Rescan.is_kept_next(self) -> Bool {
  @at < @kept.size and (@loose.is_empty() or @kept[@at] < @loose[@loose.size - 1])
}

fn Rescan.next(self) -> Index? {
  if @is_kept_next() { @kept[@at] } else { @loose.last() }
}

// Returns none at the end of the listing.
pub fn Rescan.question(self) -> Question? {
  claim if result is some(question) { question.is_about(@items()) }

  Question { first: try @found.last(), second: try @next() }
}

// Returns whether there's another question, which there isn't once the order is broken.
pub fn Rescan.answer(edit self, is_before: Bool) -> Bool {
  proved require @question() is not none
  claim if result {
    @question() is not none and @items_left() < (old self).items_left()
  }

  claim is_permutation(@items(), (old self).items())
  claim every keys: Keys {
    if (old self).fits(keys) and is_true_answer((old self).question(), is_before, keys) {
      @fits(keys)
    }
  }

  if is_before != @is_rising { return false }
  @take_next()
  @pass_known()
  @next() is not none
}

spec fn Rescan.is_continued(self, keys: Keys) -> Bool {
  next = @next() else return true
  every item in @found { may_follow(next, item, @is_rising, keys) }
}

fn Rescan.take_next(edit self) {
  claim is_permutation(@items(), (old self).items())
  claim every keys: Keys {
    if (old self).fits(keys) and (old self).is_continued(keys) { @fits(keys) }
  }

  if @is_kept_next() {
    @found.push(@kept[@at])
    (@at, @anchored) = (@at + 1, @found.size)
  } else if @loose.pop() is some(item) {
    @found.push(item)
  }
}

fn Rescan.pass_known(edit self) {
  claim is_permutation(@items(), (old self).items()) and @loose.size == old @loose.size
  claim @found.size >= old @found.size and @items_left() <= (old self).items_left()
  claim every keys: Keys {
    if (old self).fits(keys) { @fits(keys) }
  }

  while @anchored == @found.size and @is_kept_next() {
    decreases @kept.size - @at
    invariant is_permutation(@items(), (old self).items()) and @loose.size == old @loose.size

    @take_next()
  }
}

// Stops, and returns the items as one run and some loose ones.
pub fn Rescan.into_pile(take self) -> Pile {
  claim is_permutation(result.items(), (old self).items()) and result.has_no_empty_run()
  claim every keys: Keys {
    if (old self).fits(keys) { result.fits(keys) }
  }

  var run = take @found, pile = Pile { loose: take @loose }
  if @at < @kept.size {
    pile.loose.append(run.split_off(@anchored).reversed())
    run.extend(@kept[@at..])
  }

  if not @is_rising { run.reverse() }
  pile.add_run(run)
  pile
}
