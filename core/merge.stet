// Merges two runs, one comparison at a time.

import ./changes { Changes }
import ./effort { Effort }
import ./ordering { Index, Keys, Question, Run, are_split, is_run, is_true_answer, precedes }

// A run whose items before `at` have been merged.
type Cursor { run: Run, at: Size = 0 }
  claim @at <= @run.size

fn Cursor.rest(self) -> [Index] { @run[@at..] }

// Searches `target` for the place of `source`'s next item, which is somewhere in `low..=high`.
pub type Merge { merged: Run, source: Cursor, target: Cursor, low: Size, high: Size }
  claim @source.at == @source.run.size or @target.at <= @low < @high <= @target.run.size

pub spec fn Merge.items(self) -> [Index] { @merged + @target.rest() + @source.rest() }

pub spec fn Merge.fits(self, keys: Keys) -> Bool {
  is_run(@merged, keys)
    and is_run(@source.run, keys)
    and is_run(@target.run, keys)
    and are_split(@merged, @source.rest(), keys)
    and are_split(@merged, @target.rest(), keys)
    and if @source.run.get(@source.at) is some(item) {
      (every at in @target.at..@low { precedes(@target.run[at], item, keys) })
        and (every at in @high..@target.run.size { not precedes(@target.run[at], item, keys) })
    }
}

// A search passes about this many items before its strides start to double.
const gallop_after = 4

pub spec fn Merge.effort(self) -> Effort {
  Effort { items: @source.rest().size + @target.rest().size, places: @high - @low }
}

pub fn Merge.new(take source: Run, take target: Run) -> Merge {
  require not target.is_empty()
  claim result.items() == target + source
  claim result.is_done() == source.is_empty()
  claim every keys: Keys {
    if is_run(source, keys) and is_run(target, keys) { result.fits(keys) }
  }

  var merged = List<Index>()
  merged.reserve(source.size + target.size)
  high = target.size
  Merge { merged, source: Cursor { run: source }, target: Cursor { run: target }, low: 0, high }
}

// Returns none once the merge is done.
pub fn Merge.question(self) -> Question? {
  claim (result is none) == @is_done()
  claim if result is some(question) { question.is_about(@items()) }

  second = try @source.run.get(@source.at)
  Question { first: @target.run[@probe()], second }
}

pub fn Merge.is_done(self) -> Bool { @source.at == @source.run.size }

pub fn Merge.answer(edit self, is_before: Bool) {
  require not @is_done()
  claim @effort().is_less((old self).effort())
  claim is_permutation(@items(), (old self).items())
  claim every keys: Keys {
    if (old self).fits(keys) and is_true_answer((old self).question(), is_before, keys) {
      @fits(keys)
    }
  }

  probe = @probe()
  (low, high) = if is_before { (probe + 1, @high) } else { (@low, probe) }
  if low == high { @place(low) } else { (@low, @high) = (low, high) }
}

// Runs of like size are walked an item at a time. The stride is longer if the target is much the
// longer run or keeps winning, up to a plain binary search.
fn Merge.probe(self) -> Size {
  require not @is_done()
  claim @low <= result < @high

  spacing = @target.rest().size / @source.rest().size
  stride = max(1, max(spacing, @low - @target.at - gallop_after))
  min(@low + stride - 1, (@low + @high) / 2)
}

spec fn Merge.is_place(self, position: Int, keys: Keys) -> Bool {
  item = @source.run.get(@source.at) else return false
  every at in @target.at..@target.run.size {
    precedes(@target.run[at], item, keys) == (at < position)
  }
}

// Merges the target's items up to `position`, and then the source's next item.
fn Merge.place(edit self, position: Size) {
  require not @is_done(), @low <= position <= @high
  claim is_permutation(@items(), (old self).items())
  claim every keys: Keys {
    if (old self).fits(keys) and (old self).is_place(position, keys) { @fits(keys) }
  }

  is_source_ahead = position == @target.at
  @merged.extend(@target.run[@target.at..position])
  @merged.push(@source.run[@source.at])
  @target.at = position
  @source.at += 1

  // Only the target is passed in strides, so the run that's ahead takes that part.
  if not @source.rest().is_empty() and (is_source_ahead or @target.rest().is_empty()) {
    swap(edit @source, edit @target)
  }

  (@low, @high) = (@target.at, @target.run.size)
}

// Stops, and returns the items as two runs. The second is empty if the merge was done.
pub fn Merge.into_runs(take self) -> (Run, Run) {
  claim result.0 + result.1 == (old self).items()
  claim every keys: Keys {
    if (old self).fits(keys) { is_run(result.0, keys) and is_run(result.1, keys) }
  }

  var merged = take @merged
  merged.extend(@target.rest())
  (merged, copy @source.rest())
}

// Returns the same merge of the items that were kept, or none if the rest of either run is gone.
pub fn Merge.carried(self, changes: Changes) -> Merge? {
  claim if result is some(merge) { not merge.is_done() }
  claim if result is some(merge) { changes.carries(@items(), merge.items()) }
  claim if result is some(merge) {
    every old_keys: Keys {
      every keys: Keys {
        if changes.keeps(old_keys, keys) and @fits(old_keys) { merge.fits(keys) }
      }
    }
  }

  (source, target) = (changes.carry(@source.rest()), changes.carry(@target.rest()))
  if source.is_empty() or target.is_empty() { return none }

  var merged = changes.carry(@merged)
  merged.reserve(source.size + target.size)
  high = target.size
  Merge { merged, source: Cursor { run: source }, target: Cursor { run: target }, low: 0, high }
}
