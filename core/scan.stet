// Finds a run that's already in order, or in the opposite order.

import ./changes { Changes }
import ./ordering { Index, Keys, Question, Run, is_run, is_true_answer, precedes }

pub type Scan { found: List<Index>, is_rising: Bool }
  claim not @found.is_empty()

pub spec fn Scan.items(self) -> [Index] { @found }

pub spec fn Scan.fits(self, keys: Keys) -> Bool {
  every j in 0..@found.size {
    every i in 0..j {
      not if @is_rising {
        precedes(@found[j], @found[i], keys)
      } else {
        precedes(@found[i], @found[j], keys)
      }
    }
  }
}

pub fn Scan.new(first: Index) -> Scan { Scan { found: [first], is_rising: true } }

pub fn Scan.size(self) -> Size { @found.size }

pub fn Scan.question(self, next: Index) -> Question {
  Question { first: @found[@found.size - 1], second: next }
}

// Takes `next` if it continues the run, and returns whether it did.
pub fn Scan.answer(edit self, next: Index, is_before: Bool) -> Bool {
  claim every keys: Keys {
    if (old self).fits(keys) and is_true_answer((old self).question(next), is_before, keys) {
      @fits(keys)
    }
  }

  if @found.size > 1 and is_before != @is_rising { return false }
  @is_rising = is_before
  @found.push(next)
  true
}

pub fn Scan.into_run(take self) -> Run {
  claim is_permutation(result, (old self).items())
  claim every keys: Keys {
    if (old self).fits(keys) { is_run(result, keys) }
  }

  if @is_rising { take @found } else { @found.reversed() }
}

// Returns the same scan of the items that were kept, or none if they're all gone.
pub fn Scan.carried(self, changes: Changes) -> Scan? {
  claim if result is some(scan) { changes.carries(@items(), scan.items()) }
  claim if result is some(scan) {
    every old_keys: Keys {
      every keys: Keys {
        if changes.keeps(old_keys, keys) and @fits(old_keys) { scan.fits(keys) }
      }
    }
  }

  var found = changes.carry((copy self).into_run())
  if not @is_rising { found.reverse() }
  if found.is_empty() { none } else { Scan { found, is_rising: @is_rising } }
}
