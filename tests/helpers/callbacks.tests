// The ways in which the tests answer a comparison.

import random
import ../../core/callback { Reply }
import ../../core/ordering { Index }
import ./folders { random_keys }

pub type Compare = fn(Index, Index) -> Reply

pub fn by_keys(keys: [Int], first: Index, second: Index) -> Reply {
  expect first != second
  Reply { sign: keys[first] - keys[second] }
}

pub fn never_asked(_first: Index, _second: Index) -> Reply { panic("it needs no comparison") }

pub const canceled: i32 = 125

// Replies as `compare` does until the patience has run out, and then cancels.
pub fn reply_or_cancel(edit patience: Int, first: Index, second: Index, compare: Compare) -> Reply {
  if patience == 0 { return Reply { error: canceled } }
  patience -= 1
  compare(first, second)
}

// Each pair's sign is looked up in a table, so the answers may be circular but never change.
pub type Signs = List<List<Int>>

pub fn signs_by_keys(keys: [Int]) -> Signs { keys.map(a => keys.map(b => (a - b).sign())) }

// Starts from consistent answers, and gives a few pairs a random one.
pub fn spoiled_signs(count: Size, spoiled_pairs: Size, seed: Int) -> Signs {
  keys = random_keys(count, count, seed)
  var signs = signs_by_keys(keys), rng = random.stream(seed, 1)
  for _ in 0..spoiled_pairs {
    (a, b, sign) = (rng.below(count), rng.below(count), rng.below(3) - 1)
    if a != b { (signs[a][b], signs[b][a]) = (sign, -sign) }
  }

  signs
}

// A common slip in C, which keeps only the low 32 bits of a difference.
pub fn wrapped_signs(sizes: [Int]) -> Signs {
  sizes.map(a => sizes.map(b => Int(i32.wrap(a - b)).sign()))
}
