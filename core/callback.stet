// The one place that calls the caller's comparison.

import ./ordering { Index, Question }

// What the callback returns for a pair of items. Every value of both fields has a meaning, so no
// callback can return one that stops the program.
pub data Reply {
  // Negative if the first item comes first, positive if the second does, and 0 if they're equal.
  sign: Int = 0,
  // Anything but 0 stops the call, which returns this code, such as EIO or ECANCELED.
  error: i32 = 0,
}

// The callback returned `error` when it was asked about these items.
pub data Interruption { first: Index, second: Index, error: i32 }

pub type Relation = less | equal | greater

// One answer from the callback, which said that `first` is less than, equal to or greater than
// `second`.
pub data Comparison { first: Index, second: Index, relation: Relation }

// Whether a stable sort puts `first` before `second`.
pub fn Comparison.is_in_order(self) -> Bool {
  @relation is :less or (@relation is :equal and @first < @second)
}

pub fn ask(question: Question, compare: fn(Index, Index) -> Reply) -> Relation fails Interruption {
  Question { first, second } = question
  reply = compare(first, second)
  if reply.error != 0 { fail Interruption { first, second, error: reply.error } }
  if reply.sign < 0 { :less } else if reply.sign == 0 { :equal } else { :greater }
}

pub fn is_before(question: Question, compare: fn(Index, Index) -> Reply) -> Bool
    fails Interruption {
  Question { first, second } = question
  if first == second { return false }  // A partition has come to its own pivot.
  Comparison { first, second, relation: ask(question, compare) }.is_in_order()
}
