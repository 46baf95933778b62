// The one place that calls the caller's comparison.

import ./ordering { Index, Question }

// What the callback returns for a pair of items. Every value of both fields has a meaning, so no
// callback can return one that stops the program.
pub data Reply {
  // Negative if the first item comes first, positive if the second does, and 0 if they're equal.
  sign: Int = 0,
  // Anything but 0 stops the call, which returns this code, such as EIO or ECANCELED.
  error: i32 = 0,
}

// The callback returned `error` when it was asked about these items.
pub data Interruption { first: Index, second: Index, error: i32 }

pub type Relation = less | equal | greater

pub fn ask(question: Question, compare: fn(Index, Index) -> Reply) -> Relation fails Interruption {
  Question { first, second } = question
  reply = compare(first, second)
  if reply.error != 0 { fail Interruption { first, second, error: reply.error } }
  if reply.sign < 0 { :less } else if reply.sign == 0 { :equal } else { :greater }
}

pub fn is_before(question: Question, compare: fn(Index, Index) -> Reply) -> Bool
    fails Interruption {
  if question.first == question.second { return false }  // A partition has come to its own pivot.
  match ask(question, compare) {
    :less => true
    :equal => question.first < question.second
    :greater => false
  }
}
