// The terms that all the sorting steps share.
//
// No step calls the comparison itself. Each has a `question`, and moves on when it's given the
// `answer`, so work can stop between any two comparisons and lose nothing.

// An item's position in the caller's own list.
pub type Index = Size

// Items that are known to be in order.
pub type Run = List<Index>

// Items that are next to each other in the listing.
pub data Stretch { first: Index, last: Index } where first <= last

pub fn Stretch.has(self, item: Index) -> Bool { @first <= item <= @last }

// Does `first` come before `second`? A tie goes to the lower index, so the result is stable however
// the steps move items about.
pub data Question { first: Index, second: Index }

// `is_tie` says that the two are equal, so that only their indexes decided.
pub data Answer { is_before: Bool, is_tie: Bool = false }

pub spec fn Question.is_about(self, items: [Index]) -> Bool {
  items.has(@first) and items.has(@second)
}

// Comparisons are consistent if some key for each index explains them all. Claims about the order
// are made for every such list of keys. A step's `fits(keys)` says that all it knows is true of
// them.
pub type Keys = List<Int>

pub spec fn key_of(index: Int, keys: Keys) -> Int {
  if 0 <= index < keys.size { keys[index] } else { 0 }
}

pub spec fn agree_below(count: Int, keys: Keys, others: Keys) -> Bool {
  every index in 0..count { key_of(index, keys) == key_of(index, others) }
}

// The stable order.
pub spec fn precedes(a: Int, b: Int, keys: Keys) -> Bool {
  key_of(a, keys) < key_of(b, keys) or (key_of(a, keys) == key_of(b, keys) and a < b)
}

pub spec fn is_run(items: [Index], keys: Keys) -> Bool {
  every j in 0..items.size {
    every i in 0..j { not precedes(items[j], items[i], keys) }
  }
}

pub spec fn Stretch.is_among(self, items: [Index]) -> Bool {
  every item: Index {
    if @has(item) { items.has(item) }
  }
}

// The listing has them in order, or else in the opposite order.
pub spec fn Stretch.is_in_order(self, is_rising: Bool, keys: Keys) -> Bool {
  every a: Int {
    every b: Int {
      if @first <= a < b <= @last { precedes(a, b, keys) == is_rising }
    }
  }
}

// None of the later items precedes any of the earlier ones.
pub spec fn are_split(earlier: [Index], later: [Index], keys: Keys) -> Bool {
  every a in earlier {
    every b in later { not precedes(b, a, keys) }
  }
}

pub spec fn is_true_answer(question: Question?, is_before: Bool, keys: Keys) -> Bool {
  question is some(asked) and is_before == precedes(asked.first, asked.second, keys)
}

pub spec fn Answer.is_true(self, question: Question?, keys: Keys) -> Bool {
  is_true_answer(question, @is_before, keys)
    and question is some(asked)
    and @is_tie == (key_of(asked.first, keys) == key_of(asked.second, keys))
}
