// The terms that all the sorting steps share.
//
// No step calls the comparison itself. Each has a `question`, and moves on when it's given the
// `answer`, so work can stop between any two comparisons and lose nothing.

// An item's position in the caller's own list.
pub type Index = Size

// Items that are known to be in order.
pub type Run = List<Index>

// Does `first` come before `second`? A tie goes to the lower index, so the result is stable however
// the steps move items about.
pub data Question { first: Index, second: Index }

pub spec fn Question.is_about(self, items: [Index]) -> Bool {
  items.has(@first) and items.has(@second)
}
