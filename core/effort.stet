// How much work a step has left. It falls with every answer, whatever that is, which proves that no
// callback can keep a call going forever. Only claims use this.

// These are compared from the left, so a later part may grow whenever an earlier one falls.
pub spec data Effort { stages: Int = 0, steps: Int = 0, items: Int = 0, places: Int = 0 }

pub spec fn Effort.is_less(self, other: Effort) -> Bool {
  if @stages != other.stages { return 0 <= @stages < other.stages }
  if @steps != other.steps { return 0 <= @steps < other.steps }
  if @items != other.items { return 0 <= @items < other.items }
  0 <= @places < other.places
}
