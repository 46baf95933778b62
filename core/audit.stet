// Tests an order against the callback, one comparison at a time.
//
// It asks about each pair of neighbors, then each pair that's two apart, and so on, both ways
// round. So when a pair first disagrees with the order, an item between them has agreed with both,
// and the three make a circle.

import ./callback { Comparison, Relation }
import ./ordering { Index, Question }

// What a checking pass found.
pub type Finding =
  // Every comparison that the pass made agrees with the order.
  | consistent
  // Two or three answers that no order can satisfy. Each one's second item is the next one's first,
  // and the last leads back to the start, as in a < b, b = c, c < a.
  | circular(List<Comparison>)
  // The order has `first` just before `second`, and the callback now says otherwise, but the pass
  // met no circle. Either its answers have changed, or finding the circle takes a longer reach.
  | misplaced(Comparison)

pub type Audit {
  pub readonly order: List<Index>,
  // For each position so far, how many times the order has risen and not tied before it.
  levels: List<Size> = [0],
  // The pair that's being asked about is at `at` and `at + distance`.
  at: Size = 0,
  distance: Size = 1,
  // The answer for that pair, while it's asked the other way round.
  forward: Relation? = none,
}

pub fn Audit.new(take order: List<Index>) -> Audit { Audit { order } }

// Returns none once every pair that's at most `reach` apart has agreed with the order.
pub fn Audit.question(self, reach: Int) -> Question? {
  if @distance > reach or @distance >= @order.size { return none }
  (earlier, later) = (@order[@at], @order[@at + @distance])
  if @forward is none {
    Question { first: earlier, second: later }
  } else {
    Question { first: later, second: earlier }
  }
}

// Returns a finding if this answer shows a contradiction.
pub fn Audit.answer(edit self, relation: Relation) -> Finding? {
  require @distance < @order.size

  forward = @forward else {
    @forward = relation
    return none
  }

  if @contradiction(forward, relation) is some(finding) { return finding }
  if @distance == 1 {
    @levels.push(@levels[@at] + if forward is :less { 1 } else { 0 })
  }

  @forward = none
  if @at + @distance + 1 < @order.size { @at += 1 } else { (@at, @distance) = (0, @distance + 1) }
  none
}

fn Audit.contradiction(self, forward: Relation, backward: Relation) -> Finding? {
  (from, to) = (@at, @at + @distance)
  there = Comparison { first: @order[from], second: @order[to], relation: forward }
  back = Comparison { first: @order[to], second: @order[from], relation: backward }
  if backward != opposite(forward) { return :circular([there, back]) }

  if @distance == 1 {
    return if there.is_in_order() { none } else { :misplaced(there) }
  }

  if there == @expected(from, to) { return none }
  :circular([@expected(from, from + 1), @expected(from + 1, to), back])
}

// What the neighbors' answers imply for two positions, where `from` is the earlier.
fn Audit.expected(self, from: Size, to: Size) -> Comparison {
  relation: Relation = if @levels[from] == @levels[to] { :equal } else { :less }
  Comparison { first: @order[from], second: @order[to], relation }
}

table opposite(relation: Relation) -> Relation {
  :less    => :greater
  :equal   => :equal
  :greater => :less
}
