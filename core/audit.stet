// Tests an order against the callback, one comparison at a time.
//
// It asks about each pair of neighbors, then each pair that's two apart, and so on, both ways
// round. So when a pair first disagrees with the order, an item between them has agreed with both,
// and the three make a circle.

import ./callback { Comparison, Relation, Transcript }
import ./ordering { Index, Keys, Question, is_run, key_of }
import ./ranks { has_each_index_once }

// What a checking pass found.
pub type Finding =
  // Every comparison that the pass made agrees with the order. The sort's own aren't judged.
  | consistent
  // Two or three answers that no order can satisfy. Each one's second item is the next one's first,
  // and the last leads back to the start, as in a < b, b = c, c < a.
  | circular(List<Comparison>)
  // The order has `first` just before `second`, and the callback now says otherwise, but the pass
  // found no circle. Either its answers have changed, or finding the circle takes a longer reach.
  | misplaced(Comparison)

// The links join up, none points the opposite way to another, and they aren't all ties.
pub spec fn is_circle(links: [Comparison]) -> Bool {
  claim every keys: Keys {
    if result {
      any link in links { not link.is_true_of(keys) }
    }
  }

  is_joined = match links {
    [a, b] => a.second == b.first and b.second == a.first
    [a, b, c] => a.second == b.first and b.second == c.first and c.second == a.first
    else => false
  }

  is_joined
    and links.any(link => link.relation is :less) != links.any(link => link.relation is :greater)
}

pub type Audit {
  pub readonly order: List<Index>,
  // For each position so far, how many times the order has risen and not tied before it.
  levels: List<Size> = [0],
  // The pair that's being asked about is at `at` and `at + distance`.
  pub readonly at: Size = 0,
  pub readonly distance: Size = 1,
  // The answer for that pair, while it's asked the other way round.
  pub readonly forward: Relation? = none,
}
  claim @distance >= 1 and (@distance >= @order.size or @at + @distance < @order.size)
  claim @levels.size == if @distance == 1 { @at + 1 } else { @order.size }
  claim every j in 0..@levels.size {
    @levels[j] <= j and every i in 0..j { @levels[i] <= @levels[j] }
  }
  claim every j in 0..min(@levels.size, @order.size) {
    every i in 0..j { @levels[i] < @levels[j] or @order[i] < @order[j] }
  }

// The callback really gave each answer that the audit remembers.
pub spec fn Audit.is_backed_by(self, transcript: Transcript) -> Bool {
  (every to in 0..@levels.size {
    every from in 0..to {
      if @has_passed(from, to) { transcript.answers.has(@expected(from, to)) }
    }
  })
    and if @forward is some(relation) and @distance < @order.size {
      transcript.answers.has(Comparison {
        first: @order[@at],
        second: @order[@at + @distance],
        relation,
      })
    }
}

spec fn Audit.has_passed(self, from: Int, to: Int) -> Bool {
  to < @order.size and (to - from < @distance or (to - from == @distance and from < @at))
}

// What `consistent` means. Every two items within reach, and the first item with every other, were
// asked about both ways round, and some keys both explain all the answers and put the items in this
// order.
pub spec fn confirms(answers: [Comparison], order: [Index], reach: Int) -> Bool {
  (every to in 0..order.size {
    every from in 0..to {
      if from == 0 or to - from <= reach { was_asked_both_ways(order[from], order[to], answers) }
    }
  }) and any keys: Keys { explains(keys, answers, order) }
}

spec fn explains(keys: Keys, answers: [Comparison], order: [Index]) -> Bool {
  is_run(order, keys) and every answer in answers { answer.is_true_of(keys) }
}

spec fn was_asked_both_ways(a: Index, b: Index, answers: [Comparison]) -> Bool {
  was_asked(a, b, answers) and was_asked(b, a, answers)
}

spec fn was_asked(first: Index, second: Index, answers: [Comparison]) -> Bool {
  any answer in answers { answer.first == first and answer.second == second }
}

// These are the answers that the audit has had, and its levels explain all that it has judged.
pub spec fn Audit.accounts_for(self, answers: [Comparison]) -> Bool {
  (every to in 0..@order.size {
    every from in 0..to {
      if @has_passed(from, to) { was_asked_both_ways(@order[from], @order[to], answers) }
    }
  })
    and (if @unjudged() is some(answer) { answers.has(answer) })
    and every keys: Keys {
      if @has_levels_of(keys) {
        every answer in answers { answer.is_true_of(keys) or @unjudged() == answer }
      }
    }
}

spec fn Audit.unjudged(self) -> Comparison? {
  relation = try @forward
  if @distance >= @order.size { return none }
  Comparison { first: @order[@at], second: @order[@at + @distance], relation }
}

spec fn Audit.has_levels_of(self, keys: Keys) -> Bool {
  every at in 0..min(@levels.size, @order.size) { key_of(@order[at], keys) == @levels[at] }
}

// Each item's level will do as its key.
pub proof fn finished_audit_confirms(audit: Audit, answers: [Comparison], reach: Int) {
  require has_each_index_once(audit.order, audit.order.size)
  require reach >= 1, audit.accounts_for(answers), audit.question(reach) is none
  claim confirms(answers, audit.order, reach)

  keys = range_list(0, audit.order.size).map(index => audit.level_of(index))
  prove every at in 0..audit.order.size { audit.level_of(audit.order[at]) == audit.levels[at] }
  prove audit.has_levels_of(keys)
  prove explains(keys, answers, audit.order)
}

spec fn Audit.level_of(self, index: Int) -> Int {
  at = @order.find_where(item => item == index) else return 0
  @levels.get(at) else 0
}

pub spec fn Finding.is_backed_by(self, transcript: Transcript) -> Bool {
  match self {
    :consistent => true
    :circular(links) => is_circle(links) and transcript.includes(links)
    :misplaced(pair) => not pair.is_in_order() and transcript.answers.has(pair)
  }
}

pub spec fn are_neighbors(pair: Comparison, order: [Index]) -> Bool {
  any at in 1..order.size { order[at - 1] == pair.first and order[at] == pair.second }
}

pub fn Audit.new(take order: List<Index>) -> Audit {
  claim result.order == order and every transcript: Transcript { result.is_backed_by(transcript) }
  claim result.accounts_for([])

  Audit { order }
}

// Returns none once every pair that's at most `reach` apart has agreed with the order. A pair that
// was begun under a longer reach is finished, since its first answer hasn't been judged yet.
pub fn Audit.question(self, reach: Int) -> Question? {
  is_due = @distance <= reach or @forward is not none
  if is_due and @distance < @order.size { @next_pair() } else { none }
}

fn Audit.next_pair(self) -> Question {
  require @distance < @order.size

  (earlier, later) = (@order[@at], @order[@at + @distance])
  if @forward is none {
    Question { first: earlier, second: later }
  } else {
    Question { first: later, second: earlier }
  }
}

// Returns a finding if this answer shows a contradiction.
pub fn Audit.answer(edit self, relation: Relation) -> Finding? {
  require @distance < @order.size
  spec asked = (old self).next_pair()
  claim @order == old @order and result != some(:consistent)
  claim if result is some(:misplaced(pair)) { are_neighbors(pair, @order) }
  claim every transcript: Transcript {
    if (old self).is_backed_by(transcript) and transcript.answers.has(Comparison {
      first: asked.first,
      second: asked.second,
      relation,
    }) {
      @is_backed_by(transcript) and if result is some(finding) { finding.is_backed_by(transcript) }
    }
  }

  claim every answers: [Comparison] {
    if result is none and (old self).accounts_for(answers) {
      @accounts_for(answers + [Comparison { first: asked.first, second: asked.second, relation }])
    }
  }

  forward = @forward else {
    @forward = relation
    return none
  }

  if @contradiction(forward, relation) is some(finding) { return finding }
  if @distance == 1 {
    @levels.push(@levels[@at] + if forward is :less { 1 } else { 0 })
  }

  @forward = none
  if @at + @distance + 1 < @order.size { @at += 1 } else { (@at, @distance) = (0, @distance + 1) }
  none
}

fn Audit.contradiction(self, forward: Relation, backward: Relation) -> Finding? {
  require @distance < @order.size

  (from, to) = (@at, @at + @distance)
  there = Comparison { first: @order[from], second: @order[to], relation: forward }
  back = Comparison { first: @order[to], second: @order[from], relation: backward }
  if backward != opposite(forward) { return :circular([there, back]) }

  if @distance == 1 {
    return if there.is_in_order() { none } else { :misplaced(there) }
  }

  if there == @expected(from, to) { return none }
  :circular([@expected(from, from + 1), @expected(from + 1, to), back])
}

// What the neighbors' answers imply for two positions, where `from` is the earlier.
fn Audit.expected(self, from: Size, to: Size) -> Comparison {
  require from < to, to < @levels.size, to < @order.size

  relation: Relation = if @levels[from] == @levels[to] { :equal } else { :less }
  Comparison { first: @order[from], second: @order[to], relation }
}

table opposite(relation: Relation) -> Relation {
  :less    => :greater
  :equal   => :equal
  :greater => :less
}
