// Tests an order against the callback, one comparison at a time.
//
// It asks about each pair of neighbors, then each pair that's two apart, and so on, both ways
// round. Last come the first item's pairs that are out of reach, nearest first. So when a pair
// first disagrees with the order, an item between them has agreed with both, and the three make a
// circle.

import ./callback { Comparison, Relation, Transcript }
import ./ordering { Index, Keys, Question, is_run, key_of }
import ./ranks { has_each_index_once }

// What a checking pass found.
pub type Finding =
  // Every comparison that the pass made agrees with the order. The sort's own aren't judged.
  | consistent
  // Two or three answers that no order can satisfy. Each one's second item is the next one's first,
  // and the last leads back to the start, as in a < b, b = c, c < a.
  | circular(List<Comparison>)
  // The order has `first` just before `second`, and the callback now says otherwise, but the pass
  // found no circle. Either its answers have changed, or finding the circle takes a longer reach.
  | misplaced(Comparison)

// The links join up, none points the opposite way to another, and they aren't all ties.
pub spec fn is_circle(links: [Comparison]) -> Bool {
  claim every keys: Keys {
    if result {
      any link in links { not link.is_true_of(keys) }
    }
  }

  is_joined = match links {
    [a, b] => a.second == b.first and b.second == a.first
    [a, b, c] => a.second == b.first and b.second == c.first and c.second == a.first
    else => false
  }

  is_joined
    and links.any(link => link.relation is :less) != links.any(link => link.relation is :greater)
}

// Two positions in the order, where `from` is the earlier.
pub data Pair { from: Size, to: Size }

pub type Audit {
  pub readonly order: List<Index>,
  // For each position so far, how many times the order has risen and not tied before it.
  levels: List<Size> = [0],
  // The next pair by distance is at `at` and `at + distance`.
  pub readonly at: Size = 0,
  pub readonly distance: Size = 1,
  // The first item has agreed with each one before this position.
  pub readonly next_for_first: Size = 1,
  // A pair and its answer, while it's asked the other way round.
  pub readonly begun: (Pair, Relation)? = none,
}
  claim @distance >= 1 and (@at <= 1 or @at + @distance < @order.size)
  claim if @at == 0 { @next_for_first == @distance } else { @next_for_first > @distance }
  claim if @distance == 1 { @next_for_first <= 2 }
  // A begun pair is the next by distance, or the first item's next once the neighbors are done.
  claim if @begun is some((pair, _)) {
    pair.to < @order.size
      and if pair.from == 0 {
        pair.to == @next_for_first and (@at == 0 or @distance > 1)
      } else {
        pair.from == @at and pair.to == @at + @distance
      }
  }
  claim @levels.size == if @distance == 1 { @at + 1 } else { @order.size }
  claim every j in 0..@levels.size {
    @levels[j] <= j and every i in 0..j { @levels[i] <= @levels[j] }
  }
  claim every j in 0..min(@levels.size, @order.size) {
    every i in 0..j { @levels[i] < @levels[j] or @order[i] < @order[j] }
  }

// The callback really gave each answer that the audit remembers.
pub spec fn Audit.is_backed_by(self, transcript: Transcript) -> Bool {
  (every to in 0..@levels.size {
    every from in 0..to {
      if @has_passed(from, to) { transcript.answers.has(@expected(from, to)) }
    }
  }) and if @unjudged() is some(answer) { transcript.answers.has(answer) }
}

spec fn Audit.has_passed(self, from: Int, to: Int) -> Bool {
  to < @order.size
    and if from == 0 {
      to < @next_for_first
    } else {
      to - from < @distance or (to - from == @distance and from < @at)
    }
}

// What `consistent` means. Every two items within reach, and the first item with every other, were
// asked about both ways round, and some keys both explain all the answers and put the items in this
// order.
pub spec fn confirms(answers: [Comparison], order: [Index], reach: Int) -> Bool {
  (every to in 0..order.size {
    every from in 0..to {
      if from == 0 or to - from <= reach { was_asked_both_ways(order[from], order[to], answers) }
    }
  }) and any keys: Keys { explains(keys, answers, order) }
}

spec fn explains(keys: Keys, answers: [Comparison], order: [Index]) -> Bool {
  is_run(order, keys) and every answer in answers { answer.is_true_of(keys) }
}

spec fn was_asked_both_ways(a: Index, b: Index, answers: [Comparison]) -> Bool {
  was_asked(a, b, answers) and was_asked(b, a, answers)
}

spec fn was_asked(first: Index, second: Index, answers: [Comparison]) -> Bool {
  any answer in answers { answer.first == first and answer.second == second }
}

// These are the answers that the audit has had, and its levels explain all that it has judged.
pub spec fn Audit.accounts_for(self, answers: [Comparison]) -> Bool {
  (every to in 0..@order.size {
    every from in 0..to {
      if @has_passed(from, to) { was_asked_both_ways(@order[from], @order[to], answers) }
    }
  })
    and (if @unjudged() is some(answer) { answers.has(answer) })
    and every keys: Keys {
      if @has_levels_of(keys) {
        every answer in answers { answer.is_true_of(keys) or @unjudged() == answer }
      }
    }
}

spec fn Audit.unjudged(self) -> Comparison? {
  (pair, relation) = try @begun
  Comparison { first: @order[pair.from], second: @order[pair.to], relation }
}

spec fn Audit.has_levels_of(self, keys: Keys) -> Bool {
  every at in 0..min(@levels.size, @order.size) { key_of(@order[at], keys) == @levels[at] }
}

// Each item's level will do as its key.
pub proof fn finished_audit_confirms(audit: Audit, answers: [Comparison], reach: Int) {
  require has_each_index_once(audit.order, audit.order.size)
  require reach >= 1, audit.accounts_for(answers), audit.question(reach) is none
  claim confirms(answers, audit.order, reach)

  keys = range_list(0, audit.order.size).map(index => audit.level_of(index))
  prove every at in 0..audit.order.size { audit.level_of(audit.order[at]) == audit.levels[at] }
  prove audit.has_levels_of(keys)
  prove explains(keys, answers, audit.order)
}

spec fn Audit.level_of(self, index: Int) -> Int {
  at = @order.find_where(item => item == index) else return 0
  @levels.get(at) else 0
}

pub spec fn Finding.is_backed_by(self, transcript: Transcript) -> Bool {
  match self {
    :consistent => true
    :circular(links) => is_circle(links) and transcript.includes(links)
    :misplaced(pair) => not pair.is_in_order() and transcript.answers.has(pair)
  }
}

pub spec fn are_neighbors(pair: Comparison, order: [Index]) -> Bool {
  any at in 1..order.size { order[at - 1] == pair.first and order[at] == pair.second }
}

pub fn Audit.new(take order: List<Index>) -> Audit {
  claim result.order == order and every transcript: Transcript { result.is_backed_by(transcript) }
  claim result.accounts_for([])

  Audit { order }
}

// Returns none once every pair that's at most `reach` apart, or has the first item, has agreed with
// the order.
pub fn Audit.question(self, reach: Int) -> Question? {
  pair = try @next_pair(reach)
  (earlier, later) = (@order[pair.from], @order[pair.to])
  if @begun is none {
    Question { first: earlier, second: later }
  } else {
    Question { first: later, second: earlier }
  }
}

// A pair that was begun under another reach is finished, since its first answer hasn't been judged
// yet.
fn Audit.next_pair(self, reach: Int) -> Pair? {
  if @begun is some((pair, _)) { return pair }
  if @distance <= reach and @at + @distance < @order.size {
    return Pair { from: @at, to: @at + @distance }
  }

  if @next_for_first < @order.size { Pair { from: 0, to: @next_for_first } } else { none }
}

// Takes the answer to `question(reach)`. Returns a finding if it shows a contradiction.
pub fn Audit.answer(edit self, reach: Int, relation: Relation) -> Finding? {
  require reach >= 1, @next_pair(reach) is not none
  spec given = (old self).question(reach).map(asked => {
    Comparison { first: asked.first, second: asked.second, relation }
  })

  claim @order == old @order and result != some(:consistent)
  claim if result is some(:misplaced(pair)) { are_neighbors(pair, @order) }
  claim every transcript: Transcript {
    if (old self).is_backed_by(transcript)
        and given is some(answer)
        and transcript.answers.has(answer) {
      @is_backed_by(transcript) and if result is some(finding) { finding.is_backed_by(transcript) }
    }
  }

  claim every answers: [Comparison] {
    if result is none and (old self).accounts_for(answers) and given is some(answer) {
      @accounts_for(answers + [answer])
    }
  }

  pair = @next_pair(reach) else panic("a pair is due")
  (_, forward) = @begun else {
    @begun = (pair, relation)
    return none
  }

  if @contradiction(pair, forward, relation) is some(finding) { return finding }
  if @distance == 1 {
    @levels.push(@levels[@at] + if forward is :less { 1 } else { 0 })
  }

  @begun = none

  // The pair may be both the first item's next and the next by distance.
  if pair.from == 0 { @next_for_first += 1 }
  if pair.from == @at {
    if pair.to + 1 < @order.size {
      @at += 1
    } else {
      // Under a shorter reach, the first item may have had its pair at the new distance already.
      @distance += 1
      @at = if @distance < @next_for_first { 1 } else { 0 }
    }
  }

  none
}

fn Audit.contradiction(self, pair: Pair, forward: Relation, backward: Relation) -> Finding? {
  require @begun == (pair, forward)

  Pair { from, to } = pair
  there = Comparison { first: @order[from], second: @order[to], relation: forward }
  back = Comparison { first: @order[to], second: @order[from], relation: backward }
  if backward != opposite(forward) { return :circular([there, back]) }

  if @distance == 1 {
    return if there.is_in_order() { none } else { :misplaced(there) }
  }

  if there == @expected(from, to) { return none }

  // Out of reach, only the item just before `to` is sure to have been asked about with both.
  between = if to - from > @distance { to - 1 } else { from + 1 }
  :circular([@expected(from, between), @expected(between, to), back])
}

// What the neighbors' answers imply for two positions, where `from` is the earlier.
fn Audit.expected(self, from: Size, to: Size) -> Comparison {
  require from < to, to < @levels.size, to < @order.size

  relation: Relation = if @levels[from] == @levels[to] { :equal } else { :less }
  Comparison { first: @order[from], second: @order[to], relation }
}

table opposite(relation: Relation) -> Relation {
  :less    => :greater
  :equal   => :equal
  :greater => :less
}
