// The splits that have been made so far. Each request works only on the blocks that it overlaps.

import ./block { Block }
import ./callback { Interruption, Reply, Transcript, no_reply_is_an_error, was_stopped_by }
import ./layout
import ./ordering { Index, Keys, Run, are_split, is_run, precedes }
import ./placing { Placing }
import ./strategy { Span }
import ./unbroken { State, joined, opened }

// A split holds the size of its first side. Each split either shrinks a block by an eighth or uses
// up one of its few bad splits, so the depth is logarithmic whatever the callback does.
//
// A refreshed tree may start as `placing`. Its new items could then go anywhere, so no rank is
// settled.
//
// A block is boxed, since every node has room for the largest case.
pub type Tree = open(Box<Block>) | sorted(Run) | split(Size, Tree, Tree) | placing(Box<Placing>)

// An item that's settled is at its rank here.
pub spec fn Tree.items(self) -> [Index] {
  match self {
    :open(block) => block.items()
    :sorted(run) => run
    :split(_, before, after) => before.items() + after.items()
    :placing(placing) => placing.items()
  }
}

// Every split has a rank that isn't settled. So a request that resumes has only a few nodes to pass
// on its way back to the comparison that was interrupted, however many ranks come before that.
pub spec fn Tree.is_valid(self) -> Bool {
  match self {
    :open(block) => block.size > 0
    :sorted(_) => true
    :placing(placing) => placing.items().size > 0
    :split(cut, before, after) => cut == before.items().size
      and before.is_valid()
      and after.is_valid()
      and not (before is :sorted(_) and after is :sorted(_))
  }
}

pub spec fn Tree.is_settled(self, rank: Int) -> Bool {
  claim if result and @is_valid() { 0 <= rank < @items().size }

  match self {
    :open(_) | :placing(_) => false
    :sorted(run) => 0 <= rank < run.size
    :split(cut, before, after) => if rank < cut {
      before.is_settled(rank)
    } else {
      after.is_settled(rank - cut)
    }
  }
}

pub spec fn Tree.fits(self, keys: Keys) -> Bool {
  match self {
    :open(block) => block.fits(keys)
    :placing(placing) => placing.fits(keys)
    :sorted(run) => is_run(run, keys)
    :split(_, before, after) =>
      before.fits(keys) and after.fits(keys) and are_split(before.items(), after.items(), keys)
  }
}

pub spec fn Tree.max_height(self) -> Int {
  claim result >= 0

  match self {
    :open(block) => block.splits_left()
    :placing(placing) => height_limit(placing.layout.blocks.size, placing.items().size) + 1
    :sorted(_) => 0
    :split(_, before, after) => 1 + max(before.max_height(), after.max_height())
  }
}

pub spec fn height_limit(blocks: Int, items: Int) -> Int {
  blocks + items + strategy.max_bad_splits
}

// Returns a tree of just this block. No request would ever settle one of no items, so that starts
// as sorted.
pub fn Tree.leaf(take block: Block) -> Tree {
  if block.known_order() is some(run) { return :sorted(run) }
  if block.size == 0 { :sorted([]) } else { :open(Box.of(block)) }
}

// Returns a split, or one run if both of its sides are sorted.
pub fn Tree.pair(cut: Size, take before: Tree, take after: Tree) -> Tree {
  proved require cut == before.items().size and before.is_valid() and after.is_valid()

  var tree: Tree = :split(cut, before, after)
  tree.join()
  tree
}

// Returns the item at a rank, or none if that isn't settled yet.
pub fn Tree.item_at(self, rank: Size) -> Index? {
  proved require @is_valid()
  claim (result is not none) == @is_settled(rank)
  claim if result is some(item) { item == @items()[rank] }

  match self {
    :open(_) | :placing(_) => none
    :sorted(run) => run.get(rank)
    :split(cut, before, after) => if rank < cut {
      before.item_at(rank)
    } else {
      after.item_at(rank - cut)
    }
  }
}

// Compares items until each of the wanted ranks has its item.
// allow(may-not-terminate): proved.stet shows that it ends, and the tree is shallow.
pub fn Tree.settle(
  edit self,
  wanted: Span,
  edit transcript: Transcript,
  compare: fn(Index, Index) -> Reply,
) fails Interruption {
  proved require @is_valid() and wanted.from <= wanted.to <= @items().size
  proved require transcript.can_ask_about(@items())
  decreases @max_height()
  claim @is_valid() and is_permutation(@items(), (old self).items())
  claim if succeeds {
    every rank in wanted.from..wanted.to { @is_settled(rank) }
  }

  claim if fails { self is not :sorted(_) }
  claim every rank: Int {
    if (old self).is_settled(rank) {
      @is_settled(rank) and @items()[rank] == (old self).items()[rank]
    }
  }

  claim if (every rank in wanted.from..wanted.to { (old self).is_settled(rank) }) {
    succeeds and identical(transcript, old transcript)
  }

  claim transcript.includes(old transcript.answers)
  claim transcript.is_faithful_since(old transcript)
  claim if fails stop { was_stopped_by(stop) } else { no_reply_is_an_error() }
  claim every keys: Keys {
    if (old self).fits(keys) and transcript.follows(keys) { @fits(keys) }
  }

  spec start = State { tree: old self, transcript: old transcript }
  claim start.leads_to(State { tree: self, transcript }, wanted)
  claim if fails stop { State { tree: self, transcript }.waits_at(stop, wanted) }

  if wanted.from == wanted.to { return }

  if self is :placing(_) {
    @place_arrivals(proof_only(wanted), edit transcript, compare)
    return @settle(wanted, edit transcript, compare)
  }

  if edit self is :open(block) {
    finish(edit block, wanted, edit transcript, compare)
    spec done = block
    self = Tree.of_finished_block(replace(edit block, Box.of(Block([]))))
    proof unbroken.growing_leads_on(done, self, transcript, wanted)
  }

  prove @is_valid() and is_permutation(@items(), (old self).items())
  prove every keys: Keys {
    if (old self).fits(keys) and transcript.follows(keys) { @fits(keys) }
  }

  spec grown = self

  if edit self is :split(cut, before, after) {
    prove start.leads_to(State { tree: :split(cut, before, after), transcript }, wanted)

    // An unbroken request would settle the sides in this order too.
    proof unbroken.first_side_leads_on(cut, before, after, transcript, wanted)
    before.settle(wanted.before(cut), edit transcript, compare)
    prove start.leads_to(State { tree: :split(cut, before, after), transcript }, wanted)

    // Without these steps about the order, its proof is long enough to be lost in an edit.
    prove every keys: Keys {
      if (old self).fits(keys) and transcript.follows(keys) {
        before.fits(keys) and after.fits(keys) and are_split(before.items(), after.items(), keys)
      }
    }

    proof unbroken.second_side_leads_on(cut, before, after, transcript, wanted)
    after.settle(wanted.after(cut), edit transcript, compare)
    prove every keys: Keys {
      if (old self).fits(keys) and transcript.follows(keys) {
        before.fits(keys) and after.fits(keys) and are_split(before.items(), after.items(), keys)
      }
    }

    prove start.leads_to(State { tree: :split(cut, before, after), transcript }, wanted)
  }

  prove is_permutation(@items(), grown.items())
  prove is_permutation(@items(), (old self).items())
  prove start.leads_to(State { tree: self, transcript }, wanted)
  spec apart = self
  @join()
  proof unbroken.joining_leads_on(start, apart, self, transcript, wanted)
}

// Makes one run of a split whose sides are both sorted.
fn Tree.join(edit self) {
  proved require if self is :split(cut, before, after) {
    cut == before.items().size and before.is_valid() and after.is_valid()
  } else {
    @is_valid()
  }

  claim identical(self, joined(old self)) and @items() == (old self).items()
  claim @is_valid() and every rank: Int { @is_settled(rank) == (old self).is_settled(rank) }
  claim every keys: Keys {
    if (old self).fits(keys) { @fits(keys) }
  }

  if self is :split(_, :sorted(before), :sorted(after)) { self = :sorted(before + after) }
}

// Returns the run that the block was sorted into, or the split that was made of it.
pub fn Tree.of_finished_block(take block: Block) -> Tree {
  require block.is_done()
  claim result.items() == (old block).items() and if (old block).size > 0 { result.is_valid() }
  claim every keys: Keys {
    if (old block).fits(keys) { result.fits(keys) }
  }

  match block.into_outcome() {
    :sorted(run) => :sorted(run)
    :split(before, after) => Tree.pair(before.size, Tree.leaf(before), Tree.leaf(after))
  }
}

fn finish(
  edit block: Box<Block>,
  wanted: Span,
  edit transcript: Transcript,
  compare: fn(Index, Index) -> Reply,
) fails Interruption {
  require wanted.from <= block.size
  proved require wanted.from != wanted.to and transcript.can_ask_about(block.items())
  claim is_permutation(block.items(), (old block).items())
  claim if succeeds { block.is_done() and block.is_on_course(wanted) }
  claim block.splits_left() == (old block).splits_left()
  claim transcript.includes(old transcript.answers)
  claim transcript.is_faithful_since(old transcript)
  claim if fails stop { was_stopped_by(stop) } else { no_reply_is_an_error() }
  claim every keys: Keys {
    if (old block).fits(keys) and transcript.follows(keys) { block.fits(keys) }
  }

  claim opened(old block, old transcript).leads_to(opened(block, transcript), wanted)
  claim if fails stop { opened(block, transcript).waits_at(stop, wanted) }

  loop {
    decreases (
      block.effort().stages,
      block.effort().steps,
      block.effort().items,
      block.effort().places,
    )
    invariant is_permutation(block.items(), (old block).items())

    // Wherever this stops, the request's ending is as it was.
    invariant opened(old block, old transcript).leads_to(opened(block, transcript), wanted)

    spec unaimed = block
    block.aim_at(wanted)
    proof unbroken.aiming_leads_on(unaimed, block, transcript, wanted)
    question = block.question() else return

    spec (ready, earlier) = (block, transcript)
    answer = transcript.answer_to(question, compare)
    block.answer(answer)
    proof unbroken.answering_leads_on(ready, earlier, answer, block, transcript, wanted)
  }
}

// Puts each new item in its block, and then makes a tree of the blocks.
fn Tree.place_arrivals(
  edit self,
  wanted: ProofOnly<Span>,
  edit transcript: Transcript,
  compare: fn(Index, Index) -> Reply,
) fails Interruption {
  proved require self is :placing(_) and @is_valid() and wanted.from != wanted.to
  proved require transcript.can_ask_about(@items())
  claim @is_valid() and is_permutation(@items(), (old self).items())
  claim if fails { self is :placing(_) } else { @max_height() < (old self).max_height() }
  claim transcript.includes(old transcript.answers)
  claim transcript.is_faithful_since(old transcript)
  claim if fails stop { was_stopped_by(stop) } else { no_reply_is_an_error() }
  claim every keys: Keys {
    if (old self).fits(keys) and transcript.follows(keys) { @fits(keys) }
  }

  spec start = State { tree: old self, transcript: old transcript }
  claim start.leads_to(State { tree: self, transcript }, wanted)
  claim if fails stop { State { tree: self, transcript }.waits_at(stop, wanted) }

  :placing(begun) = replace(edit self, :sorted([])) else panic("the tree was placing")
  var placing = begun
  finish_placing(edit placing, wanted, edit transcript, compare) catch stop {
    self = :placing(placing)
    fail stop
  }

  spec done = placing
  self = layout.balanced_tree(placing.into_blocks())
  proof unbroken.building_leads_on(done, self, transcript, wanted)
}

fn finish_placing(
  edit placing: Box<Placing>,
  wanted: ProofOnly<Span>,
  edit transcript: Transcript,
  compare: fn(Index, Index) -> Reply,
) fails Interruption {
  proved require wanted.from != wanted.to and transcript.can_ask_about(placing.items())
  claim is_permutation(placing.items(), (old placing).items())
  claim placing.layout.blocks.size == old placing.layout.blocks.size
  claim if succeeds { placing.layout.arrivals.is_empty() }
  claim transcript.includes(old transcript.answers)
  claim transcript.is_faithful_since(old transcript)
  claim if fails stop { was_stopped_by(stop) } else { no_reply_is_an_error() }
  claim every keys: Keys {
    if (old placing).fits(keys) and transcript.follows(keys) { placing.fits(keys) }
  }

  spec start = State { tree: :placing(old placing), transcript: old transcript }
  claim start.leads_to(State { tree: :placing(placing), transcript }, wanted)
  claim if fails stop {
    State { tree: :placing(placing), transcript }.waits_at(stop, wanted)
  }

  while placing.question() is some(question) {
    decreases (placing.effort().steps, placing.effort().items, placing.effort().places)
    invariant is_permutation(placing.items(), (old placing).items())

    spec (ready, earlier) = (placing, transcript)
    proof unbroken.placing_waits(placing, transcript, wanted)
    answer = transcript.answer_to(question, compare)
    placing.answer(answer.is_before)
    proof unbroken.placing_leads_on(ready, earlier, answer, placing, transcript, wanted)
  }
}
