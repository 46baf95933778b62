// The splits that have been made so far. Each request works only on the blocks that it overlaps.

import ./block { Block }
import ./callback { Interruption, Reply }
import ./ordering { Index, Run }
import ./strategy { Span }

// A split holds the size of its first part. Each split either shrinks a block by an eighth or uses
// up one of its few bad splits, so the depth is logarithmic whatever the callback does.
pub type Tree = open(Block) | sorted(Run) | split(Size, Tree, Tree)

// Returns the item at a rank, or none if that isn't settled yet.
pub fn Tree.item_at(self, rank: Size) -> Index? {
  match self {
    :open(_) => none
    :sorted(run) => run.get(rank)
    :split(cut, before, after) => if rank < cut {
      before.item_at(rank)
    } else {
      after.item_at(rank - cut)
    }
  }
}

// Compares items until each of the wanted ranks has its item.
pub fn Tree.settle(edit self, wanted: Span, compare: fn(Index, Index) -> Reply) fails Interruption {
  if wanted.from == wanted.to { return }

  if edit self is :open(block) {
    finish(edit block, wanted, compare)
    self = match replace(edit block, Block([])).into_outcome() {
      :sorted(run) => :sorted(run)
      :split(before, after) => :split(before.size, :open(before), :open(after))
    }
  }

  if edit self is :split(cut, before, after) {
    before.settle(Span { from: min(wanted.from, cut), to: min(wanted.to, cut) }, compare)
    after.settle(Span { from: max(wanted.from - cut, 0), to: max(wanted.to - cut, 0) }, compare)
  }
}

fn finish(edit block: Block, wanted: Span, compare: fn(Index, Index) -> Reply) fails Interruption {
  loop {
    block.aim_at(wanted)
    question = block.question() else return
    block.answer(callback.is_before(question, compare))
  }
}
