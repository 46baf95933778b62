// Sorts items by a comparison that may be slow, fail or be canceled. The caller keeps the items,
// and compares them by index.

must only panic explicitly

import ./core/audit { Audit, Finding, are_neighbors, confirms }
import ./core/block { Block }
import ./core/callback {
  Interruption, Reply, Transcript, no_reply_is_an_error, replies_follow, was_given, was_stopped_by,
}
import ./core/changes { Changes, is_listing, is_unchanged, keeps_keys }
import ./core/check { Check }
import ./core/moves { PendingMoves }
import ./core/ordering { Index, Keys, agree_below, is_run }
import ./core/ranks { has_each_index_once, rank_of }
import ./core/refresh
import ./core/strategy { Span }
import ./core/tree { Tree }
import ./core/unbroken { State }

pub type Problem =
  // The callback returned an error. No work is lost, so make the same call again to go on.
  | interrupted(Interruption)
  // A number was out of range, and nothing was done.
  | out_of_range

// All that has been learned about the order of one list of items. If the items change, `refresh`
// it, and if the comparison does, make a new one. A callback mustn't use the sorter that called it.
pub type Sorter {
  pub readonly count: Size,
  tree: Tree,
  pending_moves: PendingMoves = PendingMoves {},
  unfinished_check: Check? = none,
  pub readonly transcript: Transcript,
  // What it knew before its first answer, which is nothing unless it was made by a refresh.
  inherited: ProofOnly<Tree> = proof_only(:sorted([])),
}
  // No index is ever lost or repeated, however the callback behaves.
  claim @tree.is_valid() and has_each_index_once(@tree.items(), @count)
  claim @transcript.count == @count
  // If some keys explain all the answers so far, all that the sorter knows is true of them.
  claim every keys: Keys {
    if @follows(keys) { @tree.fits(keys) }
  }
  claim if @unfinished_check is some(pass) {
    pass.is_valid(@tree.items(), @transcript) and every rank in 0..@count { @tree.is_settled(rank) }
  }
  claim if @unfinished_check is some(pass) { pass.accounts_for(@transcript.recent) }
  // No call makes an unfinished check forget an answer, and only `check` can end one.
  claim every method {
    if old @unfinished_check is not none {
      @transcript.check_began_at() == (old @transcript).check_began_at()
    }
  }
  claim every method except [check] { identical(@unfinished_check, old @unfinished_check) }
  claim every method { identical(@inherited, old @inherited) }
  // Once a rank has its index, it keeps it, however the callback behaves.
  claim every method {
    @count == old @count and every rank: Int {
      if (old self).settled_at(rank) is some(index) { @settled_at(rank) == index }
    }
  }
  // The transcript has only what the callback replied, so it follows any keys that the replies do.
  claim every method {
    @transcript.is_faithful_since(old @transcript) and every keys: Keys {
      if (old @transcript).follows(keys) and replies_follow(keys) { @transcript.follows(keys) }
    }
  }

// These keys explain all the answers that it has had, and all that it was given by a refresh. Any
// keys beyond its count make no difference.
pub spec fn Sorter.follows(self, keys: Keys) -> Bool {
  @transcript.follows(keys) and @inherited.fits(keys) and every others: Keys {
    if agree_below(@count, keys, others) { @inherited.fits(others) }
  }
}

pub spec fn Sorter.settled_at(self, rank: Int) -> Index? {
  if @tree.is_settled(rank) { @tree.items().get(rank) } else { none }
}

pub proof fn Sorter.settled_ranks_differ(self, rank: Int, other_rank: Int) {
  claim if @settled_at(rank) is some(index) and @settled_at(other_rank) == index {
    rank == other_rank
  }
}

pub spec fn Sorter.state(self) -> State { State { tree: @tree, transcript: @transcript } }

// The ranks of a page that exist.
pub spec fn Sorter.span(self, start: Int, size: Int) -> Span {
  from = min(max(start, 0), @count)
  Span { from, to: min(max(start + size, from), @count) }
}

// The most items that a List can hold.
const max_count = 1 << 48

// Returns a sorter for the items 0 to count - 1. It compares nothing yet.
export fn Sorter.new(count: Int) -> Sorter fails Problem {
  claim never panics
  claim succeeds == (0 <= count <= max_count)
  claim if succeeds {
    result.count == count and every keys: Keys { result.follows(keys) }
  }

  if not 0 <= count <= max_count { fail :out_of_range }
  Sorter {
    count,
    tree: Tree.leaf(Block(List.filled_by(count, index => Index(index)))),
    transcript: Transcript(count),
  }
}

// Returns a sorter for a new listing, which knows what this one has learned about the items that
// were kept. It compares nothing, and the two sorters share nothing. An interrupted sort, page or
// select goes on where it stopped.
//
// `old_indexes` has a number for each item of the new listing: its old index, or -1 if it's new or
// has changed. The old indexes may come in any order. It's out of range if one of them is there
// twice, or doesn't exist.
export fn Sorter.refresh(self, old_indexes: [Int]) -> Sorter fails Problem {
  claim never panics except ["deep recursion"]
  claim succeeds == is_listing(old_indexes, @count)
  claim never fails :interrupted(_)
  claim if succeeds {
    result.count == old_indexes.size and result.unfinished_check is none
  }

  // If every change is declared, all that it passes on is true of the new listing.
  claim every old_keys: Keys {
    every keys: Keys {
      if succeeds and @follows(old_keys) and keeps_keys(old_indexes, old_keys, keys) {
        result.follows(keys)
      }
    }
  }

  // If nothing has changed, every request goes on just as it would have.
  claim if is_unchanged(old_indexes, @count) { succeeds and identical(result.state(), @state()) }

  if is_unchanged(old_indexes, @count) {
    return Sorter {
      count: @count,
      tree: copy @tree,
      pending_moves: copy @pending_moves,
      transcript: @transcript,
      inherited: @inherited,
    }
  }

  changes = Changes.of(old_indexes, @count) else fail :out_of_range
  count = old_indexes.size
  (tree, pending_moves) = refresh.apply(@tree, @pending_moves, changes)
  Sorter { count, inherited: proof_only(tree), tree, pending_moves, transcript: Transcript(count) }
}

// Returns every index, in order.
export fn Sorter.sort(edit self, compare: fn(Index, Index) -> Reply) -> List<Index> fails Problem {
  claim if succeeds { has_each_index_once(result, @count) }
  claim if succeeds {
    every rank, index in result { @settled_at(rank) == index }
  }

  claim never panics except ["deep recursion"]
  claim never fails :out_of_range
  claim every keys: Keys {
    if succeeds and @follows(keys) {
      is_run(result, keys) and every rank, index in result { rank_of(index, @count, keys) == rank }
    }
  }

  // The callback's first error stops the call and is returned, and nothing else interrupts it.
  claim if fails :interrupted(stop) { was_stopped_by(stop) } else { no_reply_is_an_error() }
  claim before callback.call_back(_, _) { no_reply_is_an_error() }

  // An interruption loses no work, and the same request goes on from that comparison.
  claim (old self).state().leads_to(@state(), @span(0, @count))
  claim if fails :interrupted(stop) { @state().waits_at(stop, @span(0, @count)) }

  // A finished sort costs no comparisons.
  claim if old @tree is :sorted(_) { succeeds and identical(@transcript, old @transcript) }

  @page(0, @count, compare)
}

// Returns the `size` indexes from rank `start` on, where the first rank is 0. A page that runs past
// the last item is shorter, or empty. Only a negative number is out of range.
export fn Sorter.page(
  edit self,
  start: Int,
  size: Int,
  compare: fn(Index, Index) -> Reply,
) -> List<Index> fails Problem {
  claim never panics except ["deep recursion"]
  claim (fails :out_of_range) == (start < 0 or size < 0)
  claim if fails :out_of_range { identical(self, old self) }
  claim if succeeds {
    every at, index in result { index < @count and @settled_at(start + at) == index }
  }

  claim if succeeds {
    result == @tree.items()[min(start, @count)..min(start + size, @count)]
  }

  claim every keys: Keys {
    if succeeds and @follows(keys) {
      every at, index in result { rank_of(index, @count, keys) == start + at }
    }
  }

  claim if fails :interrupted(stop) { was_stopped_by(stop) } else { no_reply_is_an_error() }
  claim before callback.call_back(_, _) { no_reply_is_an_error() }

  claim (old self).state().leads_to(@state(), @span(start, size))
  claim if fails :interrupted(stop) { @state().waits_at(stop, @span(start, size)) }

  // Ranks that are settled cost no comparisons.
  claim if (every rank in start..min(start + size, @count) {
    (old self).settled_at(rank) is not none
  }) {
    identical(@transcript, old @transcript) and not (fails :interrupted(_))
  }

  if start < 0 or size < 0 { fail :out_of_range }
  if start >= @count { return [] }

  // A request begins by placing the moved items, so they mustn't count toward a later pass as well.
  @pending_moves = PendingMoves {}

  wanted = Span { from: start, to: start + min(size, @count - start) }
  @tree.settle(wanted, edit @transcript, compare) catch stop { fail :interrupted(stop) }

  proof ranks.settled_items_are_at_their_ranks(@tree, @count)

  var page = List<Index>()
  for rank in wanted.from..wanted.to { page.push(@tree.item_at(rank) else panic("it was settled")) }
  page
}

// Returns the index at one rank, from 0 to count - 1.
export fn Sorter.select(edit self, rank: Int, compare: fn(Index, Index) -> Reply) -> Index
    fails Problem {
  claim never panics except ["deep recursion"]
  claim (fails :out_of_range) == not 0 <= rank < @count
  claim if fails :out_of_range { identical(self, old self) }
  claim if succeeds { result < @count and @settled_at(rank) == result }
  claim every keys: Keys {
    if succeeds and @follows(keys) { rank_of(result, @count, keys) == rank }
  }

  claim if fails :interrupted(stop) { was_stopped_by(stop) } else { no_reply_is_an_error() }
  claim before callback.call_back(_, _) { no_reply_is_an_error() }

  claim (old self).state().leads_to(@state(), @span(rank, 1))
  claim if fails :interrupted(stop) { @state().waits_at(stop, @span(rank, 1)) }

  if not 0 <= rank < @count { fail :out_of_range }
  @page(rank, 1, compare)[0]
}

// Returns the index at a rank if that's already known, without comparing anything.
export fn Sorter.peek(self, rank: Int) -> Index? {
  claim never panics except ["deep recursion"]
  claim result == @settled_at(rank)

  if 0 <= rank < @count { @tree.item_at(rank) } else { none }
}

// Finishes the sort, and then compares every two items that are at most `reach` ranks apart, and
// the item at rank 0 with every other, both ways round, until an answer contradicts the others.
// That takes about 2 * (reach + 1) * count comparisons. A reach of count tries every pair, and a
// short one can miss a circle among items that are far apart. One under 1 is out of range.
//
// An interrupted check resumes, and a finished one starts afresh. It never changes a settled rank.
export fn Sorter.check(edit self, reach: Int, compare: fn(Index, Index) -> Reply) -> Finding
    fails Problem {
  claim never panics except ["deep recursion"]
  claim (fails :out_of_range) == (reach < 1)
  claim if fails :out_of_range { identical(self, old self) }

  // The evidence is made of answers that the callback gave.
  claim if succeeds { result.is_backed_by(@transcript) }
  claim if succeeds and result is :misplaced(pair) { are_neighbors(pair, @tree.items()) }

  // It misses no pair that's within reach or has the first item, and goes only by the answers that
  // it was given itself.
  claim if succeeds and result is :consistent { confirms(@transcript.recent, @tree.items(), reach) }
  claim if succeeds { @unfinished_check is none }
  claim if old @unfinished_check is none and (succeeds or @unfinished_check is not none) {
    every answer in @transcript.recent { was_given(answer) }
  }

  // Each answer after the sort counts toward the finding, however often the check is interrupted.
  claim if fails :interrupted(_) and @tree is :sorted(_) { @unfinished_check is not none }
  claim if old @unfinished_check is none and old @tree is :sorted(_) and reach >= 1 {
    @transcript.check_began_at() == (old @transcript.answers).size
  }

  // A consistent callback is never accused.
  claim every keys: Keys {
    if succeeds and @follows(keys) { result is :consistent }
  }

  claim if fails :interrupted(stop) { was_stopped_by(stop) } else { no_reply_is_an_error() }
  claim before callback.call_back(_, _) { no_reply_is_an_error() }

  if reach < 1 { fail :out_of_range }

  var pass = @unfinished_check.take() else @begin_check(compare)
  finding = pass.run(proof_only(@tree.items()), reach, edit @transcript, compare) catch stop {
    @unfinished_check = pass
    fail :interrupted(stop)
  }

  proof ranks.settled_items_are_at_their_ranks(@tree, @count)
  proof ranks.ranked_items_are_a_run(@tree.items(), @count)
  finding
}

fn Sorter.begin_check(edit self, compare: fn(Index, Index) -> Reply) -> Check fails Problem {
  proved require @unfinished_check is none
  claim if old @tree is :sorted(_) {
    succeeds and @transcript.check_began_at() == (old @transcript.answers).size
  }

  order = @sort(compare)
  @transcript.begin_check()
  :auditing(Audit(order))
}
