// Laws about several calls. This file is only here for its proofs.

import ./core/audit { Finding }
import ./core/callback { Interruption, Reply, Transcript, replies_follow }
import ./core/changes { is_unchanged, keeps_keys }
import ./core/ordering { Index, Keys, Question, is_run }
import ./core/ranks { has_each_index_once }
import ./core/unbroken { Script, keeps_to }
import ./lazysort { Problem, Sorter }

// A proof has to allow for any reply from a port, so this stands for any callback at all.
pub port Callback {
  compare(first: Index, second: Index) -> Reply
}

// Whatever either sorter has been asked before, a page of one matches a full sort by the other, as
// long as the same keys explain all their answers.
pub fn page_and_sort(
  edit paged: Sorter,
  edit whole: Sorter,
  start: Size,
  size: Size,
) -> (List<Index>, List<Index>) fails Problem {
  require paged.count == whole.count, start + size <= paged.count
  claim every keys: Keys {
    if succeeds and paged.follows(keys) and whole.follows(keys) {
      result.0 == result.1[start..start + size]
    }
  }

  page = paged.page(start, size, Callback.compare)
  order = whole.sort(Callback.compare)
  prove every keys: Keys {
    if paged.follows(keys) and whole.follows(keys) { page == order[start..start + size] }
  } by {
    prove every at in 0..size { page[at] == order[start + at] } by {
      ranks.ranks_follow_the_order(page[at], order[start + at], whole.count, keys)
      ranks.ranks_follow_the_order(order[start + at], page[at], whole.count, keys)
    }
  }

  (page, order)
}

// However the callback behaves, two ranks never show the same item.
pub fn select_two(edit sorter: Sorter, rank: Int, other_rank: Int) -> (Index, Index) fails Problem {
  claim if succeeds { (result.0 == result.1) == (rank == other_rank) }

  index = sorter.select(rank, Callback.compare)
  other = sorter.select(other_rank, Callback.compare)
  proof sorter.settled_ranks_differ(rank, other_rank)
  (index, other)
}

// A sorter's whole life, judged by nothing but what the callback replied. The first page may be
// interrupted.
pub fn browse(
  count: Size,
  start: Size,
  size: Size,
  reach: Int,
) -> (List<Index>, List<Index>, Finding) fails Problem {
  require start + size <= count
  claim every keys: Keys {
    if succeeds and replies_follow(keys) {
      has_each_index_once(result.1, count)
        and is_run(result.1, keys)
        and result.0 == result.1[start..start + size]
        and result.2 is :consistent
    }
  }

  var sorter = Sorter(count)
  _ = sorter.page(0, size, Callback.compare) catch _ {}
  page = sorter.page(start, size, Callback.compare)
  order = sorter.sort(Callback.compare)
  (page, order, sorter.check(reach, Callback.compare))
}

// Whatever the old sorter was asked or refreshed from, a refreshed one gives the page that a new
// one does, if every change is declared and the replies are consistent.
pub fn refresh_and_start_again(earlier: Sorter, old_indexes: [Int], start: Size, size: Size) -> Bool
    fails Problem {
  require start + size <= old_indexes.size
  claim every old_keys: Keys {
    every keys: Keys {
      if succeeds
          and earlier.follows(old_keys)
          and keeps_keys(old_indexes, old_keys, keys)
          and replies_follow(keys) {
        result
      }
    }
  }

  var refreshed = earlier.refresh(old_indexes), fresh = Sorter(old_indexes.size)
  (page, order) = page_and_sort(edit refreshed, edit fresh, start, size)
  page == order[start..start + size]
}

// A request that's repeated after any number of interruptions asks just what an unbroken one does,
// in the same order, and gives the same page. The callback only has to give both the same answers.
// Each of the `breaks` says whether it's followed by a refresh with the unchanged listing.
pub fn repeat_page(
  edit whole: Sorter,
  edit repeated: Sorter,
  start: Size,
  size: Size,
  breaks: [Bool],
) -> (List<Index>, List<Index>) fails Problem {
  proved require identical(whole, repeated)
  claim every script: Script {
    if succeeds and keeps_to(whole.transcript, script) and keeps_to(repeated.transcript, script) {
      repeated.transcript.answers == whole.transcript.answers and result.0 == result.1
    }
  }

  spec wanted = whole.span(start, size)
  expected = whole.page(start, size, Callback.compare)
  for is_refreshed in breaks {
    // No attempt changes how the request will end, however far it gets.
    invariant (old repeated).state().leads_to(repeated.state(), wanted)

    _ = repeated.page(start, size, Callback.compare) catch _ {}
    if is_refreshed {
      unchanged = List.filled_by(repeated.count, index => index)
      prove is_unchanged(unchanged, repeated.count)
      repeated = repeated.refresh(unchanged)
    }
  }

  page = repeated.page(start, size, Callback.compare)
  proof unbroken.endings_agree((old whole).state(), whole.state(), repeated.state(), wanted)
  (expected, page)
}

// `replies_follow` means what it says: it's true of a callback that compares by the keys.
pub fn ask_by_keys(edit transcript: Transcript, question: Question, keys: Keys) fails Interruption {
  require question.first < keys.size, question.second < keys.size, question.first != question.second
  proved require keys.size == transcript.count
  claim succeeds and replies_follow(keys)
  claim if (old transcript).follows(keys) { transcript.follows(keys) }

  _ = transcript.ask(question, (a, b) => Reply { sign: keys[a] - keys[b] })
}

// Every call ends, whatever the callback replies, as long as the callback itself returns.
pub fn make_each_call(edit sorter: Sorter, start: Int, size: Int, reach: Int, old_indexes: [Int]) {
  claim terminates

  _ = sorter.peek(start)
  _ = sorter.refresh(old_indexes) catch _ {}
  var paged = copy sorter, selected = copy sorter, sorted = copy sorter
  _ = paged.page(start, size, Callback.compare) catch _ {}
  _ = selected.select(start, Callback.compare) catch _ {}
  _ = sorted.sort(Callback.compare) catch _ {}
  _ = sorter.check(reach, Callback.compare) catch _ {}
}
