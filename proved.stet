// Laws about several calls. This file is only here for its proofs.

import ./core/callback { Interruption, Reply, Transcript }
import ./core/ordering { Index, Keys, Question }
import ./core/ranks
import ./lazysort { Problem, Sorter }

// A proof has to allow for any reply from a port, so this stands for any callback at all.
pub port Callback {
  compare(first: Index, second: Index) -> Reply
}

// Whatever either sorter has been asked before, a page of one matches a full sort by the other, as
// long as the same keys explain all their answers.
pub fn page_and_sort(
  edit paged: Sorter,
  edit whole: Sorter,
  start: Size,
  size: Size,
) -> (List<Index>, List<Index>) fails Problem {
  require paged.count == whole.count, start + size <= paged.count
  claim every keys: Keys {
    if succeeds and paged.transcript.follows(keys) and whole.transcript.follows(keys) {
      result.0 == result.1[start..start + size]
    }
  }

  page = paged.page(start, size, (a, b) => Callback.compare(a, b))
  order = whole.sort((a, b) => Callback.compare(a, b))
  prove every keys: Keys {
    if paged.transcript.follows(keys) and whole.transcript.follows(keys) {
      page == order[start..start + size]
    }
  } by {
    prove every at in 0..size { page[at] == order[start + at] } by {
      ranks.ranks_follow_the_order(page[at], order[start + at], whole.count, keys)
      ranks.ranks_follow_the_order(order[start + at], page[at], whole.count, keys)
    }
  }

  (page, order)
}

// However the callback behaves, two ranks never show the same item.
pub fn select_two(edit sorter: Sorter, rank: Int, other_rank: Int) -> (Index, Index) fails Problem {
  claim if succeeds { (result.0 == result.1) == (rank == other_rank) }

  index = sorter.select(rank, (a, b) => Callback.compare(a, b))
  (index, sorter.select(other_rank, (a, b) => Callback.compare(a, b)))
}

// The other claims suppose that the transcript follows some keys. It does if the callback compares
// by them.
pub fn ask_by_keys(edit transcript: Transcript, question: Question, keys: Keys) fails Interruption {
  require question.first < keys.size, question.second < keys.size, question.first != question.second
  proved require keys.size == transcript.count
  claim succeeds
  claim if (old transcript).follows(keys) { transcript.follows(keys) }

  _ = transcript.ask(question, (a, b) => Reply { sign: keys[a] - keys[b] })
}

// Every call ends, whatever the callback replies, as long as the callback itself returns.
pub fn make_each_call(edit sorter: Sorter, start: Int, size: Int, reach: Int) {
  claim terminates

  _ = sorter.peek(start)
  var paged = copy sorter, selected = copy sorter, sorted = copy sorter
  _ = paged.page(start, size, (a, b) => Callback.compare(a, b)) catch _ {}
  _ = selected.select(start, (a, b) => Callback.compare(a, b)) catch _ {}
  _ = sorted.sort((a, b) => Callback.compare(a, b)) catch _ {}
  _ = sorter.check(reach, (a, b) => Callback.compare(a, b)) catch _ {}
}
