// The checking pass, which audits the sorter's order.
//
// A callback with circles can leave two neighbors the wrong way round, if a split came between
// them. An audit can't go on from there, so the pass then merges a copy of the order, which
// compares every two items that it leaves as neighbors, and looks for the circle in that.

import ./audit { Audit, Finding, are_neighbors, confirms, finished_audit_confirms }
import ./callback {
  Comparison, Interruption, Reply, Transcript, no_reply_is_an_error, was_stopped_by,
}
import ./merge_sort { MergeSort }
import ./ordering { Index }
import ./pile { Pile }
import ./ranks { has_each_index_once }

// The later stages keep the misplaced pair, to report it if they find no circle.
pub type Check = auditing(Audit) | merging(Comparison, MergeSort) | auditing_copy(Comparison, Audit)

// It's a check of this order, and the callback really gave each answer that it remembers.
pub spec fn Check.is_valid(self, order: [Index], transcript: Transcript) -> Bool {
  match self {
    :auditing(audit) => audit.order == order and audit.is_backed_by(transcript)
    :merging(pair, sort) =>
      is_misplaced(pair, order, transcript) and is_permutation(sort.items(), order)
    :auditing_copy(pair, audit) => is_misplaced(pair, order, transcript)
      and is_permutation(audit.order, order)
      and audit.is_backed_by(transcript)
  }
}

// It has met no contradiction in these answers, unless it's already past its first audit.
pub spec fn Check.accounts_for(self, answers: [Comparison]) -> Bool {
  if self is :auditing(audit) { audit.accounts_for(answers) } else { true }
}

spec fn is_misplaced(pair: Comparison, order: [Index], transcript: Transcript) -> Bool {
  Finding.misplaced(pair).is_backed_by(transcript) and are_neighbors(pair, order)
}

pub fn Check.run(
  edit self,
  order: ProofOnly<List<Index>>,
  reach: Int,
  edit transcript: Transcript,
  compare: fn(Index, Index) -> Reply,
) -> Finding fails Interruption {
  proved require @is_valid(order, transcript) and has_each_index_once(order, transcript.count)
  proved require @accounts_for(transcript.recent) and reach >= 1
  claim @is_valid(order, transcript)
  claim if fails { @accounts_for(transcript.recent) }
  claim if succeeds and result is :consistent { confirms(transcript.recent, order, reach) }
  claim if succeeds { result.is_backed_by(transcript) }
  claim if succeeds and result is :misplaced(pair) { are_neighbors(pair, order) }
  claim transcript.includes(old transcript.answers)
  claim transcript.check_began_at() == (old transcript).check_began_at()
  claim transcript.is_faithful_since(old transcript)
  claim if fails stop { was_stopped_by(stop) } else { no_reply_is_an_error() }
  claim before callback.call_back(_, _) { no_reply_is_an_error() }

  if edit self is :auditing(audit) {
    finding = finish_audit(edit audit, reach, edit transcript, compare)
    proof if finding is :consistent { finished_audit_confirms(audit, transcript.recent, reach) }
    :misplaced(pair) = finding else return finding
    self = :merging(pair, MergeSort(Pile.of(audit.order)))
  }

  if edit self is :merging(pair, sort) {
    finish_sort(edit sort, edit transcript, compare)
    self = :auditing_copy(pair, Audit((copy sort).into_run()))
  }

  match edit self {
    :auditing_copy(pair, audit) => {
      finding = finish_audit(edit audit, reach, edit transcript, compare)
      if finding is :circular(_) { finding } else { :misplaced(pair) }
    }
    :auditing(_) | :merging(_, _) => panic("the earlier stages have finished")
  }
}

fn finish_audit(
  edit audit: Audit,
  reach: Int,
  edit transcript: Transcript,
  compare: fn(Index, Index) -> Reply,
) -> Finding fails Interruption {
  proved require audit.is_backed_by(transcript)
    and has_each_index_once(audit.order, transcript.count)
    and reach >= 1
  claim audit.is_backed_by(transcript) and audit.order == old audit.order
  claim if succeeds { result.is_backed_by(transcript) }
  claim if succeeds and result is :misplaced(pair) { are_neighbors(pair, audit.order) }
  claim if succeeds and result is :consistent { audit.question(reach) is none }
  claim if (old audit).accounts_for(old transcript.recent) and (fails or result is :consistent) {
    audit.accounts_for(transcript.recent)
  }

  claim transcript.includes(old transcript.answers)
  claim transcript.check_began_at() == (old transcript).check_began_at()
  claim transcript.is_faithful_since(old transcript)
  claim if fails stop { was_stopped_by(stop) } else { no_reply_is_an_error() }
  claim before callback.call_back(_, _) { no_reply_is_an_error() }

  while audit.question(reach) is some(question) {
    decreases (
      audit.order.size - audit.distance,
      audit.order.size - audit.at,
      audit.order.size - audit.next_for_first,
      Int(audit.begun is none),
    )
    invariant if (old audit).accounts_for(old transcript.recent) {
      audit.accounts_for(transcript.recent)
    }

    if audit.answer(reach, transcript.ask(question, compare)) is some(finding) { return finding }
  }

  :consistent
}

fn finish_sort(
  edit sort: MergeSort,
  edit transcript: Transcript,
  compare: fn(Index, Index) -> Reply,
) fails Interruption {
  proved require transcript.can_ask_about(sort.items())
  claim is_permutation(sort.items(), (old sort).items()) and if succeeds { sort.is_done() }
  claim transcript.includes(old transcript.answers)
  claim transcript.check_began_at() == (old transcript).check_began_at()
  claim transcript.is_faithful_since(old transcript)
  claim if fails stop { was_stopped_by(stop) } else { no_reply_is_an_error() }
  claim before callback.call_back(_, _) { no_reply_is_an_error() }

  while sort.question() is some(question) {
    decreases (sort.effort().steps, sort.effort().items, sort.effort().places)

    sort.answer(transcript.answer_to(question, compare).is_before)
  }
}
