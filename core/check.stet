// The checking pass, which audits the sorter's order.
//
// A callback with circles can leave two neighbors the wrong way round, if a split came between
// them. An audit can't go on from there, so the pass then merges a copy of the order, which
// compares every two items that it leaves as neighbors, and looks for the circle in that.

import ./audit { Audit, Finding }
import ./callback { Comparison, Interruption, Reply, Transcript }
import ./merge_sort { MergeSort }
import ./ordering { Index }
import ./pile { Pile }

// The later stages keep the misplaced pair, to report it if they find no circle.
pub type Check = auditing(Audit) | merging(Comparison, MergeSort) | auditing_copy(Comparison, Audit)

pub fn Check.run(
  edit self,
  reach: Int,
  edit transcript: Transcript,
  compare: fn(Index, Index) -> Reply,
) -> Finding fails Interruption {
  claim transcript.includes(old transcript.answers)

  if edit self is :auditing(audit) {
    finding = finish_audit(edit audit, reach, edit transcript, compare)
    :misplaced(pair) = finding else return finding
    self = :merging(pair, MergeSort(Pile.of(audit.order)))
  }

  if edit self is :merging(pair, sort) {
    while sort.question() is some(question) {
      sort.answer(transcript.ask_is_before(question, compare))
    }

    self = :auditing_copy(pair, Audit((copy sort).into_run()))
  }

  match edit self {
    :auditing_copy(pair, audit) => {
      finding = finish_audit(edit audit, reach, edit transcript, compare)
      if finding is :circular(_) { finding } else { :misplaced(pair) }
    }
    :auditing(_) | :merging(_, _) => panic("the earlier stages have finished")
  }
}

fn finish_audit(
  edit audit: Audit,
  reach: Int,
  edit transcript: Transcript,
  compare: fn(Index, Index) -> Reply,
) -> Finding fails Interruption {
  claim transcript.includes(old transcript.answers)

  while audit.question(reach) is some(question) {
    if audit.answer(transcript.ask(question, compare)) is some(finding) { return finding }
  }

  :consistent
}
