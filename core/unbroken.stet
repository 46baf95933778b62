// What a request would do if nothing interrupted it. Only claims use this.
//
// Each step claims that it leaves the request's ending as it was. So an interruption changes
// neither what's asked nor the result, and proved.stet draws that law.

import ./block { Block }
import ./callback { Comparison, Interruption, Relation, Transcript }
import ./effort { Effort }
import ./layout { balanced_tree }
import ./ordering { Answer, Question }
import ./placing { Placing }
import ./strategy { Span }
import ./tree { Tree }

// What the callback says, in turn, over a sorter's whole life, leaving out its errors. Every
// callback has one, whether or not it's consistent.
pub type Script = List<Relation>

pub spec fn keeps_to(transcript: Transcript, script: Script) -> Bool {
  opaque
  every at, answer in transcript.answers { answer.relation == said_at(at, script) }
}

spec fn said_at(at: Int, script: Script) -> Relation { script.get(at) else :equal }

// Returns what `Transcript.answer_to` would, and the answers that it would leave.
pub spec fn scripted(
  question: Question,
  so_far: [Comparison],
  script: Script,
) -> (Answer, [Comparison]) {
  Question { first, second } = question
  if first == second { return (Answer { is_before: false, is_tie: true }, so_far) }
  said = Comparison { first, second, relation: said_at(so_far.size, script) }
  (said.answer(), so_far + [said])
}

// The tree once the wanted ranks are settled, and all the answers that there have been by then.
pub spec data Ending { tree: Tree, answers: List<Comparison> }

pub spec fn ending(tree: Tree, wanted: Span, so_far: [Comparison], script: Script) -> Ending {
  opaque

  decreases (
    tree.max_height(),
    Int(tree is :open(_)),
    effort(tree).stages,
    effort(tree).steps,
    effort(tree).items,
    effort(tree).places,
  )
  claim so_far.is_prefix_of(result.answers)

  if wanted.from == wanted.to { return Ending { tree, answers: so_far } }
  match tree {
    :sorted(_) => Ending { tree, answers: so_far }
    :split(cut, before, after) => {
      first = ending(before, wanted.before(cut), so_far, script)
      second = ending(after, wanted.after(cut), first.answers, script)
      Ending { tree: joined(:split(cut, first.tree, second.tree)), answers: second.answers }
    }
    :open(block) => {
      ready = aimed(block, wanted) else return Ending { tree, answers: so_far }
      question = ready.question() else {
        grown_tree = grown(ready) else return Ending { tree: :open(ready), answers: so_far }
        return ending(grown_tree, wanted, so_far, script)
      }

      (answer, answers) = scripted(question, so_far, script)
      next = answered(ready, answer) else return Ending { tree: :open(ready), answers }
      ending(:open(next), wanted, answers, script)
    }
    :placing(placing) => {
      question = placing.question() else {
        built_tree = built(placing) else return Ending { tree, answers: so_far }
        return ending(built_tree, wanted, so_far, script)
      }

      (answer, answers) = scripted(question, so_far, script)
      next = placed(placing, answer) else return Ending { tree, answers }
      ending(:placing(next), wanted, answers, script)
    }
  }
}

// What `Tree.join` leaves. A proof's lists have no limit, but a tree's do.
pub spec fn joined(tree: Tree) -> Tree {
  opaque
  :split(_, :sorted(before), :sorted(after)) = tree else return tree
  if before.size + after.size <= Size.max_items() { :sorted(before + after) } else { tree }
}

spec fn effort(tree: Tree) -> Effort {
  match tree {
    :open(block) => block.effort()
    :placing(placing) => placing.effort()
    :sorted(_) | :split(_, _, _) => Effort {}
  }
}

// These run the real steps on a copy. A recursive spec function can't suppose that code returns, so
// their results are optional, and to a proof they're none if it doesn't.

fn aimed(block: Box<Block>, wanted: Span) -> Box<Block>? {
  if wanted.from > block.size { return none }
  var next = copy block
  next.aim_at(wanted)
  next
}

fn answered(block: Box<Block>, answer: Answer) -> Box<Block>? {
  if block.question() is none { return none }
  var next = copy block
  next.answer(answer)
  next
}

fn grown(block: Box<Block>) -> Tree? {
  if block.is_done() { Tree.of_finished_block(block) } else { none }
}

fn placed(placing: Box<Placing>, answer: Answer) -> Box<Placing>? {
  if placing.layout.arrivals.is_empty() { return none }
  var next = copy placing
  next.answer(answer.is_before)
  next
}

fn built(placing: Box<Placing>) -> Tree? {
  if placing.layout.arrivals.is_empty() {
    balanced_tree((copy placing).into_blocks())
  } else {
    none
  }
}

// A tree, and the answers that it has had.
pub spec data State { tree: Tree, transcript: Transcript }

pub spec fn opened(block: Box<Block>, transcript: Transcript) -> State {
  State { tree: :open(block), transcript }
}

pub spec fn State.ending(self, wanted: Span, script: Script) -> Ending {
  ending(@tree, wanted, @transcript.answers, script)
}

// An unbroken request would end the same way from either state.
pub spec fn State.leads_to(self, later: State, wanted: Span) -> Bool {
  opaque

  claim if identical(self, later) { result }

  every script: Script {
    if keeps_to(later.transcript, script) {
      keeps_to(@transcript, script)
        and identical(later.ending(wanted, script), @ending(wanted, script))
    }
  }
}

// The interrupted comparison is the next that the request would make.
pub spec fn State.waits_at(self, stop: Interruption, wanted: Span) -> Bool {
  opaque
  every script: Script {
    is_next(stop, @transcript.answers, @ending(wanted, script).answers)
  }
}

spec fn is_next(stop: Interruption, so_far: [Comparison], in_all: [Comparison]) -> Bool {
  in_all.get(so_far.size) is some(next) and next.first == stop.first and next.second == stop.second
}

// The rest are lemmas. There's one for each kind of step that `Tree.settle` takes.

proof fn steps_join_up(first: State, second: State, third: State, wanted: Span) {
  about first.leads_to(second, wanted), second.leads_to(third, wanted)
  claim if first.leads_to(second, wanted) and second.leads_to(third, wanted) {
    first.leads_to(third, wanted)
  }
}

pub proof fn aiming_leads_on(
  block: Box<Block>,
  ready: Box<Block>,
  transcript: Transcript,
  wanted: Span,
) {
  require wanted.from != wanted.to, identical(aimed(block, wanted), some(ready))
  claim opened(block, transcript).leads_to(opened(ready, transcript), wanted)
  claim every stop: Interruption {
    if stop.first != stop.second
        and ready.question() == Question { first: stop.first, second: stop.second } {
      opened(ready, transcript).waits_at(stop, wanted)
    }
  }

  prove identical(aimed(ready, wanted), some(ready))

  prove every script: Script {
    if ready.question() is some(question) {
      scripted(question, transcript.answers, script).1
        .is_prefix_of(opened(ready, transcript).ending(wanted, script).answers)
    }
  }
}

// `now` has one more answer than `earlier`, unless the question needed none, and it means this.
pub spec fn has_answered(
  now: Transcript,
  earlier: Transcript,
  question: Question,
  answer: Answer,
) -> Bool {
  every script: Script {
    if keeps_to(now, script) {
      keeps_to(earlier, script)
        and scripted(question, earlier.answers, script) == (answer, now.answers)
    }
  }
}

pub proof fn answering_leads_on(
  ready: Box<Block>,
  earlier: Transcript,
  answer: Answer,
  next: Box<Block>,
  now: Transcript,
  wanted: Span,
) {
  require wanted.from != wanted.to, wanted.from <= ready.size, ready.is_on_course(wanted)
  require ready.question() is some(question) and has_answered(now, earlier, question, answer)
  require identical(answered(ready, answer), some(next))
  claim opened(ready, earlier).leads_to(opened(next, now), wanted)

  prove identical(aimed(ready, wanted), some(ready))
  prove every script: Script {
    if keeps_to(now, script) {
      identical(
        opened(next, now).ending(wanted, script),
        opened(ready, earlier).ending(wanted, script),
      )
    }
  } by {
    unfold ending(:open(ready), wanted, earlier.answers, script)
  }
}

pub proof fn growing_leads_on(done: Box<Block>, tree: Tree, transcript: Transcript, wanted: Span) {
  require wanted.from != wanted.to, wanted.from <= done.size, done.is_on_course(wanted)
  require identical(grown(done), some(tree))
  claim opened(done, transcript).leads_to(State { tree, transcript }, wanted)
}

pub proof fn placing_waits(placing: Box<Placing>, transcript: Transcript, wanted: Span) {
  require wanted.from != wanted.to

  spec state = State { tree: :placing(placing), transcript }
  claim every stop: Interruption {
    if stop.first != stop.second
        and placing.question() == Question { first: stop.first, second: stop.second } {
      state.waits_at(stop, wanted)
    }
  }
}

pub proof fn placing_leads_on(
  ready: Box<Placing>,
  earlier: Transcript,
  answer: Answer,
  next: Box<Placing>,
  now: Transcript,
  wanted: Span,
) {
  require wanted.from != wanted.to
  require ready.question() is some(question) and has_answered(now, earlier, question, answer)
  require identical(placed(ready, answer), some(next))

  spec start = State { tree: :placing(ready), transcript: earlier }
  spec later = State { tree: :placing(next), transcript: now }
  claim start.leads_to(later, wanted)
}

pub proof fn building_leads_on(
  done: Box<Placing>,
  tree: Tree,
  transcript: Transcript,
  wanted: Span,
) {
  require wanted.from != wanted.to, identical(built(done), some(tree))
  claim State { tree: :placing(done), transcript }.leads_to(State { tree, transcript }, wanted)
}

pub proof fn joining_leads_on(
  start: State,
  apart: Tree,
  tree: Tree,
  transcript: Transcript,
  wanted: Span,
) {
  require wanted.from != wanted.to, identical(tree, joined(apart))
  require start.leads_to(State { tree: apart, transcript }, wanted)
  claim start.leads_to(State { tree, transcript }, wanted)
}

// Work on one side of a split is work on the whole, if the whole would do that side next.
pub spec fn is_next_side(
  side: State,
  side_wanted: Span,
  whole: State,
  wanted: Span,
  later: State,
  later_whole: State,
) -> Bool {
  (if side.leads_to(later, side_wanted) { whole.leads_to(later_whole, wanted) })
    and every stop: Interruption {
      if later.waits_at(stop, side_wanted) { later_whole.waits_at(stop, wanted) }
    }
}

proof fn split_ends_by_sides(
  cut: Size,
  before: Tree,
  after: Tree,
  wanted: Span,
  so_far: [Comparison],
  script: Script,
) {
  about ending(:split(cut, before, after), wanted, so_far, script)
  spec first = ending(before, wanted.before(cut), so_far, script)
  spec second = ending(after, wanted.after(cut), first.answers, script)
  claim if wanted.from != wanted.to {
    identical(ending(:split(cut, before, after), wanted, so_far, script), Ending {
      tree: joined(:split(cut, first.tree, second.tree)),
      answers: second.answers,
    })
  }
}

pub proof fn first_side_leads_on(
  cut: Size,
  before: Tree,
  after: Tree,
  transcript: Transcript,
  wanted: Span,
) {
  require wanted.from != wanted.to
  claim every later: State {
    is_next_side(
      State { tree: before, transcript },
      wanted.before(cut),
      State { tree: :split(cut, before, after), transcript },
      wanted,
      later,
      State { tree: :split(cut, later.tree, after), transcript: later.transcript },
    )
  }
}

pub proof fn second_side_leads_on(
  cut: Size,
  before: Tree,
  after: Tree,
  transcript: Transcript,
  wanted: Span,
) {
  require wanted.from < wanted.to, before.is_valid()
  require every rank in wanted.before(cut).from..wanted.before(cut).to { before.is_settled(rank) }
  claim every later: State {
    is_next_side(
      State { tree: after, transcript },
      wanted.after(cut),
      State { tree: :split(cut, before, after), transcript },
      wanted,
      later,
      State { tree: :split(cut, before, later.tree), transcript: later.transcript },
    )
  }

  prove every later: State {
    every script: Script {
      identical(ending(before, wanted.before(cut), later.transcript.answers, script), Ending {
        tree: before,
        answers: later.transcript.answers,
      })
    }
  } by {
    settled_tree_has_ended(before, wanted.before(cut), later.transcript.answers)
  }
}

proof fn settled_tree_has_ended(tree: Tree, wanted: Span, so_far: [Comparison]) {
  require tree.is_valid(), wanted.from <= wanted.to
  require every rank in wanted.from..wanted.to { tree.is_settled(rank) }
  claim every script: Script {
    identical(ending(tree, wanted, so_far, script), Ending { tree, answers: so_far })
  }

  if tree is :split(cut, before, after) {
    settled_tree_has_ended(before, wanted.before(cut), so_far)
    settled_tree_has_ended(after, wanted.after(cut), so_far)
  }
}

// Two finished runs of one request are the same, however they were broken up.
pub proof fn endings_agree(start: State, one: State, other: State, wanted: Span) {
  require wanted.from <= wanted.to, start.leads_to(one, wanted), start.leads_to(other, wanted)
  require one.tree.is_valid(), other.tree.is_valid()
  require every rank in wanted.from..wanted.to {
    one.tree.is_settled(rank) and other.tree.is_settled(rank)
  }

  claim every script: Script {
    if keeps_to(one.transcript, script) and keeps_to(other.transcript, script) {
      identical(one.tree, other.tree) and one.transcript.answers == other.transcript.answers
    }
  }

  settled_tree_has_ended(one.tree, wanted, one.transcript.answers)
  settled_tree_has_ended(other.tree, wanted, other.transcript.answers)
}
