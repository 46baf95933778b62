// The one place that calls the caller's comparison.

import ./ordering { Answer, Index, Keys, Question, key_of }
import ./unbroken { has_answered }

// What the callback returns for a pair of items. Every value of both fields has a meaning, so no
// callback can return one that stops the program.
pub data Reply {
  // Negative if the first item comes first, positive if the second does, and 0 if they're equal.
  sign: Int = 0,
  // Anything but 0 stops the call, which returns this code, such as EIO or ECANCELED.
  error: i32 = 0,
}

// The callback returned `error` when it was asked about these items.
pub data Interruption { first: Index, second: Index, error: i32 }

pub type Relation = less | equal | greater

// One answer from the callback, which said that `first` is less than, equal to or greater than
// `second`.
pub data Comparison { first: Index, second: Index, relation: Relation }

// Whether a stable sort puts `first` before `second`.
pub fn Comparison.is_in_order(self) -> Bool {
  @relation is :less or (@relation is :equal and @first < @second)
}

pub fn Comparison.answer(self) -> Answer {
  Answer { is_before: @is_in_order(), is_tie: @relation is :equal }
}

pub spec fn Comparison.is_true_of(self, keys: Keys) -> Bool {
  (first_key, second_key) = (key_of(@first, keys), key_of(@second, keys))
  match @relation {
    :less => first_key < second_key
    :equal => first_key == second_key
    :greater => first_key > second_key
  }
}

// Every answer that the callback has given about `count` items. Only claims read it, so it takes no
// memory.
pub type Transcript {
  pub readonly count: ProofOnly<Size>,
  pub readonly answers: ProofOnly<List<Comparison>>,
  // Those since `begin_check`. A check has to ask for itself, and can't rest on older answers.
  pub readonly recent: ProofOnly<List<Comparison>>,
}
  claim every answer in @answers { answer.first < @count and answer.second < @count }

pub fn Transcript.new(count: Size) -> Transcript {
  Transcript { count: proof_only(count), answers: proof_only([]), recent: proof_only([]) }
}

pub fn Transcript.begin_check(edit self) { @recent = proof_only([]) }

// How many answers came before the latest check began, and so aren't among the recent ones.
pub spec fn Transcript.check_began_at(self) -> Int { @answers.size - @recent.size }

pub spec fn Transcript.follows(self, keys: Keys) -> Bool {
  every answer in @answers { answer.is_true_of(keys) }
}

pub spec fn Transcript.includes(self, answers: [Comparison]) -> Bool {
  every answer in answers { @answers.has(answer) }
}

pub spec fn Transcript.can_ask_about(self, items: [Index]) -> Bool {
  every item in items { item < @count }
}

// A claim can't name a callback's calls, so it names this function's.
fn call_back(question: Question, compare: fn(Index, Index) -> Reply) -> Reply {
  compare(question.first, question.second)
}

spec fn Reply.gives(self, answer: Comparison) -> Bool {
  @error == 0 and match answer.relation {
    :less => @sign < 0
    :equal => @sign == 0
    :greater => @sign > 0
  }
}

// The callback gave this answer during the current call.
pub spec fn was_given(answer: Comparison) -> Bool {
  any call_back(asked, _) returned reply {
    asked.first == answer.first and asked.second == answer.second and reply.gives(answer)
  }
}

// Whatever has been added to the earlier answers came from the callback, during the current call.
pub spec fn Transcript.is_faithful_since(self, earlier: Transcript) -> Bool {
  (every answer in @answers { earlier.answers.has(answer) or was_given(answer) })
    and every answer in @recent { earlier.recent.has(answer) or was_given(answer) }
}

// The callback has compared by these keys throughout the current call, apart from its errors.
pub spec fn replies_follow(keys: Keys) -> Bool {
  every call_back(asked, _) returned reply {
    difference = key_of(asked.first, keys) - key_of(asked.second, keys)
    reply.error != 0
      or ((reply.sign < 0) == (difference < 0) and (reply.sign > 0) == (difference > 0))
  }
}

pub spec fn no_reply_is_an_error() -> Bool {
  every call_back(_, _) returned reply { reply.error == 0 }
}

// The callback's latest reply was this error, for this pair.
pub spec fn was_stopped_by(stop: Interruption) -> Bool {
  stop.error != 0
    and last call_back(asked, _) returned reply
    and stop == Interruption { first: asked.first, second: asked.second, error: reply.error }
}

pub fn Transcript.ask(edit self, question: Question, compare: fn(Index, Index) -> Reply) -> Relation
    fails Interruption {
  // The callback is only asked about two different items that exist.
  proved require question.first < @count and question.second < @count
  proved require question.first != question.second
  claim @is_faithful_since(old self)
  claim if fails stop { was_stopped_by(stop) } else { no_reply_is_an_error() }
  claim if succeeds {
    answer = Comparison { first: question.first, second: question.second, relation: result }
    @answers == old @answers + [answer] and @recent == old @recent + [answer]
  } else {
    identical(self, old self)
  }

  Question { first, second } = question
  reply = call_back(question, compare)
  if reply.error != 0 { fail Interruption { first, second, error: reply.error } }

  relation: Relation = if reply.sign < 0 {
    :less
  } else if reply.sign == 0 {
    :equal
  } else {
    :greater
  }

  @answers = proof_only(@answers + [Comparison { first, second, relation }])
  @recent = proof_only(@recent + [Comparison { first, second, relation }])
  relation
}

// Returns which item a stable sort puts first, and whether the two tie.
pub fn Transcript.answer_to(
  edit self,
  question: Question,
  compare: fn(Index, Index) -> Reply,
) -> Answer fails Interruption {
  proved require question.first < @count and question.second < @count
  claim @includes(old @answers)
  claim if fails stop {
    identical(self, old self)
      and stop.first == question.first
      and stop.second == question.second
      and question.first != question.second
  }

  claim if succeeds { has_answered(self, old self, question, result) }
  claim @is_faithful_since(old self)
  claim if fails stop { was_stopped_by(stop) } else { no_reply_is_an_error() }
  claim every keys: Keys {
    if succeeds and @follows(keys) { result.is_true(question, keys) }
  }

  Question { first, second } = question

  // A partition comes to its own pivot, and a search begins with its best item. The callback is
  // never asked about those.
  if first == second { return Answer { is_before: false, is_tie: true } }
  Comparison { first, second, relation: @ask(question, compare) }.answer()
}
