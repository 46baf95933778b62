// The tests that have to look inside the library. The others are in tests/, with a file for each
// rule.

import ./tests/helpers/callbacks { Signs, reply_or_cancel, spoiled_signs }
import ./tests/helpers/histories { Call, make_call }

// Cancels the call after `patience` answers, and returns how many times the callback was called.
fn Sorter.count_calls(edit self, call: Call, patience: Int, signs: Signs) -> Int {
  tested claim if succeeds { result == callback.call_back.calls.size }

  var calls = 0, left = patience
  _ = make_call(edit self, call, (a, b) => {
    calls += 1
    reply_or_cancel(edit left, a, b, (_, _) => Reply { sign: signs[a][b] })
  }) catch :interrupted(_) {}

  calls
}

test "the proofs see every call of the callback" (history: List<(Call, u8)>, seed: Int) {
  signs = spoiled_signs(20, 40, seed)
  var sorter = Sorter(20)
  for (call, patience) in history.first_items(4) { _ = sorter.count_calls(call, patience, signs) }

  // An order that came from other answers takes the check through all of its stages.
  _ = sorter.sort((_, _) => Reply {})
  expect sorter.count_calls(:check(2), Int.max_value(), signs) > 0
}

// These two tell a test whether earlier splits can add to the cost of a listing that's in order.
pub fn knows_one_run(sorter: Sorter) -> Bool { moves.knows_only_one_run(sorter.tree) }

pub fn is_placing(sorter: Sorter) -> Bool { sorter.tree is :placing(_) }
