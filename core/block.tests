const everything = Span { from: 0, to: 1000 }
const first_ten = Span { from: 0, to: 10 }

fn scrambled_block() -> Block { Block(List.filled_by(1000, at => Index(at * 387 % 1000))) }

// Answers by the indexes' own values, up to `limit` times.
fn Block.work_toward(edit self, wanted: Span, limit: Int = Int.max_value()) {
  for _ in 0..limit {
    @aim_at(wanted)
    question = @question() else return
    @answer(Answer { is_before: question.first < question.second })
  }
}

test "a block that's all wanted is sorted" {
  var block = scrambled_block()
  block.work_toward(everything)
  expect block.into_outcome() is :sorted(run) and run == List.filled_by(1000, at => Index(at))
}

test "a few wanted ranks are split off in a small block, even partway through a sort" {
  var block = scrambled_block()
  block.work_toward(everything, each(0, 1, 5000))
  block.work_toward(first_ten)
  :split(before, after) = block.into_outcome() else panic("the block wasn't split")
  expect 10 <= before.size <= 250 and before.size + after.size == 1000
  expect (before.bad_splits, after.bad_splits) == (0, 1)
}

test "a split that has begun is finished before a sort" {
  var block = scrambled_block()
  first_scan = 3  // The fourth item ends the first run.
  block.work_toward(first_ten, first_scan + each(1, 500))
  block.work_toward(everything)
  expect block.into_outcome() is :split(_, _)
}

test "the second side of a split knows its least item, until that's gone or may be passed" {
  var block = scrambled_block()
  block.work_toward(first_ten)
  :split(before, after) = block.into_outcome() else panic("the block wasn't split")
  pivot = before.size
  expect before.bounds == Bounds {} and after.bounds == Bounds { least: pivot }

  gone = each(0, pivot)
  var carried = after.without(gone)
  bounds = carried.bounds
  expect if gone == pivot { bounds.least is none } else { bounds.least == Index(pivot - 1) }

  carried.add(1000, bounds)
  expect carried.bounds == bounds
  carried.add(1001, Bounds {})
  expect carried.bounds == Bounds {}
}

// Carries a block over to the listing of 1,000 items without one of them.
fn Block.without(self, gone: Index) -> Block {
  kept = List.filled_by(1000, index => index).filter(index => index != gone)
  @carried(Changes.of(kept, 1000) else panic("the indexes rise"))
}

test "a sample goes on after an item is removed and another is added" {
  var block = scrambled_block()
  block.work_toward(first_ten, 60)
  var carried = block.without(999)
  carried.add(999, Bounds {})
  expect carried.stage is :working(:sampling(_, sample))
    and (copy sample).into_pile().runs[0].size >= 15
}
