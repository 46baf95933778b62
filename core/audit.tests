fn audit_all(order: List<Index>, reach: Int, relate: fn(Index, Index) -> Relation) -> Finding {
  var audit = Audit(order)
  while audit.question(reach) is some(question) {
    if audit.answer(reach, relate(question.first, question.second)) is some(finding) {
      return finding
    }
  }

  :consistent
}

fn by_value(a: Int, b: Int) -> Relation {
  if a < b { :less } else if a == b { :equal } else { :greater }
}

fn said(first: Index, relation: Relation, second: Index) -> Comparison {
  Comparison { first, second, relation }
}

test "a right order is consistent, and each pair that's due is asked both ways" {
  (reach, pairs) = each((1, 7), (2, 9), (4, 10), (Int.max_value(), 10))
  var asked = List<(Index, Index)>()
  finding = audit_all([0, 1, 2, 3, 4], reach, (a, b) => {
    asked.push((a, b))
    by_value(a / 2, b / 2)
  })

  expect finding == :consistent
  expect asked.size == 2 * pairs and Set.of(asked).size == asked.size
}

test "rock, paper, scissors is a circle of three" {
  finding = audit_all([0, 1, 2], 2, (a, b) => if (a + 1) % 3 == b { :less } else { :greater })
  expect finding == :circular([said(0, :less, 1), said(1, :less, 2), said(2, :less, 0)])
}

test "treating close values as equal is a circle through ties" {
  finding =
    audit_all([0, 1, 2], 2, (a, b) => if (a - b).abs() <= 1 { :equal } else { by_value(a, b) })
  expect finding == :circular([said(0, :equal, 1), said(1, :equal, 2), said(2, :greater, 0)])
}

test "the same strict answer both ways round is a circle of two" {
  relation = each(Relation.less, :greater)
  expect audit_all([7, 8], 1, (_, _) => relation)
    == :circular([said(7, relation, 8), said(8, relation, 7)])
}

test "neighbors in the wrong order are misplaced, even if they're equal" {
  expect audit_all([0, 2, 1], 2, (a, b) => by_value(a, b)) == :misplaced(said(2, :greater, 1))
  expect audit_all([0, 2, 1], 2, (_, _) => :equal) == :misplaced(said(2, :equal, 1))
}
