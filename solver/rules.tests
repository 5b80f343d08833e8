import /tests/samples { Sample }
import ./sample_rules { rules_of }

// Items 0 and 1 conflict, and item 2 may be 5 or 7.
fn sample() -> Rules {
  rules_of(Sample { size: 3, conflicts: [(1, 0)], restrictions: [(2, [5, 7])] })
}

test "a colouring that keeps every rule is accepted" {
  expect sample().accept([5, -1, 5])
  expect Rules.new().accept([])
}

test "a clash, a forbidden colour, a missing item and an extra one are each rejected" {
  expect not sample().accept([1, 1, 5])
  expect not sample().accept([0, 1, 6])
  expect not sample().accept([0, 1])
  expect not sample().accept([0, 1, 5, 5])
}

test "a problem among some of the items has just their conflicts and choices" {
  subproblem = sample().among([2, 1, 0], sample().neighbours())
  expect subproblem.conflicts.keys() == [(1, 2)]
    and subproblem.allows(0, 7)
    and not subproblem.allows(0, 6)
  expect sample().among([1, 2], sample().neighbours()).conflicts.is_empty()
}
