// Items 0 and 1 conflict, and item 2 may be 5 or 7.
fn sample() -> Rules {
  var rules = Rules.new()
  for _ in 0..3 { rules.add_item() }
  rules.add_conflict(1, 0)
  rules.restrict(2, [5, 7])
  rules
}

test "a colouring that keeps every rule is accepted" {
  expect sample().accept([5, -1, 5])
  expect Rules.new().accept([])
}

test "a clash, a forbidden colour, a missing item and an extra one are each rejected" {
  expect not sample().accept([1, 1, 5])
  expect not sample().accept([0, 1, 6])
  expect not sample().accept([0, 1])
  expect not sample().accept([0, 1, 5, 5])
}
