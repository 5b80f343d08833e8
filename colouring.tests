test "a conflict holds in both directions, and only between its two items" {
  var problem = Problem<Text>(["art", "maths", "music"])
  problem.add_conflict("maths", "art")
  expect problem.has_conflict("art", "maths") and problem.has_conflict("maths", "art")
  expect not problem.has_conflict("art", "music") and not problem.has_conflict("art", "latin")
}

test "an item keeps only the colours that all of its restrictions allow" {
  var problem = Problem<Text>(["art"])
  expect problem.allows("art", -40) and not problem.allows("latin", 0)
  problem.restrict("art", [1, 2, 2, 3])
  problem.restrict("art", [2, 3, 4])
  expect [1, 2, 3, 4].filter(colour => problem.allows("art", colour)) == [2, 3]
  problem.fix("art", 3)
  problem.add_item("art")
  expect [1, 2, 3, 4].filter(colour => problem.allows("art", colour)) == [3]
}

test "an unknown item and a conflict with itself are refused" {
  var problem = Problem<Text>(["art"])
  expect problem.add_conflict("art", "latin") fails :unknown_item("latin")
  expect problem.add_conflict("latin", "art") fails :unknown_item("latin")
  expect problem.restrict("latin", [1]) fails :unknown_item("latin")
  expect problem.fix("latin", 1) fails :unknown_item("latin")
  expect problem.add_conflict("art", "art") fails :conflicts_with_itself("art")
}

test "a refusal names its item" {
  expect "{Refusal<Text>.unknown_item("latin")}" == "latin isn't one of the items"
  expect "{Refusal<Int>.conflicts_with_itself(4)}" == "4 can't conflict with itself"
}
