test "a conflict holds in both directions, and only between its two items" {
  var problem = Problem<Text>(["art", "maths", "music"])
  problem.add_conflict("maths", "art")
  expect problem.has_conflict("art", "maths") and problem.has_conflict("maths", "art")
  expect not problem.has_conflict("art", "music") and not problem.has_conflict("art", "latin")
}

test "an item keeps only the colours that all of its restrictions allow" {
  var problem = Problem<Text>(["art"])
  expect problem.allows("art", -40) and not problem.allows("latin", 0)
  problem.restrict("art", [1, 2, 2, 3])
  problem.restrict("art", [2, 3, 4])
  expect [1, 2, 3, 4].filter(colour => problem.allows("art", colour)) == [2, 3]
  problem.fix("art", 3)
  problem.add_item("art")
  expect [1, 2, 3, 4].filter(colour => problem.allows("art", colour)) == [3]
}

test "an unknown item and a conflict with itself are refused" {
  var problem = Problem<Text>(["art"])
  expect problem.add_conflict("art", "latin") fails :unknown_item("latin")
  expect problem.add_conflict("latin", "art") fails :unknown_item("latin")
  expect problem.restrict("latin", [1]) fails :unknown_item("latin")
  expect problem.fix("latin", 1) fails :unknown_item("latin")
  expect problem.add_conflict("art", "art") fails :conflicts_with_itself("art")
}

test "a refusal names its item" {
  expect "{Refusal<Text>.unknown_item("latin")}" == "latin isn't one of the items"
  expect "{Refusal<Int>.conflicts_with_itself(4)}" == "4 can't conflict with itself"
  expect "{Refusal<Int>.cost_out_of_range(4)}" == "the cost of 4 has to be from 1 to 1,000,000,000"
}

test "an item costs 1 until its cost is set, and a later cost replaces that" {
  var problem = Problem<Text>(["art", "maths"])
  problem.set_cost("art", 1_000_000_000)
  expect problem.cost_of("art") == 1_000_000_000 and problem.cost_of("maths") == 1
  problem.set_cost("art", 7)
  problem.add_item("art")
  expect problem.cost_of("art") == 7 and problem.cost_of("latin") is none
}

test "only marking an item makes it essential" {
  var problem = Problem<Text>(["art", "maths", "music"])
  problem.mark_essential("art")
  problem.fix("maths", 0)
  problem.restrict("music", [1, 2])
  problem.add_item("art")
  expect ["art", "maths", "music", "latin"].filter(exam => problem.is_essential(exam)) == ["art"]
}

test "a cost out of range, and a cost or a mark for an unknown item, are refused" {
  var problem = Problem<Text>(["art"])
  problem.set_cost("art", 5)
  expect problem.set_cost("art", each(0, -1, 1_000_000_001)) fails :cost_out_of_range("art")
  expect problem.set_cost("latin", each(0, 1)) fails :unknown_item("latin")
  expect problem.mark_essential("latin") fails :unknown_item("latin")
  expect problem.cost_of("art") == 5 and not problem.has_item("latin")
}

test "an item has no preference until one is set, and a later one replaces that" {
  var problem = Problem<Text>(["art", "maths"])
  problem.prefer("art", Int.min_value())
  expect problem.preference_of("art") == Int.min_value() and problem.preference_of("maths") is none
  problem.prefer("art", 7)
  problem.add_item("art")
  expect problem.preference_of("art") == 7
}

test "a preference and a restriction don't change each other" {
  var problem = Problem<Text>(["art"])
  problem.prefer("art", 1)
  expect problem.allows("art", 2)
  problem.restrict("art", [0, 5])
  expect problem.preference_of("art") == 1 and not problem.allows("art", 1)
}

test "a preference for an unknown item is refused" {
  var problem = Problem<Text>(["art"])
  expect problem.prefer("latin", 1) fails :unknown_item("latin")
  expect problem.preference_of("latin") is none and not problem.has_item("latin")
  problem.add_item("latin")
  expect problem.preference_of("latin") is none
}

// The quick pass's colours, if they're marked minimal.
fn minimal_colours(problem: Problem<(Text, Int)>) -> List<Int>? {
  if problem.solve() is :coloured(found) and found.is_minimal {
    found.colours.values()
  } else {
    none
  }
}

test "items can be tuples, and changing a copy of a problem leaves the original alone" {
  var problem = Problem<(Text, Int)>([("maths", 1), ("maths", 2), ("art", 1), ("maths", 1)])
  problem.add_conflict(("maths", 2), ("maths", 1))
  problem.add_conflict(("maths", 2), ("art", 1))
  expect minimal_colours(problem) == [1, 0, 1]
  var stricter = copy problem
  stricter.add_conflict(("maths", 1), ("art", 1))
  expect minimal_colours(stricter) == [0, 1, 2]
  expect minimal_colours(problem) == [1, 0, 1]
}
