// The owner's small cases for preferences. The large one is in test/large_preferences.stet.

import colouring { Problem }
import ./fit_samples { fit_in }
import ./samples { colouring_in, modest_budget }

// These items come after a, which is fixed to 0, and b, which is fixed to 1.
fn beside_a_and_b(items: [Text]) -> Problem<Text> {
  var problem = Problem<Text>(["a", "b"])
  problem.fix("a", 0)
  problem.fix("b", 1)
  for item in items { problem.add_item(item) }
  problem
}

test "a free item has its preferred colour, if that's in use" {
  budget = each(0, modest_budget)
  var problem = beside_a_and_b(["c"])
  problem.prefer("c", 1)
  found = colouring_in(problem.solve(budget))
  expect found.colours["c"] == 1 and found.colour_count == 2 and found.is_minimal
  problem.prefer("c", 0)
  expect colouring_in(problem.solve(budget)).colours["c"] == 0
  expect problem.preference_of("c") == 0 and problem.preference_of("a") is none
  problem.prefer("c", 7)
  expect colouring_in(problem.solve(budget)).colours["c"] is 0 | 1
}

test "a preference gives way to a conflict" {
  var problem = beside_a_and_b(["c"])
  problem.prefer("c", 1)
  problem.add_conflict("c", "b")
  expect colouring_in(problem.solve(modest_budget)).colours["c"] == 0
}

test "a preference gives way to a restriction, whichever came first" {
  var problem = beside_a_and_b(["c"])
  prefers_first = each(true, false)
  if prefers_first { problem.prefer("c", 1) }
  problem.restrict("c", [0, 5])
  if not prefers_first { problem.prefer("c", 1) }
  expect colouring_in(problem.solve(modest_budget)).colours["c"] == 0
  expect not problem.allows("c", 1) and problem.preference_of("c") == 1
}

test "one granted wish clears the way for another" {
  var problem = beside_a_and_b(["c"])
  for item in each(["x", "y"], ["y", "x"]) { problem.add_item(item) }
  problem.fix("c", 2)
  problem.add_conflict("x", "y")
  problem.restrict("x", [0, 1])
  problem.prefer("x", 1)
  problem.prefer("y", 2)
  found = colouring_in(problem.solve(each(0, modest_budget)))
  expect found.colours["x"] == 1 and found.colours["y"] == 2
}

test "of two conflicting items that prefer one colour, the same one has it each time" {
  var problem = beside_a_and_b(["c", "x", "y"])
  problem.fix("c", 2)
  problem.add_conflict("x", "y")
  for item in ["x", "y"] { problem.prefer(item, 2) }
  found = colouring_in(problem.solve(modest_budget))
  expect ["x", "y"].count(item => found.colours[item] == 2) == 1 and found.colour_count == 3
  expect colouring_in(problem.solve(modest_budget)).colours == found.colours
}

test "fitting grants the wishes of the items that it keeps" {
  var problem = beside_a_and_b(["c", "p"])
  problem.restrict("p", [])
  problem.set_cost("p", 7)
  problem.prefer("p", 0)
  for colour in [1, 0] {
    problem.prefer("c", colour)
    found = fit_in(problem.fit(modest_budget, limit: 2))
    expect found.left_out == ["p"] and found.cost == 7 and found.is_cheapest
    expect found.colours["c"] == colour and fit_in(problem.fit(limit: 2)).colours["c"] == colour
  }
}

test "a refused preference doesn't change the answer" {
  var problem = beside_a_and_b(["c"])
  before = colouring_in(problem.solve(modest_budget))
  expect problem.prefer("d", 1) fails :unknown_item("d")
  expect problem.preference_of("d") is none
  expect colouring_in(problem.solve(modest_budget)).colours == before.colours
}
