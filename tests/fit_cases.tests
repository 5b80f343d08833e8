// The owner's small cases for fitting. The two large ones are in test/large_fit.stet.

import colouring { FitOutcome, Problem }
import ./fit_samples { Priced, fit_in }
import ./samples { Sample, colouring_in, graph_where, modest_budget }

fn costing(costs: [(Text, Int)]) -> Problem<Text> {
  var problem = Problem<Text>([])
  for (item, cost) in costs {
    problem.add_item(item)
    problem.set_cost(item, cost)
  }

  problem
}

// What a fit that's marked cheapest leaves out, and at what cost.
fn losses(outcome: FitOutcome<Text>) -> Text {
  found = fit_in(outcome)
  expect found.is_cheapest
  "[{found.left_out.join(" ")}] at {found.cost}"
}

test "a triangle loses its cheapest items as the limit falls" {
  var problem = costing([("a", 5), ("b", 2), ("c", 9)])
  for (a, b) in [("a", "b"), ("b", "c"), ("a", "c")] { problem.add_conflict(a, b) }
  expect losses(problem.fit()) == "[] at 0"
  expect losses(problem.fit(each(0, modest_budget), each(3, 1_000_000_000))) == "[] at 0"
  expect losses(problem.fit(modest_budget, limit: 2)) == "[b] at 2"
  expect fit_in(problem.fit(modest_budget, limit: 2)).colours.values().sorted() == [0, 1]
  expect losses(problem.fit(modest_budget, limit: 1)) == "[a b] at 7"
  expect losses(problem.fit(modest_budget, limit: 0)) == "[a b c] at 16"
  expect fit_in(problem.fit(modest_budget, limit: 0)).colour_count == 0
}

test "a hub is left out only if it's cheaper than its leaves, and isn't essential" {
  var problem = costing([("hub", 5), ("a", 2), ("b", 2), ("c", 2)])
  for leaf in ["a", "b", "c"] { problem.add_conflict("hub", leaf) }
  expect losses(problem.fit(modest_budget, limit: 1)) == "[hub] at 5"
  problem.set_cost("hub", 7)
  expect losses(problem.fit(modest_budget, limit: 1)) == "[a b c] at 6"
  problem.set_cost("hub", 1)
  problem.mark_essential("hub")
  expect losses(problem.fit(modest_budget, limit: 1)) == "[a b c] at 6"
}

test "fixed colours compete for the limit, though nothing conflicts" {
  var problem = costing([("x", 4), ("y", 3), ("z", 3)])
  problem.add_item("w")
  for (item, colour) in [("x", 3), ("y", 900), ("z", 900)] { problem.fix(item, colour) }
  expect losses(problem.fit(modest_budget, limit: 1)) == "[x] at 4"
  expect fit_in(problem.fit(modest_budget, limit: 1)).colours.values() == [900, 900, 900]
  for item in ["x", "y"] { problem.mark_essential(item) }
  expect problem.fit(modest_budget, limit: 1) is :impossible
  expect losses(problem.fit(modest_budget, limit: 2)) == "[] at 0"
}

test "restrictions leave items out even with no limit" {
  var problem = Problem<Text>(["p", "q", "r"])
  problem.restrict("p", [])
  problem.set_cost("p", 7)
  problem.add_conflict("q", "r")
  for item in ["q", "r"] { problem.fix(item, 0) }
  problem.set_cost("r", 3)
  expect losses(problem.fit(modest_budget)) == "[p q] at 8"
  expect fit_in(problem.fit(modest_budget)).colours["r"] == 0
  expect problem.solve(modest_budget) is :impossible
  problem.mark_essential("p")
  expect problem.fit(modest_budget) is :impossible
}

// Items 0 to 4 are the ring, and item 5 is the hub.
fn wheel(limit: Size, take essential: List<Int>) -> Priced {
  sample = graph_where(6, (a, b) => b == 5 or b - a == 1 or b - a == 4)
  Priced { sample, costs: [3, 3, 3, 3, 3, 4], essential, limit }
}

test "a wheel's fit depends on its limit and its marks, and solving it doesn't" {
  (priced, ring_losses, cost) =
    each((wheel(3, []), 1, 3), (wheel(2, []), 1, 7), (wheel(2, [5]), 3, 9))
  found = fit_in(priced.fit(modest_budget))
  priced.check(found)
  expect found.left_out.count(item => item < 5) == ring_losses and found.cost == cost
  expect found.is_cheapest and colouring_in(priced.problem().solve(modest_budget)).colour_count == 4
}

test "a wheel whose ring is essential can't have two colours" {
  priced = wheel(2, [0, 1, 2, 3, 4])
  expect priced.fit(modest_budget) is :impossible
  expect colouring_in(priced.problem().solve(modest_budget)).colour_count == 4
}

test "the largest costs add up, and refused changes don't alter them" {
  var problem =
    Priced { sample: Sample { size: 5 }, costs: List.filled(5, 1_000_000_000) }.problem()
  for cost in [0, -1, 1_000_000_001] {
    expect problem.set_cost(2, cost) fails :cost_out_of_range(2)
  }

  expect problem.set_cost(5, 1) fails :unknown_item(5)
  expect problem.mark_essential(5) fails :unknown_item(5)
  found = fit_in(problem.fit(modest_budget, limit: 0))
  expect found.left_out == [0, 1, 2, 3, 4] and found.cost == 5_000_000_000 and found.is_cheapest
}
