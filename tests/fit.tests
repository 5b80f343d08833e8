// Checks fitting against a model, and on problems whose answers are known. test/large_fit.stet has
// large cases.

import colouring { FitOutcome, Problem }
import sim
import tasks
import /test/numbers { numbers }
import ./fit_samples { Priced, at_cost_1, fit_in, proven_cost, randomly_priced }
import ./samples {
  Sample, banked_sample, clique, colouring_in, cycle, graph_where, largest_budget, modest_budget,
  mycielski, planted_sample, random_sample, trap,
}

fn is_no_worse(later: FitOutcome<Int>, earlier: FitOutcome<Int>) -> Bool {
  match earlier {
    :not_found => true
    :impossible => later is :impossible
    :fitted(before) => later is :fitted(after)
      and after.cost <= before.cost
      and (after.is_cheapest or not before.is_cheapest)
  }
}

// Every budget gives a true answer that's no worse than the last, and a big enough one is exact.
fn check_budgets(priced: Priced) {
  problem = priced.problem()
  least = priced.least_cost()
  var earlier = FitOutcome<Int>.not_found
  for budget in [0, 1, 5, 20, 100, largest_budget] {
    outcome = problem.fit(budget, priced.limit)
    match outcome {
      :not_found => expect budget != largest_budget and not priced.essential.is_empty()
      :impossible => expect least is none
      :fitted(found) => {
        priced.check(found)
        expect if found.is_cheapest { found.cost == least } else { budget != largest_budget }
      }
    }

    expect is_no_worse(outcome, earlier)
    earlier = outcome
  }
}

test "random problems agree with the model" (seed: u64) {
  for offset in 0..10 {
    next = seed +% u64(offset)
    check_budgets(randomly_priced(next, random_sample(next, 9)))
  }
}

test "problems of 11 items and up to 12 named colours agree with the model" (seed: u64) {
  set_time_limit(120s)
  for offset in 0..3 {
    next = seed +% u64(offset)
    check_budgets(randomly_priced(next, banked_sample(next, 11, 12)))
  }
}

test "random problems with preferences agree with the model" (seed: u64) {
  set_time_limit(120s)
  for offset in 0..5 {
    next = seed +% u64(offset)
    for sample in [random_sample(next, 9), banked_sample(next, 9, 10)] {
      check_budgets(randomly_priced(next, sample.with_preferences(next)))
    }
  }
}

fn costing(costs: [(Text, Int)]) -> Problem<Text> {
  var problem = Problem<Text>([])
  for (item, cost) in costs {
    problem.add_item(item)
    problem.set_cost(item, cost)
  }

  problem
}

// What a fit that's marked cheapest leaves out, and at what cost.
fn losses(outcome: FitOutcome<Text>) -> Text {
  found = fit_in(outcome)
  expect found.is_cheapest
  "[{found.left_out.join(" ")}] at {found.cost}"
}

test "a triangle loses its cheapest items as the limit falls" {
  var problem = costing([("a", 5), ("b", 2), ("c", 9)])
  for (a, b) in [("a", "b"), ("b", "c"), ("a", "c")] { problem.add_conflict(a, b) }
  expect losses(problem.fit()) == "[] at 0"
  expect losses(problem.fit(each(0, modest_budget), each(3, 1_000_000_000))) == "[] at 0"
  expect losses(problem.fit(modest_budget, limit: 2)) == "[b] at 2"
  expect fit_in(problem.fit(modest_budget, limit: 2)).colours.values().sorted() == [0, 1]
  expect losses(problem.fit(modest_budget, limit: 1)) == "[a b] at 7"
  expect losses(problem.fit(modest_budget, limit: 0)) == "[a b c] at 16"
  expect fit_in(problem.fit(modest_budget, limit: 0)).colour_count == 0
}

test "a hub is left out only if it's cheaper than its leaves, and isn't essential" {
  var problem = costing([("hub", 5), ("a", 2), ("b", 2), ("c", 2)])
  for leaf in ["a", "b", "c"] { problem.add_conflict("hub", leaf) }
  expect losses(problem.fit(modest_budget, limit: 1)) == "[hub] at 5"
  problem.set_cost("hub", 7)
  expect losses(problem.fit(modest_budget, limit: 1)) == "[a b c] at 6"
  problem.set_cost("hub", 1)
  problem.mark_essential("hub")
  expect losses(problem.fit(modest_budget, limit: 1)) == "[a b c] at 6"
}

test "fixed colours compete for the limit, though nothing conflicts" {
  var problem = costing([("x", 4), ("y", 3), ("z", 3)])
  problem.add_item("w")
  for (item, colour) in [("x", 3), ("y", 900), ("z", 900)] { problem.fix(item, colour) }
  expect losses(problem.fit(modest_budget, limit: 1)) == "[x] at 4"
  expect fit_in(problem.fit(modest_budget, limit: 1)).colours.values() == [900, 900, 900]
  for item in ["x", "y"] { problem.mark_essential(item) }
  expect problem.fit(modest_budget, limit: 1) is :impossible
  expect losses(problem.fit(modest_budget, limit: 2)) == "[] at 0"
}

test "restrictions leave items out even with no limit" {
  var problem = Problem<Text>(["p", "q", "r"])
  problem.restrict("p", [])
  problem.set_cost("p", 7)
  problem.add_conflict("q", "r")
  for item in ["q", "r"] { problem.fix(item, 0) }
  problem.set_cost("r", 3)
  expect losses(problem.fit(modest_budget)) == "[p q] at 8"
  expect fit_in(problem.fit(modest_budget)).colours["r"] == 0
  expect problem.solve(modest_budget) is :impossible
  problem.mark_essential("p")
  expect problem.fit(modest_budget) is :impossible
}

// Items 0 to 4 are the ring, and item 5 is the hub.
fn wheel(limit: Size, take essential: List<Int>) -> Priced {
  sample = graph_where(6, (a, b) => b == 5 or b - a == 1 or b - a == 4)
  Priced { sample, costs: [3, 3, 3, 3, 3, 4], essential, limit }
}

test "a wheel's fit depends on its limit and its marks, and solving it doesn't" {
  (priced, ring_losses, cost) =
    each((wheel(3, []), 1, 3), (wheel(2, []), 1, 7), (wheel(2, [5]), 3, 9))
  found = fit_in(priced.fit(modest_budget))
  priced.check(found)
  expect found.left_out.count(item => item < 5) == ring_losses and found.cost == cost
  expect found.is_cheapest and colouring_in(priced.problem().solve(modest_budget)).colour_count == 4
}

test "a wheel whose ring is essential can't have two colours" {
  priced = wheel(2, [0, 1, 2, 3, 4])
  expect priced.fit(modest_budget) is :impossible
  expect colouring_in(priced.problem().solve(modest_budget)).colour_count == 4
}

test "the largest costs add up, and refused changes don't alter them" {
  var problem =
    Priced { sample: Sample { size: 5 }, costs: List.filled(5, 1_000_000_000) }.problem()
  for cost in [0, -1, 1_000_000_001] {
    expect problem.set_cost(2, cost) fails :cost_out_of_range(2)
  }

  expect problem.set_cost(5, 1) fails :unknown_item(5)
  expect problem.mark_essential(5) fails :unknown_item(5)
  found = fit_in(problem.fit(modest_budget, limit: 0))
  expect found.left_out == [0, 1, 2, 3, 4] and found.cost == 5_000_000_000 and found.is_cheapest
}

test "a problem with no items has a cheapest fit, even with a limit of 0" {
  found = fit_in(at_cost_1(Sample { size: 0 }, 0).fit(0))
  expect found.colour_count == 0 and found.cost == 0 and found.is_cheapest
}

test "nothing is left out if solving with the same budget keeps to the limit" (seed: u64) {
  (sample, _) = planted_sample(seed, 30)
  problem = sample.problem()
  for budget in 0..60 by 3 {
    :coloured(solved) = problem.solve(budget) else continue
    found = fit_in(problem.fit(budget, solved.colour_count))
    expect found.left_out.is_empty() and found.is_cheapest
  }
}

test "a fit that leaves nothing out doesn't wait for the fewest colours" {
  expect fit_in(at_cost_1(mycielski(8), each(none, some(8))).fit(largest_budget)).is_cheapest
}

test "the quick pass leaves out the cheapest items of a clique" {
  priced = Priced { sample: clique(7), costs: [4, 1, 7, 3, 6, 2, 5], limit: 4 }
  expect fit_in(priced.fit(0)).left_out == [1, 3, 5]
}

test "the same calls give the same fit" (seed: u64) {
  priced = Priced { ..randomly_priced(seed, random_sample(seed, 20)), essential: [] }
  (a, b) = (fit_in(priced.fit(500)), fit_in(priced.fit(500)))
  expect a.colours == b.colours and a.is_cheapest == b.is_cheapest
}

test "a fit isn't marked cheapest just because it happens to be" {
  found = fit_in(at_cost_1(mycielski(5), 4).fit(10))
  expect found.cost == 1 and not found.is_cheapest
}

// The item with no colours keeps solving from being any help.
test "essential items that the quick pass misses are not found, and take a step each" {
  sample = trap().beside(Sample { size: 1, restrictions: [(0, [])] })
  priced = Priced { ..at_cost_1(sample, none), essential: [0, 1, 2] }
  expect priced.fit(each(0, 2)) is :not_found
  expect fit_in(priced.fit(3)).colours.values() == [3, 1, 2]
}

test "an essential item with no colours, or with a limit of 0, is impossible at once" {
  sample = Sample { ..cycle(9), restrictions: [(2, [1]), (7, [])] }
  expect Priced { ..at_cost_1(sample, none), essential: [1, 2, 7] }.fit(0) is :impossible
  expect Priced { ..at_cost_1(sample, 0), essential: [1] }.fit(0) is :impossible
}

test "essential items far over the limit are impossible, without finding their fewest colours" {
  priced = at_cost_1(mycielski(8), 3)
  essential = numbers(priced.sample.size)
  expect Priced { ..priced, essential }.fit(1000) is :impossible
}

test "a hub is weighed against many leaves without trying each choice of them" {
  (hub, hub_cost) = (each(0, 60), each(50, 70))
  sample = graph_where(61, (a, b) => a == hub or b == hub)
  costs = List.filled_by(61, item => if item == hub { hub_cost } else { 1 })
  expect proven_cost(Priced { sample, costs, limit: 1 }, 100_000) == min(hub_cost, 60)
}

test "a large clique doesn't need each choice of its items to be tried" {
  expect proven_cost(at_cost_1(clique(40), 16), 0) == 24
  expect proven_cost(at_cost_1(clique(40).with_palette(16), none), 0) == 24
}

test "a negative budget or limit panics" {
  sim.allow_panics(1)
  (budget, limit) = each((-1, 2), (0, -1))
  problem = clique(3).problem()
  expect tasks.isolated(
    tasks.Limits {},
    () => problem.fit(budget, limit) is :fitted(_),
  ) fails tasks.StopReport { .. }
}
