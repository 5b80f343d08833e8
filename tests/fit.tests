import colouring { FitOutcome }
import sim
import tasks
import /test/numbers { numbers }
import ./fit_samples { Priced, at_cost_1, fit_in, randomly_priced }
import ./samples {
  Sample, banked_sample, clique, cycle, graph_where, largest_budget, mycielski, planted_sample,
  random_sample, trap,
}

fn is_no_worse(later: FitOutcome<Int>, earlier: FitOutcome<Int>) -> Bool {
  match earlier {
    :not_found => true
    :impossible => later is :impossible
    :fitted(before) => later is :fitted(after)
      and after.cost <= before.cost
      and (after.is_cheapest or not before.is_cheapest)
  }
}

// Every budget gives a true answer that's no worse than the last, and a big enough one is exact.
fn check_budgets(priced: Priced) {
  problem = priced.problem()
  least = priced.least_cost()
  var earlier = FitOutcome<Int>.not_found
  for budget in [0, 1, 5, 20, 100, largest_budget] {
    outcome = problem.fit(budget, priced.limit)
    match outcome {
      :not_found => expect budget != largest_budget and not priced.essential.is_empty()
      :impossible => expect least is none
      :fitted(found) => {
        priced.check(found)
        expect if found.is_cheapest { found.cost == least } else { budget != largest_budget }
      }
    }

    expect is_no_worse(outcome, earlier)
    earlier = outcome
  }
}

test "random problems agree with the model" (seed: u64) {
  for offset in 0..10 {
    next = seed +% u64(offset)
    check_budgets(randomly_priced(next, random_sample(next, 9)))
  }
}

test "problems of 11 items and up to 12 named colours agree with the model" (seed: u64) {
  set_time_limit(120s)
  for offset in 0..3 {
    next = seed +% u64(offset)
    check_budgets(randomly_priced(next, banked_sample(next, 11, 12)))
  }
}

test "random problems with preferences agree with the model" (seed: u64) {
  set_time_limit(120s)
  for offset in 0..5 {
    next = seed +% u64(offset)
    for sample in [random_sample(next, 9), banked_sample(next, 9, 10)] {
      check_budgets(randomly_priced(next, sample.with_preferences(next)))
    }
  }
}

test "a problem with no items has a cheapest fit, even with a limit of 0" {
  found = fit_in(at_cost_1(Sample { size: 0 }, 0).fit(0))
  expect found.colour_count == 0 and found.cost == 0 and found.is_cheapest
}

test "nothing is left out if solving with the same budget keeps to the limit" (seed: u64) {
  (sample, _) = planted_sample(seed, 30)
  problem = sample.problem()
  for budget in 0..60 by 3 {
    :coloured(solved) = problem.solve(budget) else continue
    found = fit_in(problem.fit(budget, solved.colour_count))
    expect found.left_out.is_empty() and found.is_cheapest
  }
}

test "a fit that leaves nothing out doesn't wait for the fewest colours" {
  expect fit_in(at_cost_1(mycielski(8), each(none, some(8))).fit(largest_budget)).is_cheapest
}

test "the quick pass leaves out the cheapest items of a clique" {
  priced = Priced { sample: clique(7), costs: [4, 1, 7, 3, 6, 2, 5], limit: 4 }
  expect fit_in(priced.fit(0)).left_out == [1, 3, 5]
}

test "the same calls give the same fit" (seed: u64) {
  priced = Priced { ..randomly_priced(seed, random_sample(seed, 20)), essential: [] }
  (a, b) = (fit_in(priced.fit(500)), fit_in(priced.fit(500)))
  expect a.colours == b.colours and a.is_cheapest == b.is_cheapest
}

test "a fit isn't marked cheapest just because it happens to be" {
  found = fit_in(at_cost_1(mycielski(5), 4).fit(10))
  expect found.cost == 1 and not found.is_cheapest
}

// The item with no colours keeps solving from being any help.
test "essential items that the quick pass misses are not found, and take a step each" {
  sample = trap().beside(Sample { size: 1, restrictions: [(0, [])] })
  priced = Priced { ..at_cost_1(sample, none), essential: [0, 1, 2] }
  expect priced.fit(each(0, 2)) is :not_found
  expect fit_in(priced.fit(3)).colours.values() == [3, 1, 2]
}

test "an essential item with no colours, or with a limit of 0, is impossible at once" {
  sample = Sample { ..cycle(9), restrictions: [(2, [1]), (7, [])] }
  expect Priced { ..at_cost_1(sample, none), essential: [1, 2, 7] }.fit(0) is :impossible
  expect Priced { ..at_cost_1(sample, 0), essential: [1] }.fit(0) is :impossible
}

test "essential items far over the limit are impossible, without finding their fewest colours" {
  priced = at_cost_1(mycielski(8), 3)
  essential = numbers(priced.sample.size)
  expect Priced { ..priced, essential }.fit(1000) is :impossible
}

// The cost, if it's marked cheapest.
fn proven_cost(priced: Priced, budget: Int) -> Int? {
  found = fit_in(priced.fit(budget))
  if found.is_cheapest { found.cost } else { none }
}

test "separate parts don't multiply each other's search" {
  var sample = Sample { size: 0 }
  for _ in 0..30 { sample = sample.beside(cycle(5)) }
  costs = List.filled_by(sample.size, item => 10 + item * 3 % 5)
  expect proven_cost(Priced { sample, costs, limit: 2 }, 100_000) == 300
}

test "a hub is weighed against many leaves without trying each choice of them" {
  (hub, hub_cost) = (each(0, 60), each(50, 70))
  sample = graph_where(61, (a, b) => a == hub or b == hub)
  costs = List.filled_by(61, item => if item == hub { hub_cost } else { 1 })
  expect proven_cost(Priced { sample, costs, limit: 1 }, 100_000) == min(hub_cost, 60)
}

test "a large clique doesn't need each choice of its items to be tried" {
  expect proven_cost(at_cost_1(clique(40), 16), 0) == 24
  expect proven_cost(at_cost_1(clique(40).with_palette(16), none), 0) == 24
}

test "a negative budget or limit panics" {
  sim.allow_panics(1)
  (budget, limit) = each((-1, 2), (0, -1))
  problem = clique(3).problem()
  expect tasks.isolated(
    tasks.Limits {},
    () => problem.fit(budget, limit) is :fitted(_),
  ) fails tasks.StopReport { .. }
}
