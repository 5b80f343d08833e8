import colouring { FitOutcome, Limit }
import ./fit_samples { Priced, fit_in, randomly_priced }
import ./samples { Sample, clique, mycielski, planted_sample, random_sample }

const ample = Int.max_value()

fn is_no_worse(later: FitOutcome<Int>, earlier: FitOutcome<Int>) -> Bool {
  match earlier {
    :not_found => true
    :impossible => later is :impossible
    :fitted(before) => later is :fitted(after)
      and after.cost <= before.cost
      and (after.is_cheapest or not before.is_cheapest)
  }
}

// Every budget gives a true answer that's no worse than the last.
fn check_budgets(priced: Priced) {
  problem = priced.problem()
  var earlier = FitOutcome<Int>.not_found
  for budget in [0, 1, 5, 20, 100, ample] {
    outcome = problem.fit(budget, priced.limit)
    match outcome {
      :not_found | :impossible => expect not priced.essential.is_empty()
      :fitted(found) => priced.check(found)
    }

    expect is_no_worse(outcome, earlier)
    earlier = outcome
  }
}

fn at_cost_1(sample: Sample, limit: Limit?) -> Priced {
  Priced { sample, costs: List.filled(sample.size, 1), limit }
}

test "random problems get true answers" (seed: u64) {
  for offset in 0..10 {
    next = seed +% u64(offset)
    check_budgets(randomly_priced(next, random_sample(next, 9)))
  }
}

test "a problem with no items has a cheapest fit, even with a limit of 0" {
  found = fit_in(at_cost_1(Sample { size: 0 }, 0).fit(0))
  expect found.colour_count == 0 and found.cost == 0 and found.is_cheapest
}

test "nothing is left out if solving with the same budget keeps to the limit" (seed: u64) {
  (sample, _) = planted_sample(seed, 30)
  problem = sample.problem()
  for budget in 0..60 by 3 {
    :coloured(solved) = problem.solve(budget) else continue
    found = fit_in(problem.fit(budget, solved.colour_count))
    expect found.left_out.is_empty() and found.is_cheapest
  }
}

test "a fit that leaves nothing out doesn't wait for the fewest colours" {
  expect fit_in(at_cost_1(mycielski(8), each(none, some(8))).fit(ample)).is_cheapest
}

test "the quick pass leaves out the cheapest items of a clique" {
  priced = Priced { sample: clique(7), costs: [4, 1, 7, 3, 6, 2, 5], limit: 4 }
  expect fit_in(priced.fit(0)).left_out == [1, 3, 5]
}

test "the same calls give the same fit" (seed: u64) {
  priced = Priced { ..randomly_priced(seed, random_sample(seed, 20)), essential: [] }
  (a, b) = (fit_in(priced.fit(500)), fit_in(priced.fit(500)))
  expect a.colours == b.colours and a.is_cheapest == b.is_cheapest
}
