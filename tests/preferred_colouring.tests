// Checks what's promised when the preferences are a whole valid colouring. The owner's large case
// is in test/large_preferences.stet.

import random
import ./fit_samples { Priced, at_cost_1, fit_in, randomly_priced }
import ./samples { Sample, colouring_in, eight_items, graph_where, largest_budget, planted_sample }

test "preferences that DSATUR doesn't match are the answer" {
  budget = each(0, 1000, largest_budget)
  colours = [2, 1, 2, 1, 2, 3, 1, 3]
  sample = eight_items().preferring(colours)
  solved = colouring_in(sample.problem().solve(budget))
  expect solved.colours.values() == colours and solved.colour_count == 3 and solved.is_minimal
  expect fit_in(sample.problem().fit(budget, 4)).colours.values() == colours

  tight = fit_in(sample.problem().fit(budget, 3))
  expect tight.left_out.is_empty() and tight.colours.all((_, colour) => 0 <= colour < 3)
  at_cost_1(sample, 3).check(tight)
}

test "fewer colours come before the preferred ones in solving, but not in fitting" {
  budget = each(0, 1000, largest_budget)
  colours = [0, 1, 2, 3, 4, 5, 6, 7]
  sample = eight_items().preferring(colours)
  solved = colouring_in(sample.problem().solve(budget))
  expect if budget == 0 {
    solved.colour_count <= 4
  } else {
    solved.colour_count == 3 and solved.is_minimal
  }

  expect not sample.denies_a_wish(solved.colours)
  expect fit_in(sample.problem().fit(budget, 8)).colours.values() == colours
}

test "600 exams keep a working timetable of 36 sittings" {
  var rng = random.new(1)
  sittings = List.filled_by(600, exam => exam % 36)
  exams = graph_where(600, (a, b) => sittings[a] != sittings[b] and rng.chance(0.3))
  expect colouring_in(exams.problem().solve()).colour_count > 36
  problem = exams.preferring(sittings).problem()
  expect colouring_in(problem.solve(each(0, 1000))).colours.values() == sittings
  expect fit_in(problem.fit(limit: 36)).colours.values() == sittings
}

// A hidden colouring may have gaps and more colours than it needs, and restrictions can keep the
// quick pass from finding any.
test "any preferred colouring is kept, unless solving finds one with fewer colours" (seed: u64) {
  (plain, hidden) = planted_sample(seed, 30)
  sample = plain.preferring(hidden)
  count = Set.of(hidden).size
  for budget in [0, 40, largest_budget] {
    solved = colouring_in(sample.problem().solve(budget))
    expect solved.colour_count < count or solved.colours.values() == hidden
    for limit in [some(count), some(count + 1), none] {
      priced = Priced { ..randomly_priced(seed, sample), sample, limit }
      found = fit_in(priced.fit(budget))
      priced.check(found)
      expect found.left_out.is_empty()
      expect found.colours.values() == hidden
        or hidden.any(colour => limit is some(most) and colour >= most)
    }
  }
}
