// Checks that a fit's colours are from 0 to one below the limit, whatever is preferred.

import ./fit_samples { at_cost_1, fit_in }
import ./samples { Sample, eight_items, largest_budget }

fn check_all_kept_in_three_colours(sample: Sample) {
  priced = at_cost_1(sample, 3)
  found = fit_in(priced.fit(each(0, 1000, largest_budget)))
  expect found.left_out.is_empty() and found.is_cheapest
  expect found.colours.all((_, colour) => 0 <= colour < 3)
  priced.check(found)
}

test "a preferred colour past the limit isn't given" {
  check_all_kept_in_three_colours(Sample {
    ..eight_items(),
    preferences: [(0, 3), (1, 2), (4, 0), (5, 3)],
  })
}

test "a colour past the limit isn't kept when wishes free a lower one" {
  check_all_kept_in_three_colours(Sample {
    size: 5,
    conflicts: [(0, 1), (0, 2), (0, 3), (1, 3), (1, 4), (3, 4)],
    restrictions: [(2, [0, 1]), (4, [0, 1])],
    preferences: [(1, 0), (4, 1)],
  })
}
