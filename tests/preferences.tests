// Checks what granting wishes does to the package's other promises.

import ./fit_samples { Priced, fit_in, randomly_priced }
import ./samples { Sample, banked_sample, colouring_in }

// Items 0 to 2 could share colour 9. The quick pass gives each its own instead, since three of its
// neighbours allow that too, though they end up with the fixed items' colours.
fn scattered() -> Sample {
  var sample = Sample { size: 14, restrictions: [(12, [3]), (13, [4])] }
  for item in 0..3 {
    sample.restrictions.push((item, [item, 9]))
    for other in 3 + 3 * item..6 + 3 * item {
      sample.restrictions.push((other, [item, 3, 4]))
      sample.conflicts.push((item, other))
    }
  }

  sample
}

// An item that brings colour 9 into use, but too late for the others, since its list is longer.
fn latecomer() -> Sample { Sample { size: 1, restrictions: [(0, [9, 10, 11, 12])] } }

fn preferring_9(sample: Sample) -> Sample {
  Sample { ..sample, preferences: [(0, 9), (1, 9), (2, 9)] }
}

test "wishes that free colours lower the count, and no bigger budget raises it again" {
  sample = scattered().beside(latecomer())
  expect colouring_in(sample.problem().solve()).colour_count == 6
  found = colouring_in(preferring_9(sample).problem().solve(each(0..40)))
  expect found.colour_count == 3 and found.colours.values()[..3] == [9, 9, 9]
}

test "wishes are granted in a colouring that only the search finds" {
  problem = preferring_9(scattered()).problem()
  expect colouring_in(problem.solve()).colours.values()[..3] == [0, 1, 2]
  expect colouring_in(scattered().problem().solve(20)).colour_count == 4
  expect colouring_in(problem.solve(20)).colour_count == 3
}

test "preferences never add to the quick pass's colours, and its answer is repeatable" (seed: u64) {
  sample = banked_sample(seed, 20, 24)
  :coloured(plain) = sample.problem().solve() else return
  wishful = sample.with_preferences(seed)
  found = colouring_in(wishful.problem().solve())
  expect Set.of(plain.colours.values()).has_all(Set.of(found.colours.values()))
  expect found.colours == colouring_in(wishful.problem().solve()).colours
}

test "fitting leaves nothing out where only wishes keep solving within the limit" {
  problem = preferring_9(scattered().beside(latecomer())).problem()
  expect fit_in(problem.fit(limit: 3)).left_out.is_empty()
}

test "preferences never add to the quick pass's cost, and its fit is repeatable" (seed: u64) {
  set_time_limit(120s)
  sample = banked_sample(seed, 20, 12)
  plain = Priced { ..randomly_priced(seed, sample), essential: [] }
  wishful = Priced { ..plain, sample: plain.sample.with_preferences(seed) }
  found = fit_in(wishful.fit(0))
  wishful.check(found)
  expect found.cost <= fit_in(plain.fit(0)).cost
  expect found.colours == fit_in(wishful.fit(0)).colours
}
