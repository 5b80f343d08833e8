import colouring { Outcome }
import ./class_model { fewest_classes }
import ./model { fewest_colours }
import ./samples {
  Sample, banked_sample, clique, colouring_in, cycle, largest_budget, mycielski, planted_sample,
  queens, random_sample, trap,
}

// The number of colours, if it's marked minimal.
fn proven_count(sample: Sample, budget: Int) -> Int? {
  found = colouring_in(sample.problem().solve(budget))
  if found.is_minimal { found.colour_count } else { none }
}

fn is_no_worse(later: Outcome<Int>, earlier: Outcome<Int>) -> Bool {
  match earlier {
    :not_found => true
    :impossible => later is :impossible
    :coloured(before) => later is :coloured(after)
      and after.colour_count <= before.colour_count
      and (after.is_minimal or not before.is_minimal)
  }
}

fn check_against_model(sample: Sample) { check_budgets(sample, fewest_colours(sample)) }

// Every budget gives a true answer that's no worse than the last, and a big enough one is exact.
fn check_budgets(sample: Sample, fewest: Int?) {
  problem = sample.problem()
  var earlier = Outcome<Int>.not_found
  for budget in [0, 1, 2, 5, 20, largest_budget] {
    outcome = problem.solve(budget)
    match outcome {
      :not_found => expect budget != largest_budget and not sample.restrictions.is_empty()
      :impossible => expect fewest is none
      :coloured(found) => {
        expect sample.is_solved_by(found.colours.values())
        expect found.colour_count == Set.of(found.colours.values()).size
        expect not sample.denies_a_wish(found.colours)
        expect fewest is some(count) and found.lower_bound <= count
        expect found.is_minimal or found.colour_count > found.lower_bound
        expect if found.is_minimal {
          found.colour_count == fewest
        } else {
          budget != largest_budget
        }
      }
    }

    expect is_no_worse(outcome, earlier)
    earlier = outcome
  }
}

// A wrong jump spoils only a few problems in a thousand, so these tests try many for each seed.
test "random problems agree with the model" (seed: u64) {
  for offset in 0..20 { check_against_model(random_sample(seed +% u64(offset), 9)) }
}

test "random problems with preferences agree with the model" (seed: u64) {
  set_time_limit(120s)
  for offset in 0..20 {
    next = seed +% u64(offset)
    for sample in [random_sample(next, 9), banked_sample(next, 10, 12)] {
      check_budgets(sample.with_preferences(next), fewest_classes(sample))
    }
  }
}

test "the two models agree with each other" (seed: u64) {
  for sample in [random_sample(seed, 8), banked_sample(seed, 6, 8)] {
    expect fewest_classes(sample) == fewest_colours(sample)
  }
}

test "problems of 12 items and up to 16 named colours get the exact answer" (seed: u64) {
  set_time_limit(120s)
  for offset in 0..20 {
    sample = banked_sample(seed +% u64(offset), 12, 16)
    check_budgets(sample, fewest_classes(sample))
  }
}

test "problems of 18 items and up to 24 named colours get the exact answer" {
  set_time_limit(120s)
  for seed in 0..12 {
    sample = banked_sample(u64(seed), 18, 24)
    check_budgets(sample, fewest_classes(sample))
  }
}

// Nothing can share a colour with the clique, so it adds just its size to the answer. Its groups
// are opened first, which puts the others on both sides of the 64th.
test "problems of over 70 items and 60 colours get the exact answer" (seed: u64) {
  set_time_limit(120s)
  small = banked_sample(seed, 11, 14)
  var sample = small.beside(clique(62))
  for fixed in small.size..sample.size {
    sample.restrictions.push((fixed, [1000 + fixed]))
    for item in 0..small.size {
      if small.choices_of(item) is none { sample.conflicts.push((item, fixed)) }
    }
  }

  check_budgets(sample, fewest_classes(small).map(count => count + 62))
}

test "a problem too large for the model is never denied its hidden colouring" (seed: u64) {
  for offset in 0..20 {
    (sample, hidden) = planted_sample(seed +% u64(offset), 30)
    expect proven_count(sample, largest_budget) is some(count) and count <= Set.of(hidden).size
  }
}

// Items 0 to 3 are fixed, and open their groups in that order. Item 4 goes next, and the triangle
// of 5, 6 and 7 leaves it only item 2's colour. So it has to fail with item 0, skip item 1, and go
// on. That's tried again behind 70 other fixed colours, which none of items 4 to 7 may share.
test "an item that fails in an unrelated group still tries a later one that matters" {
  var sample = Sample { size: 12, conflicts: [(3, 4), (5, 6), (6, 7), (5, 7)] }
  for item in 0..4 { sample.restrictions.push((item, [item])) }
  for corner in 5..8 { sample.conflicts.extend([(2, corner), (4, corner)]) }
  for extra in 8..12 { sample.conflicts.extend([(0, extra), (1, extra)]) }
  other_count = each(0, 70)
  sample = Sample { size: other_count }.beside(sample)
  for other in 0..other_count {
    sample.restrictions.push((other, [100 + other]))
    for item in 4..8 { sample.conflicts.push((other, other_count + item)) }
  }

  expect colouring_in(sample.problem().solve()).colour_count == other_count + 5
  expect proven_count(sample, largest_budget) == other_count + 4
}

test "every problem of three items and three colours agrees with the model" {
  for code in 0..8 * 9 * 9 * 9 {
    var sample = Sample { size: 3 }, digits = code / 8
    for bit, pair in clique(3).conflicts {
      if ((code >> bit) & 1) == 1 { sample.conflicts.push(pair) }
    }

    // The digits 0 to 7 are the sets of colours, and 8 leaves an item unrestricted.
    for item in 0..3 {
      colours = [0, 1, 2].filter(colour => (((digits % 9) >> colour) & 1) == 1)
      if digits % 9 < 8 { sample.restrictions.push((item, colours)) }
      digits /= 9
    }

    check_against_model(sample)
  }
}

test "well-known graphs get their published numbers of colours" {
  expect proven_count(Sample { size: 0 }, 0) == 0
  expect proven_count(cycle(101), 0) == 3
  expect proven_count(mycielski(4), largest_budget) == 4
  expect proven_count(mycielski(5), largest_budget) == 5
  expect proven_count(queens(5), largest_budget) == 5
  expect proven_count(queens(6), largest_budget) == 7
  expect proven_count(queens(7), largest_budget) == 7
}

test "a colouring isn't marked minimal just because it happens to be" {
  found = colouring_in(mycielski(5).problem().solve(10))
  expect found.colour_count == 5 and not found.is_minimal
}

test "restrictions can need more colours than the conflicts do" {
  expect proven_count(Sample { size: 3, restrictions: [(0, [1]), (1, [2]), (2, [3, 4])] }, 9) == 3
  path = Sample { size: 4, conflicts: [(0, 1), (1, 2), (2, 3)], restrictions: [(0, [5]), (3, [5])] }
  expect proven_count(path, 9) == 3
}

test "a colouring that the quick pass misses is not found, and takes a step for each item" {
  expect trap().problem().solve() is :not_found
  expect trap().problem().solve(2) is :not_found
  expect colouring_in(trap().problem().solve(3)).colours.values() == [3, 1, 2]
}

test "the same calls give the same answer" (seed: u64) {
  sample = random_sample(seed, 20)
  match (sample.problem().solve(50), sample.problem().solve(50)) {
    (:coloured(a), :coloured(b)) => expect a.colours == b.colours and a.is_minimal == b.is_minimal
    (:not_found, :not_found) | (:impossible, :impossible) => {}
    else => panic("the outcomes differ")
  }
}

test "colours that every item allows cost no more steps than having no restrictions" {
  expect proven_count(mycielski(5), 1000) == 5
  expect proven_count(mycielski(5).with_palette(30), 1000) == 5
  expect mycielski(5).with_palette(4).problem().solve(1000) is :impossible
}

test "items with easy choices don't multiply the search of a hard part" {
  expect proven_count(Sample { size: 60 }.with_palette(3).beside(mycielski(5)), 1000) == 5
}

test "colours that are fixed elsewhere don't multiply the search of a hard part" {
  fixed = Sample { size: 4, restrictions: [(0, [10]), (1, [20]), (2, [30]), (3, [40])] }
  expect proven_count(fixed.beside(mycielski(5)), 1000) == 5
}

test "an impossible part is found behind many possible ones" {
  var sample = Sample { size: 0 }
  for _ in 0..40 { sample = sample.beside(cycle(4)) }
  expect sample.beside(cycle(5)).with_palette(2).problem().solve(100) is :impossible
}
