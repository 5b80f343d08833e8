// Checks which shortages of colours are called impossible with no search.

import random
import /test/numbers { numbers }
import ./fit_samples { Priced, at_cost_1 }
import ./samples { Sample, clique, colouring_in, largest_budget }

test "an empty list, a clash of fixed colours and two fixes of one item are impossible at once" {
  expect Sample { size: 2, restrictions: [(1, [])] }.problem().solve() is :impossible
  expect Sample { ..clique(2), restrictions: [(0, [4]), (1, [4])] }.problem().solve() is :impossible
  expect Sample { size: 1, restrictions: [(0, [4]), (0, [5])] }.problem().solve() is :impossible
}

// No two colours are twins here, so a search would try billions of orders.
test "a clique with more items than colours is impossible with no search" {
  var sample = clique(17).with_palette(16)
  for colour in 0..16 {
    sample.restrictions.push((colour, numbers(16).filter(c => c != colour)))
  }

  expect sample.problem().solve() is :impossible
}

// Fourteen items that all conflict, of which the last few may have 24 colours and the others 12.
// Twelve more have no conflicts, and are fixed to those 12.
fn crowded_clique(roomy_count: Int) -> Sample {
  var sample = Sample { ..clique(14), size: 26 }
  for item in 0..14 {
    sample.restrictions.push((item, numbers(if item < 14 - roomy_count { 12 } else { 24 })))
  }

  for colour in 0..12 { sample.restrictions.push((14 + colour, [colour])) }
  sample
}

test "unrelated fixed items don't hide that part of a clique is short of colours" {
  sample = each(crowded_clique(1), crowded_clique(1).renumbered(numbers(26).reversed()))
  budget = each(0, largest_budget)
  expect sample.problem().solve(budget) is :impossible
  expect Priced { ..at_cost_1(sample, none), essential: numbers(26) }.fit(budget) is :impossible
}

test "a clique with just enough colours isn't called impossible" {
  found = colouring_in(crowded_clique(2).problem().solve(each(0, largest_budget)))
  expect found.colour_count == 14 and found.is_minimal
}

// Some of the clique's items share one colour too few, and the others have longer lists. Items with
// no conflicts tell the colours apart, so that the search can't treat them as interchangeable.
test "a shortage among a clique's shortest lists is impossible with no search" (seed: u64) {
  var rng = random.new(seed), colours = numbers(40).map(at => 3 * at - 20)
  rng.shuffle(edit colours)
  (scarce, roomy_count) = (colours[..rng.between(2, 15)], rng.between(0, 5))
  var lists = List.filled_by(
    scarce.size + 1,
    _ => rng.sample(scarce, rng.between(scarce.size - 1, scarce.size)),
  )
  for _ in 0..roomy_count { lists.push(copy colours[..rng.between(scarce.size + 1, 40)]) }
  rng.shuffle(edit lists)
  var sample = clique(lists.size)
  for item, list in lists { sample.restrictions.push((item, list)) }
  for colour in rng.sample(colours, rng.between(20, 40)) {
    fixed = Sample { size: 1, restrictions: [(0, [colour])] }
    sample = if rng.chance(0.5) { sample.beside(fixed) } else { fixed.beside(sample) }
  }

  expect sample.problem().solve() is :impossible
}
