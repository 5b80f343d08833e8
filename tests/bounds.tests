import random
import /test/numbers { numbers }
import ./fit_samples { Priced, at_cost_1 }
import ./samples {
  Sample, clique, colouring_in, cycle, graph_where, largest_budget, mycielski, queens,
}

fn lower_bound(sample: Sample) -> Int { colouring_in(sample.problem().solve()).lower_bound }

test "a clique needs a colour for each item" {
  expect lower_bound(Sample { size: 0 }) == 0 and lower_bound(Sample { size: 9 }) == 1
  expect lower_bound(queens(8)) == 8
  expect lower_bound(mycielski(5).beside(clique(4))) == 4
}

test "each fixed colour counts once" {
  restrictions: List<(Int, List<Int>)> = [(0, [1]), (1, [2]), (2, [3]), (3, [3]), (4, [1, 2, 3])]
  expect lower_bound(Sample { size: 5, restrictions }) == 3
}

test "cliques add up only if they can't share a colour" {
  for (other_colours, bound) in [([3, 4], 5), ([2, 3], 3)] {
    pair = Sample { ..clique(2), restrictions: [(0, other_colours.list()), (1, [3])] }
    expect lower_bound(clique(3).with_palette(3).beside(pair)) == bound
  }
}

test "a colouring that meets the bound is minimal with no search" {
  found = colouring_in(mycielski(7).beside(clique(7)).problem().solve())
  expect found.colour_count == 7 and found.is_minimal
}

test "a finished search can show more than the bound does" {
  found = colouring_in(cycle(5).problem().solve())
  expect found.lower_bound == 2 and found.colour_count == 3 and found.is_minimal
}

test "overlapping intervals are coloured minimally by the quick pass" (seed: u64) {
  var rng = random.new(seed)
  starts = List.filled_by(80, _ => rng.below(200))
  ends = starts.map(start => start + rng.between(1, 40))
  sample = graph_where(80, (a, b) => starts[a] < ends[b] and starts[b] < ends[a])
  found = colouring_in(sample.problem().solve())
  expect found.is_minimal and found.colour_count == found.lower_bound
}

// No two colours are twins here, so a search would try billions of orders.
test "a clique with more items than colours is impossible with no search" {
  var sample = clique(17).with_palette(16)
  for colour in 0..16 {
    sample.restrictions.push((colour, numbers(16).filter(c => c != colour)))
  }

  expect sample.problem().solve() is :impossible
}

// Fourteen items that all conflict, of which the last few may have 24 colours and the others 12.
// Twelve more have no conflicts, and are fixed to those 12.
fn crowded_clique(roomy_count: Int) -> Sample {
  var sample = Sample { ..clique(14), size: 26 }
  for item in 0..14 {
    sample.restrictions.push((item, numbers(if item < 14 - roomy_count { 12 } else { 24 })))
  }

  for colour in 0..12 { sample.restrictions.push((14 + colour, [colour])) }
  sample
}

test "unrelated fixed items don't hide that part of a clique is short of colours" {
  sample = each(crowded_clique(1), crowded_clique(1).renumbered(numbers(26).reversed()))
  budget = each(0, largest_budget)
  expect sample.problem().solve(budget) is :impossible
  expect Priced { ..at_cost_1(sample, none), essential: numbers(26) }.fit(budget) is :impossible
}

test "a clique with just enough colours isn't called impossible" {
  found = colouring_in(crowded_clique(2).problem().solve(each(0, largest_budget)))
  expect found.colour_count == 14 and found.is_minimal
}

// Some of the clique's items share one colour too few, and the others have longer lists. Items with
// no conflicts tell the colours apart, so that the search can't treat them as interchangeable.
test "a shortage among a clique's shortest lists is impossible with no search" (seed: u64) {
  var rng = random.new(seed), colours = numbers(40).map(at => 3 * at - 20)
  rng.shuffle(edit colours)
  (scarce, roomy_count) = (colours[..rng.between(2, 15)], rng.between(0, 5))
  var lists = List.filled_by(
    scarce.size + 1,
    _ => rng.sample(scarce, rng.between(scarce.size - 1, scarce.size)),
  )
  for _ in 0..roomy_count { lists.push(copy colours[..rng.between(scarce.size + 1, 40)]) }
  rng.shuffle(edit lists)
  var sample = clique(lists.size)
  for item, list in lists { sample.restrictions.push((item, list)) }
  for colour in rng.sample(colours, rng.between(20, 40)) {
    fixed = Sample { size: 1, restrictions: [(0, [colour])] }
    sample = if rng.chance(0.5) { sample.beside(fixed) } else { fixed.beside(sample) }
  }

  expect sample.problem().solve() is :impossible
}
