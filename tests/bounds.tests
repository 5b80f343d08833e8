import random
import ./samples { Sample, clique, colouring_in, cycle, graph_where, mycielski, queens }

fn lower_bound(sample: Sample) -> Int { colouring_in(sample.problem().solve()).lower_bound }

test "a clique needs a colour for each item" {
  expect lower_bound(Sample { size: 0 }) == 0 and lower_bound(Sample { size: 9 }) == 1
  expect lower_bound(queens(8)) == 8
  expect lower_bound(mycielski(5).beside(clique(4))) == 4
}

test "each fixed colour counts once" {
  restrictions: List<(Int, List<Int>)> = [(0, [1]), (1, [2]), (2, [3]), (3, [3]), (4, [1, 2, 3])]
  expect lower_bound(Sample { size: 5, restrictions }) == 3
}

test "cliques add up only if they can't share a colour" {
  for (other_colours, bound) in [([3, 4], 5), ([2, 3], 3)] {
    pair = Sample { ..clique(2), restrictions: [(0, other_colours.list()), (1, [3])] }
    expect lower_bound(clique(3).with_palette(3).beside(pair)) == bound
  }
}

test "a colouring that meets the bound is minimal with no search" {
  found = colouring_in(mycielski(7).beside(clique(7)).problem().solve())
  expect found.colour_count == 7 and found.is_minimal
}

test "a finished search can show more than the bound does" {
  found = colouring_in(cycle(5).problem().solve())
  expect found.lower_bound == 2 and found.colour_count == 3 and found.is_minimal
}

test "overlapping intervals are coloured minimally by the quick pass" (seed: u64) {
  var rng = random.new(seed)
  starts = List.filled_by(80, _ => rng.below(200))
  ends = starts.map(start => start + rng.between(1, 40))
  sample = graph_where(80, (a, b) => starts[a] < ends[b] and starts[b] < ends[a])
  found = colouring_in(sample.problem().solve())
  expect found.is_minimal and found.colour_count == found.lower_bound
}
