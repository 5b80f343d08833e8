import random
import ./samples { Sample, clique, colouring_in, cycle, graph_where, random_sample }

fn quick_colours(sample: Sample) -> List<Int> {
  colouring_in(sample.problem().solve()).colours.values()
}

test "no items need no colours" {
  found = colouring_in(Sample { size: 0 }.problem().solve())
  expect found.colours.is_empty() and found.colour_count == 0
}

test "unrestricted items are coloured from 0 up, and a tie goes to the earlier item" {
  expect quick_colours(Sample { size: 3 }) == [0, 0, 0]
  expect quick_colours(cycle(5)) == [0, 1, 0, 1, 2]
  expect quick_colours(clique(130)) == List.filled_by(130, item => Int(item))
}

test "a bipartite graph gets two colours" (seed: u64) {
  var rng = random.new(seed)
  sample = graph_where(30, (a, b) => (a + b) % 2 == 1 and (b == 1 or rng.chance(0.15)))
  expect colouring_in(sample.problem().solve()).colour_count == 2
}

test "fixed colours are reused, and new ones avoid them" {
  (lowest, highest) = (Int.min_value(), Int.max_value())
  restrictions: List<(Int, List<Int>)> = [(1, [0]), (2, [highest]), (3, [lowest])]
  expect quick_colours(Sample { ..clique(5), restrictions }) == [1, 0, highest, lowest, 2]
  expect quick_colours(Sample { size: 2, restrictions: [(1, [900])] }) == [900, 900]
}

test "the colour that most items allow is opened first" {
  sample = Sample { size: 3, restrictions: [(0, [1, 9]), (1, [2, 9]), (2, [3, 9])] }
  expect quick_colours(sample) == [9, 9, 9]
}

test "the item with the fewest colours left goes first" {
  sample = Sample { ..clique(3), restrictions: [(0, [1, 2, 3]), (1, [1, 2]), (2, [1])] }
  expect quick_colours(sample) == [3, 2, 1]
}

test "any colouring keeps the rules and counts its colours" (seed: u64) {
  sample = random_sample(seed, 30)
  if sample.problem().solve() is :coloured(found) {
    expect sample.is_solved_by(found.colours.values())
    var distinct = found.colours.values().sorted()
    distinct.dedup()
    expect found.colour_count == distinct.size
  }
}
