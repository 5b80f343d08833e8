import random
import /test/numbers { numbers }
import ./plain_dsatur { plain_dsatur }
import ./samples {
  Sample, banked_sample, mycielski, queens, clique, colouring_in, cycle, graph_where, random_sample,
}

fn quick_colours(sample: Sample) -> List<Int> {
  colouring_in(sample.problem().solve()).colours.values()
}

test "no items need no colours" {
  found = colouring_in(Sample { size: 0 }.problem().solve())
  expect found.colours.is_empty() and found.colour_count == 0
}

test "unrestricted items are coloured from 0 up, and a tie goes to the earlier item" {
  expect quick_colours(Sample { size: 3 }) == [0, 0, 0]
  expect quick_colours(cycle(5)) == [0, 1, 0, 1, 2]
  expect quick_colours(clique(130)) == numbers(130)
}

test "a bipartite graph gets two colours" (seed: u64) {
  var rng = random.new(seed)
  sample = graph_where(30, (a, b) => (a + b) % 2 == 1 and (b == 1 or rng.chance(0.15)))
  expect colouring_in(sample.problem().solve()).colour_count == 2
}

test "fixed colours are reused, and new ones avoid them" {
  (lowest, highest) = (Int.min_value(), Int.max_value())
  restrictions: List<(Int, List<Int>)> = [(1, [0]), (2, [highest]), (3, [lowest])]
  expect quick_colours(Sample { ..clique(5), restrictions }) == [1, 0, highest, lowest, 2]
  expect quick_colours(Sample { size: 2, restrictions: [(1, [900])] }) == [900, 900]
}

test "the colour that most items allow is opened first" {
  sample = Sample { size: 3, restrictions: [(0, [1, 9]), (1, [2, 9]), (2, [3, 9])] }
  expect quick_colours(sample) == [9, 9, 9]
}

test "the item with the fewest colours left goes first" {
  sample = Sample { ..clique(3), restrictions: [(0, [1, 2, 3]), (1, [1, 2]), (2, [1])] }
  expect quick_colours(sample) == [3, 2, 1]
}

test "any colouring keeps the rules and counts its colours" (seed: u64) {
  sample = random_sample(seed, 30)
  if sample.problem().solve() is :coloured(found) {
    expect sample.is_solved_by(found.colours.values())
    var distinct = found.colours.values().sorted()
    distinct.dedup()
    expect found.colour_count == distinct.size
  }
}

fn check_against_plain_dsatur(sample: Sample) {
  match sample.problem().solve() {
    :coloured(found) => expect plain_dsatur(sample) == found.colours.values()
    :not_found | :impossible => expect plain_dsatur(sample) is none
  }
}

test "the quick pass gives each item the colour that a plain DSATUR does" (seed: u64) {
  for offset in 0..4 {
    check_against_plain_dsatur(random_sample(seed +% u64(offset), 12))
    check_against_plain_dsatur(random_sample(seed +% u64(offset), 30))
    check_against_plain_dsatur(banked_sample(seed +% u64(offset), 25, 24))
  }
}

test "it breaks ties as a plain DSATUR does, in graphs whose items look alike" {
  for sample in [cycle(12), queens(6), mycielski(5), cycle(5).beside(cycle(7))] {
    check_against_plain_dsatur(sample)
    for count in [2, 3, 12] { check_against_plain_dsatur(sample.with_palette(count)) }
  }
}

test "it agrees with a plain DSATUR when more than 64 colours are in use" (seed: u64) {
  fixed = Sample { size: 66, restrictions: List.filled_by(66, at => (Int(at), [100 + at].list())) }
  check_against_plain_dsatur(fixed.beside(banked_sample(seed, 15, 16)))
}

test "repeating a conflict or a restriction doesn't change the order" (seed: u64) {
  sample = banked_sample(seed, 20, 20)
  repeated = Sample {
    size: sample.size,
    conflicts: sample.conflicts + sample.conflicts.first_items(15).map(((a, b)) => (b, a)),
    restrictions: sample.restrictions
      + sample.restrictions.first_items(5).map(((item, list)) => (item, list + list)),
  }

  expect plain_dsatur(repeated) == plain_dsatur(sample)
  check_against_plain_dsatur(repeated)
}
