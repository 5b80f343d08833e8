import /tests/samples { Sample }
import ./sample_rules { rules_of }

// Items 0, 1 and 2 all conflict and may be 5 or 6, item 3 is fixed to 7, and item 4 is
// unrestricted.
fn sample() -> Rules {
  rules_of(Sample {
    size: 5,
    conflicts: [(0, 1), (1, 2), (0, 2), (0, 4)],
    restrictions: [(0, [5, 6]), (1, [5, 6]), (2, [5, 6]), (3, [7])],
  })
}

test "only items that all conflict are a clique" {
  expect is_clique(sample(), [2, 0, 1]) and is_clique(sample(), [])
  expect not is_clique(sample(), [0, 1, 4])
  expect not is_clique(sample(), [0, 0]) and not is_clique(sample(), [9])
}

test "a bound is the number of items in its cliques" {
  expect clique_bound(sample(), [0, 4]) == 2
  expect disjoint_cliques_bound(sample(), [[0, 1], [3]]) == 3
}

test "a clique is short of colours if it has more items than they allow" {
  expect is_short_of_colours(sample(), [0, 1, 2])
  expect not is_short_of_colours(sample(), [0, 1]) and not is_short_of_colours(sample(), [0, 4])
}
