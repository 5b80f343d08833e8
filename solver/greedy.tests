import /tests/samples { Sample }
import ./sample_rules { rules_of }
import ./terms { Stake, Terms }

// What it costs to fit a hub and its three leaves in one colour, once the pinned items have it.
fn cost_of_star(hub: Stake, leaf: Stake, pinned: [Size] = []) -> Int? {
  rules = rules_of(Sample { size: 4, conflicts: [(0, 1), (0, 2), (0, 3)] })
  stakes = [hub, leaf, leaf, leaf]
  terms = Terms(rules, stakes, 1)
  var start = Draft(terms)
  for item in pinned { expect start.place(item) }
  complete(start)?.cost
}

test "a dearer item pushes out a cheaper one, and not the other way round" {
  expect cost_of_star(Stake { cost: 1 }, Stake { cost: 2 }) == 1
  expect cost_of_star(Stake { cost: 7 }, Stake { cost: 2 }) == 6
}

test "a hub gives way to leaves that cost more between them" {
  expect cost_of_star(Stake {}, Stake {}) == 1
  expect cost_of_star(Stake { cost: 5 }, Stake { cost: 2 }) == 5
}

test "an essential item pushes out a dearer one" {
  expect cost_of_star(Stake { cost: 7 }, Stake { is_essential: true }) == 7
}

test "an essential or pinned item is never pushed out" {
  expect cost_of_star(Stake { is_essential: true }, Stake { cost: 2 }) == 6
  expect cost_of_star(Stake {}, Stake { cost: 2 }, pinned: [0]) == 6
}

test "there's no fit if an essential item is left out" {
  expect cost_of_star(Stake { is_essential: true }, Stake { is_essential: true }) is none
}
