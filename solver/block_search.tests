import ./rules { Rules }
import ./terms { Stake }

// Rings of these sizes, one after another.
fn rings(sizes: [Size]) -> Rules {
  var rules = Rules.new()
  for size in sizes {
    first = rules.item_count()
    for _ in 0..size { rules.add_item() }
    for at in 0..size { rules.add_conflict(first + at, first + (at + 1) % size) }
  }

  rules
}

// Searches in two colours with no quick fit to start from, and returns the last fit's cost and the
// floor. It returns none if the search shows that there's no fit.
fn searched(rules: Rules, stakes: [Stake], steps: Int) -> (Int?, Int)? {
  terms = Terms(rules, stakes, 2)
  split = blocks.split(terms, List<Int?>.filled(stakes.size, none))
  block_terms = blocks.terms_of(split)
  var search = BlockSearch(terms, split, block_terms, none), cost: Int? = none
  for _ in 0..steps {
    if search.step() is some(found) { cost = found.cost }
  }

  if search.is_impossible { none } else { (cost, search.floor) }
}

test "the blocks' costs and floors add up" {
  stakes = List.filled_by(14, item => Stake { cost: 1 + item })
  expect searched(rings([5, 4, 5]), stakes, 200) == (11, 11)
}

test "a long search of one block doesn't hold up another" {
  stakes = List.filled_by(1006, item => Stake { cost: if item < 1001 { 1 } else { 50 } })
  expect searched(rings([1001, 5]), stakes, 1010) == (51, 50)
}

test "one block with no fit makes the whole problem impossible" {
  stakes = List.filled_by(10, item => Stake { is_essential: item >= 5 })
  expect searched(rings([5, 5]), stakes, 1) is none
}
