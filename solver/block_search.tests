import /tests/samples { Sample, cycle }
import ./sample_rules { rules_of }
import ./terms { Stake }

// Searches in two colours with no quick fit to start from, and returns the last fit's cost and the
// floor. It returns none if the search shows that there's no fit.
fn searched(sample: Sample, stakes: [Stake], steps: Int) -> (Int?, Int)? {
  rules = rules_of(sample)
  terms = Terms(rules, stakes, 2)
  excerpts = blocks.split(terms, List<Int?>.filled(stakes.size, none)) else panic("it wasn't split")
  separate = blocks.blocks_in(terms, excerpts)
  var search = BlockSearch(terms, separate, none), cost: Int? = none
  for _ in 0..steps {
    if search.step() is some(found) { cost = found.cost }
  }

  if search.bound.is_impossible { none } else { (cost, search.bound.floor) }
}

test "the blocks' costs and floors add up" {
  stakes = List.filled_by(14, item => Stake { cost: 1 + item })
  expect searched(cycle(5).beside(cycle(4)).beside(cycle(5)), stakes, 200) == (11, 11)
}

test "a long search of one block doesn't hold up another" {
  stakes = List.filled_by(1006, item => Stake { cost: if item < 1001 { 1 } else { 50 } })
  expect searched(cycle(1001).beside(cycle(5)), stakes, 1010) == (51, 50)
}

test "one block with no fit makes the whole problem impossible" {
  stakes = List.filled_by(10, item => Stake { is_essential: item >= 5 })
  expect searched(cycle(5).beside(cycle(5)), stakes, 1) is none
}
