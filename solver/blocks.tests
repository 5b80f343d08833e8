import /tests/samples { Sample }
import ./limits { Limit }
import ./sample_rules { rules_of }

// Items 0, 2 and 4 are a path, 1 and 3 conflict, and 5 is alone. Item 2 is fixed to this colour.
fn three_blocks(fixed_to: Int) -> Rules {
  rules_of(Sample { size: 6, conflicts: [(2, 4), (1, 3), (0, 4)], restrictions: [(2, [fixed_to])] })
}

const none_kept = List<Int?>.filled(6, none)

const stakes = List.filled_by(6, item => Stake { cost: 10 + item })

// The items of each block that's split off.
fn split_items(rules: Rules, limit: Limit?, colours: [Int?] = none_kept) -> List<List<Size>>? {
  excerpts = try split(Terms(rules, stakes, limit), colours)
  excerpts.map(excerpt => excerpt.items)
}

test "each block has its own items' conflicts, restrictions and costs" {
  rules = three_blocks(1)
  whole = Terms(rules, stakes, 2)
  excerpts = try split(whole, none_kept)
  blocks = blocks_in(whole, excerpts)
  expect blocks.map(block => copy block.items) == [[0, 2, 4], [1, 3], [5]]
  path = blocks[0].terms
  expect path.rules.conflicts == Set.of([(0, 2), (1, 2)]) and path.limit == 2
  expect not path.rules.allows(1, 0) and path.stakes.map(stake => stake.cost) == [10, 12, 14]
}

test "a block that loses nothing is left alone" {
  expect split_items(three_blocks(1), 2, [1, 0, 1, none, 0, 0]) == [[1, 3]]
}

test "a colour outside the range keeps the blocks together, unless the limit can't be reached" {
  expect split_items(three_blocks(each(-1, 5)), 5) is none
  expect split_items(three_blocks(each(-1, 9)), each(some(6), none))?.size == 3
}

test "a problem that's all one block isn't split" {
  var rules = three_blocks(0)
  for other in [1, 5] { rules.add_conflict(0, other) }
  expect split_items(rules, 2) is none
}
