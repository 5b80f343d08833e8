import /tests/samples { Sample }
import ./sample_rules { rules_of }

fn renumbered(colours: [Int], limit: Limit?, fixed_to: Int = 0) -> List<Int> {
  rules = rules_of(Sample { size: 1, restrictions: [(0, [fixed_to])] })
  stakes = [Stake {}]
  Terms(rules, stakes, limit).renumbered(colours)
}

test "colours that are out of range fill the lowest gaps, and the others stay" {
  expect renumbered([0, 9, -1, 2, 9, 4], 5) == [0, 1, 3, 2, 1, 4]
  expect renumbered([Int.max_value(), 0, Int.min_value()], Int.max_value()) == [1, 0, 2]
}

test "there's no range without a limit, or if a restriction goes outside it" {
  expect renumbered([0, -1], none) == [0, -1]
  expect renumbered([0, 9], 2, fixed_to: each(-1, 2)) == [0, 9]
}
