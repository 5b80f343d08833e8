// Gives the quick pass problems so large that quadratic time or memory, or recursion, would show.

import colouring { Problem }
import ./numbers { numbers }

const size = 300_001

fn main() {
  expect_minimal("an odd ring", ring(), 3)

  var fixed = ring()
  for item in 0..size { fixed.fix(item, item) }
  expect_minimal("a ring with every item fixed to its own colour", fixed, size)

  var star = Problem<Int>(numbers(size + 1))
  for item in 0..size {
    star.fix(item, item)
    star.add_conflict(item, size)
  }

  expect_minimal("an item that conflicts with every fixed colour", star, size + 1)

  // Each list shares a colour with the next, so one long chain links all the colours into a family.
  var chain = Problem<Int>(numbers(size))
  for item in 0..size {
    chain.restrict(item, [size - item - 1, size - item])
    chain.add_item(size + item)
    chain.fix(size + item, item)
  }

  expect_minimal("a chain of overlapping lists", chain, size)

  // Every item of the ring turns out to need a third colour while all the fixed ones are in use.
  var crowded = ring()
  for item in 0..size {
    crowded.restrict(item, [-1, -2, -3])
    crowded.add_item(size + item)
    crowded.fix(size + item, item)
  }

  expect_minimal("an odd ring beside many fixed colours", crowded, size + 3, budget: 3 * size)
}

fn expect_minimal(title: Str, problem: Problem<Int>, colour_count: Int, budget: Int = 0) {
  :coloured(found) = problem.solve(budget) else panic("{title} wasn't coloured")
  if found.colour_count != colour_count or not found.is_minimal {
    panic("{title} got {found.colour_count} colours, and is_minimal is {found.is_minimal}")
  }
}

fn ring() -> Problem<Int> {
  var problem = Problem<Int>(numbers(size))
  for item in 0..size { problem.add_conflict(item, (item + 1) % size) }
  problem
}
