// Fits problems so large that quadratic time or memory, or recursion, would show.

import colouring { Fit, Limit, Problem }
import random
import ./numbers { numbers }

const size = 200_000

fn main() {
  var items = numbers(size)
  check_band(items)
  random.new(1).shuffle(edit items)
  check_band(items)
  check_loops(items)

  // Every leaf is fixed to its own colour, and the dear hub has to push one out.
  var star = Problem<Int>(items)
  for leaf in 1..size {
    star.fix(leaf, leaf)
    star.add_conflict(0, leaf)
  }

  star.set_cost(0, 100)
  if fitted(star, 0, size / 2).cost != size / 2 { panic("the star didn't lose just leaves") }

  // The empty list makes solving no help, so the quick pass meets a huge limit.
  star.restrict(1, [])
  if fitted(star, 0, Int.max_value()).left_out != [1] { panic("the star lost more than one leaf") }
}

// Items conflict when their numbers differ by 1 to 16, and there are 16 colours.
fn check_band(items: [Int]) {
  var band = Problem<Int>(items)
  for item in 0..size {
    for later in item + 1..min(item + 17, size) { band.add_conflict(item, later) }
  }

  count = fitted(band, 0, 16).left_out.size
  if count < 11_764 or count > 13_000 { panic("the band lost {count} items") }
  for item in items {
    band.set_cost(item, if item % 10 == 0 { 1 } else { 100 })
  }

  for budget in [0, 1_000_000] {
    if fitted(band, budget, 16).left_out.any(item => item % 10 != 0) {
      panic("the band lost a dear item")
    }
  }
}

// Each five items are a copy of README.md's spilling example, which loses a cost of 100.
fn check_loops(items: [Int]) {
  var loops = Problem<Int>(items)
  for sum in 0..size by 5 {
    for at, cost in [200, 300, 100, 60, 1] {
      loops.set_cost(sum + at, cost)
      for earlier in 0..min(at, 3) { loops.add_conflict(sum + earlier, sum + at) }
    }

    loops.fix(sum, sum % 3)
    loops.mark_essential(sum + 4)
  }

  found = fitted(loops, Int.max_value(), 3)
  if found.cost != size / 5 * 100 or not found.is_cheapest {
    panic("the loops didn't get their cheapest fit")
  }
}

fn fitted(problem: Problem<Int>, budget: Int, limit: Limit) -> Fit<Int> {
  start = Clock.monotonic()
  :fitted(found) = problem.fit(budget, limit) else panic("there's no fit")
  Console.print("A budget of {budget} cost {found.cost}, in {(Clock.monotonic() - start).ms()} ms")
  found
}
