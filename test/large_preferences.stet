// Grants wishes in problems so large that quadratic time or memory, or recursion, would show.

import colouring { Problem }
import random
import ./numbers { numbers }

const size = 200_000

fn main() {
  var items = numbers(size)
  for _ in 0..2 {
    for shift in 0..2 { check_all_granted("a path", path(items, shift)) }
    check_all_granted("a star", star(items))
    check_colouring_is_kept(items)
    random.new(1).shuffle(edit items)
  }
}

// These items, and three more that are fixed to 0, 1 and 2.
fn beside_three_fixed(items: [Int]) -> Problem<Int> {
  var problem = Problem<Int>(items)
  for colour in 0..3 {
    problem.add_item(size + colour)
    problem.fix(size + colour, colour)
  }

  problem
}

// A wish may have to wait for all those before it, or all those after.
fn path(items: [Int], shift: Int) -> Problem<Int> {
  var problem = beside_three_fixed(items)
  for item in items {
    if item + 1 < size { problem.add_conflict(item, item + 1) }
    problem.restrict(item, [item % 3, (item + 1) % 3])
    problem.prefer(item, (item + shift) % 3)
  }

  problem
}

// The hub prefers colour 0, and has to wait for every leaf to give that up.
fn star(items: [Int]) -> Problem<Int> {
  var problem = beside_three_fixed(items)
  for leaf in 1..size {
    problem.add_conflict(0, leaf)
    problem.restrict(leaf, [0, 2])
    problem.prefer(leaf, 2)
  }

  problem.prefer(0, 0)
  problem
}

fn check_all_granted(title: Str, problem: Problem<Int>) {
  start = Clock.monotonic()
  :coloured(solved) = problem.solve() else panic("{title} wasn't coloured")
  :fitted(fitted) = problem.fit(limit: 3) else panic("{title} has no fit")
  Console.print("Solved and fitted {title} in {(Clock.monotonic() - start).ms()} ms")
  for item in 0..size {
    wish = problem.preference_of(item)
    if solved.colours.get(item) != wish or fitted.colours.get(item) != wish {
      panic("item {item} of {title} doesn't have its preferred colour")
    }
  }
}

// Each eight items prefer a colouring with three colours, where DSATUR would use four.
fn check_colouring_is_kept(items: [Int]) {
  var problem = Problem<Int>(items)
  pairs = [(0, 1), (0, 3), (1, 4), (1, 5), (2, 5), (2, 6), (2, 7), (3, 5), (4, 6), (4, 7), (6, 7)]
  for first in 0..size by 8 {
    for (a, b) in pairs { problem.add_conflict(first + a, first + b) }
    for at, colour in [2, 1, 2, 1, 2, 3, 1, 3] { problem.prefer(first + at, colour) }
  }

  wished = Map.of(items, item => (item, problem.preference_of(item) else panic("no preference")))
  for budget in [0, 1000, Int.max_value()] {
    start = Clock.monotonic()
    :coloured(solved) = problem.solve(budget) else panic("the copies weren't coloured")
    if solved.colours != wished or solved.colour_count != 3 or not solved.is_minimal {
      panic("solving didn't give the preferred colouring, marked minimal")
    }

    :fitted(roomy) = problem.fit(budget, 4) else panic("the copies have no fit")
    if roomy.colours != wished { panic("fitting didn't give the preferred colouring") }
    :fitted(tight) = problem.fit(budget, 3) else panic("the copies have no fit")
    if tight.cost > 0 or not tight.colours.all((_, colour) => 0 <= colour < 3) {
      panic("the copies weren't all given 0, 1 or 2")
    }

    Console.print("Solved and twice fitted the copies in {(Clock.monotonic() - start).ms()} ms")
  }
}
