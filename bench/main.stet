// Times the package on large and awkward problems.

import colouring { Problem }
import random

fn main() {
  var rng = random.new(1)
  report("a million items, five million conflicts", sparse(1_000_000, 5_000_000, edit rng), 0)
  report("5,000 items, half of all pairs", dense(5000, 0.5, edit rng), 0)
  report("3,000 items, nearly all pairs", dense(3000, 0.99, edit rng), 0)
  report("a ring of a million and one", ring(1_000_001), 0)
  report("a ring of a million, each fixed to its own colour", fixed_ring(1_000_000), 0)
  report("200,000 values in two banks of registers", registers(200_000, edit rng), 0)
  report("60 items, searched to the end", dense(60, 0.5, edit rng), Int.max_value())
  report("250 items, a million steps", dense(250, 0.5, edit rng), 1_000_000)
  report("100,000 items, a million steps", sparse(100_000, 500_000, edit rng), 1_000_000)
  report_fit("a million items in 3 colours", sparse(1_000_000, 5_000_000, edit rng), 0, 3)
  report_fit("5,000 items in 100 colours", dense(5000, 0.5, edit rng), 0, 100)
  report_fit("200,000 values in 16 registers", registers(200_000, edit rng), 0, 16)
  report_fit("30 items in 4 colours, to the end", dense(30, 0.5, edit rng), Int.max_value(), 4)
  report_fit("250 items in 16 colours, a million steps", dense(250, 0.5, edit rng), 1_000_000, 16)
  wishful = with_preferences(sparse(1_000_000, 5_000_000, edit rng), edit rng)
  report("a million items, each with a preference", wishful, 0)
  report_fit("a million items in 3 colours, each with a preference", wishful, 0, 3)
}

// Each item prefers a colour from 0 to 5.
fn with_preferences(take problem: Problem<Int>, edit rng: random.Rng) -> Problem<Int> {
  var item = 0
  while problem.has_item(item) {
    problem.prefer(item, rng.below(6))
    item += 1
  }

  problem
}

// Each item costs from 1 to 100.
fn report_fit(title: Str, take problem: Problem<Int>, budget: Int, limit: Int) {
  var rng = random.new(2), item = 0
  while problem.has_item(item) {
    problem.set_cost(item, rng.between(1, 100))
    item += 1
  }

  start = Clock.monotonic()
  :fitted(found) = problem.fit(budget, limit) else panic("no item is essential")
  answer = "a cost of {found.cost}{if found.is_cheapest { ", cheapest" } else { "" }}"
  Console.print("{title}: {answer}, in {(Clock.monotonic() - start).ms()} ms")
}

fn report(title: Str, problem: Problem<Int>, budget: Int) {
  start = Clock.monotonic()
  answer = match problem.solve(budget) {
    :coloured(found) if found.is_minimal => "{found.colour_count} colours, minimal"
    :coloured(found) => "{found.colour_count} colours, at least {found.lower_bound} needed"
    :not_found => "not found"
    :impossible => "impossible"
  }

  Console.print("{title}: {answer}, in {(Clock.monotonic() - start).ms()} ms")
}

fn numbered(size: Int) -> Problem<Int> { Problem<Int>(List.filled_by(size, item => Int(item))) }

fn sparse(size: Int, conflict_count: Int, edit rng: random.Rng) -> Problem<Int> {
  var problem = numbered(size)
  for _ in 0..conflict_count {
    item = rng.below(size)
    problem.add_conflict(item, (item + rng.between(1, size - 1)) % size)
  }

  problem
}

fn dense(size: Int, density: F64, edit rng: random.Rng) -> Problem<Int> {
  var problem = numbered(size)
  for high in 0..size {
    for low in 0..high {
      if rng.chance(density) { problem.add_conflict(low, high) }
    }
  }

  problem
}

fn ring(size: Int) -> Problem<Int> {
  var problem = numbered(size)
  for item in 0..size { problem.add_conflict(item, (item + 1) % size) }
  problem
}

fn fixed_ring(size: Int) -> Problem<Int> {
  var problem = ring(size)
  for item in 0..size { problem.fix(item, item) }
  problem
}

// Each value is live until up to 20 later ones have been made, and needs a register of its bank.
fn registers(size: Int, edit rng: random.Rng) -> Problem<Int> {
  var problem = numbered(size)
  banks = [0, 16].map(first => List.filled_by(16, at => first + at))
  for item in 0..size {
    problem.restrict(item, banks[rng.below(2)])
    for later in item + 1..min(item + rng.between(1, 20), size) {
      problem.add_conflict(item, later)
    }
  }

  problem
}
