// Checks that blocks with no conflicts between them don't multiply each other's search in fitting.

import colouring { FitOutcome, Limit }
import random
import tasks
import /test/numbers { numbers }
import ./fit_samples { Priced, at_cost_1, fit_in, proven_cost }
import ./samples { Sample, clique, cycle, graph_where, largest_budget }

fn side_by_side(blocks: [Priced]) -> Priced {
  var all = copy blocks[0]
  for block in blocks[1..] { all = all.beside(block) }
  all
}

// Fits with the largest budget, and fails the test unless that ends promptly.
fn Priced.fit_to_the_end(self) -> FitOutcome<Int> {
  problem = @problem()
  tasks.isolated(tasks.Limits { cpu: :total(500ms) }, () => problem.fit(largest_budget, @limit))
}

// README.md's example, whose items are sum, index, count, scale and address.
fn spilling(sum_colour: Int) -> Priced {
  Priced {
    sample: Sample {
      ..graph_where(5, (a, b) => (a, b) != (3, 4)),
      restrictions: [(0, [sum_colour])],
    },
    costs: [200, 300, 100, 60, 1],
    essential: [4],
    limit: 3,
  }
}

test "separate blocks don't multiply each other's search" {
  var sample = Sample { size: 0 }
  for _ in 0..30 { sample = sample.beside(cycle(5)) }
  costs = List.filled_by(sample.size, item => 10 + item * 3 % 5)
  expect proven_cost(Priced { sample, costs, limit: 2 }, 100_000) == 300
}

test "copies of the spilling example each lose just their count" {
  (copies, fixed_colours) = (each(20, 100), each(1, 3))
  var priced = side_by_side(List.filled_by(copies, at => spilling(at % fixed_colours)))
  if each(false, true) { priced.sample = priced.sample.with_palette(3) }
  found = fit_in(priced.fit_to_the_end())
  expect found.left_out == List.filled_by(copies, at => 5 * at + 2)
  expect found.cost == 100 * copies and found.is_cheapest
}

test "a hundred cliques or rings, each with a fixed item, lose one item each" {
  (shape, limit) = each((clique(4), 3), (cycle(5), 2))
  block = at_cost_1(Sample { ..shape, restrictions: [(0, [0])] }, limit)
  priced = side_by_side(List.filled(100, block))
  found = fit_in(priced.fit_to_the_end())
  priced.check(found)
  expect found.cost == 100 and found.is_cheapest
}

test "blocks whose fixed colours compete for the limit are weighed against each other" {
  restrictions: List<(Int, List<Int>)> = [(0, [0]), (1, [1]), (2, [1]), (3, [5])]
  sample = Sample { size: 4, conflicts: [(0, 1), (2, 3)], restrictions }
  priced = Priced { sample, costs: [4, 1, 1, 3], limit: 2 }
  free = fit_in(priced.fit_to_the_end())
  expect free.left_out == [1, 2] and free.cost == 2 and free.is_cheapest
  pinned = fit_in(Priced { ..priced, essential: [1] }.fit_to_the_end())
  expect pinned.left_out == [3] and pinned.cost == 3 and pinned.is_cheapest
  expect Priced { ..priced, essential: [0, 1, 3] }.fit_to_the_end() is :impossible
  expect fit_in(Priced { ..priced, limit: 3 }.fit_to_the_end()).left_out.is_empty()
}

// Up to seven items, whose restrictions name only colours from 0 up to `colour_count`.
fn random_block(edit rng: random.Rng, colour_count: Int, limit: Limit?) -> Priced {
  density = 0.4 + 0.5 * rng.float()
  var block = at_cost_1(graph_where(rng.between(1, 7), (_, _) => rng.chance(density)), limit)
  colours = numbers(colour_count)
  (restricted_share, essential_share) = (rng.float(), [0.0, 0.3, 1.0][rng.below(3)])
  for item in 0..block.sample.size {
    block.costs[item] = rng.between(1, 20)
    if rng.chance(essential_share) { block.essential.push(item) }
    if rng.chance(restricted_share) {
      block.sample.restrictions.push((item, rng.sample(colours, rng.between(1, colour_count))))
    }
  }

  block
}

test "any small blocks promptly reach the sum of their least costs" (seed: u64) {
  set_time_limit(120s)
  var rng = random.new(seed), blocks = List<Priced>(), total = 0, hopeless: Priced? = none
  colour_count = rng.between(1, 4)
  limit = if rng.chance(0.2) { none } else { Limit.of(colour_count) }
  while blocks.size < 30 {
    block = random_block(edit rng, colour_count, limit)
    if block.least_cost() is some(cost) {
      blocks.push(block)
      total += cost
    } else {
      hopeless = block
    }
  }

  var priced = side_by_side(blocks).shuffled(edit rng)
  if rng.chance(0.3) { priced.sample = priced.sample.with_preferences(seed) }
  found = fit_in(priced.fit_to_the_end())
  priced.check(found)
  expect found.cost == total and found.is_cheapest
  if hopeless is some(block) {
    expect priced.beside(block).shuffled(edit rng).fit_to_the_end() is :impossible
  }
}
