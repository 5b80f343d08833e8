// Checks that blocks with no conflicts between them don't multiply each other's search in fitting.

import colouring { FitOutcome }
import tasks
import ./fit_samples { Priced, at_cost_1, fit_in }
import ./samples { Sample, clique, cycle, graph_where }

// Both problems as one, with no conflicts between them. It has the first one's limit.
fn Priced.beside(self, other: Priced) -> Priced {
  Priced {
    sample: @sample.beside(other.sample),
    costs: @costs + other.costs,
    essential: @essential + other.essential.map(item => @sample.size + item),
    limit: @limit,
  }
}

fn side_by_side(blocks: [Priced]) -> Priced {
  var all = copy blocks[0]
  for block in blocks[1..] { all = all.beside(block) }
  all
}

// Fits with the largest budget, and fails the test unless that ends promptly.
fn Priced.fit_to_the_end(self) -> FitOutcome<Int> {
  problem = @problem()
  tasks.isolated(tasks.Limits { cpu: :total(500ms) }, () => problem.fit(Int.max_value(), @limit))
}

// README.md's example, whose items are sum, index, count, scale and address.
fn spilling(sum_colour: Int) -> Priced {
  Priced {
    sample: Sample {
      ..graph_where(5, (a, b) => (a, b) != (3, 4)),
      restrictions: [(0, [sum_colour])],
    },
    costs: [200, 300, 100, 60, 1],
    essential: [4],
    limit: 3,
  }
}

test "copies of the spilling example each lose just their count" {
  (copies, fixed_colours) = (each(20, 100), each(1, 3))
  var priced = side_by_side(List.filled_by(copies, at => spilling(at % fixed_colours)))
  if each(false, true) { priced.sample = priced.sample.with_palette(3) }
  found = fit_in(priced.fit_to_the_end())
  expect found.left_out == List.filled_by(copies, at => 5 * at + 2)
  expect found.cost == 100 * copies and found.is_cheapest
}

test "a hundred cliques or rings, each with a fixed item, lose one item each" {
  (shape, limit) = each((clique(4), 3), (cycle(5), 2))
  block = at_cost_1(Sample { ..shape, restrictions: [(0, [0])] }, limit)
  priced = side_by_side(List.filled(100, block))
  found = fit_in(priced.fit_to_the_end())
  priced.check(found)
  expect found.cost == 100 and found.is_cheapest
}
