import /tests/samples { cycle }
import ./sample_rules { rules_of }

// A ring of five needs three colours, though its cliques only show that it needs two.
fn ring() -> Rules { rules_of(cycle(5)) }

test "a limit below the lower bound leaves nothing to search for" {
  expect Search.start(ring(), known: none, limit: each(0, 1)) is none
}

test "a search finds a colouring only if there's one within its limit" {
  limit = each(2, 3, 4)
  var search = try Search.start(ring(), known: none, limit: limit)
  search.run(100)
  expect search.is_finished()
  expect search.best?.colour_count == if limit >= 3 { 3 } else { none }
}

test "a known colouring is the best until the search finds one with fewer colours" {
  (known, best) = each(([7, 8, 7, 8, 9], [7, 8, 7, 8, 9]), ([6, 8, 7, 8, 9], [0, 1, 0, 1, 2]))
  search = try Search.start(ring(), Found(known))
  expect search.is_finished() and search.best?.colours == best
}
