import /tests/samples { cycle }
import ./sample_rules { rules_of }

// A ring of five needs three colours, though its cliques only show that it needs two.
fn ring() -> Rules { rules_of(cycle(5)) }

test "a limit below the lower bound leaves nothing to search for" {
  expect Search.start(ring(), each(0, 1)) is none
}

test "a search finds a colouring only if there's one within its limit" {
  limit = each(2, 3, 4)
  var search = try Search.start(ring(), limit)
  search.run(100)
  expect search.is_finished()
  expect search.best?.colour_count == if limit >= 3 { 3 } else { none }
}
