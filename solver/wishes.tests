import /tests/samples { Sample }
import ./sample_rules { rules_of }

// Item 1 conflicts with items 0 and 2, and item 3 with nothing.
fn path(preferences: [(Int, Int)]) -> Rules {
  rules_of(Sample { size: 4, conflicts: [(0, 1), (1, 2)], preferences })
}

fn after_granting(rules: Rules, take colours: List<Int?>) -> List<Int?> {
  neighbours = rules.neighbours()
  var wishes = Wishes(rules, neighbours, colours)
  wishes.grant()
  wishes.colours
}

test "a wish is granted once the last neighbour in its way has moved" {
  expect after_granting(path([(0, 7), (1, 5)]), [5, 6, 5, 7]) == [7, 6, 5, 7]
  expect after_granting(path([(0, 7), (2, 7), (1, 5)]), [5, 6, 5, 7]) == [7, 5, 7, 7]
  expect after_granting(path([(1, 5), (2, 7), (0, 7)]), [5, 6, 5, 7]) == [7, 5, 7, 7]
}

test "of two neighbours that prefer one colour, just one gets it" {
  expect after_granting(path([(0, 7), (1, 7)]), [5, 6, 5, 7]) == [5, 7, 5, 7]
}

test "a colour that nobody has, or that the item isn't allowed, isn't granted" {
  var rules = path([(0, 8), (2, 7)])
  rules.restrict(2, [5, 6])
  expect after_granting(rules, [5, 6, 5, 7]) == [5, 6, 5, 7]
}

test "a left-out item takes a colour that its neighbours give up" {
  expect after_granting(path([(0, 7), (2, 7)]), [5, none, 5, 7]) == [7, 5, 7, 7]
}
