import /tests/samples { Sample }
import ./rules { Rules }
import ./sample_rules { rules_of }
import ./terms { Stake }

const stakes = [Stake {}, Stake {}, Stake { cost: 5 }]

// Item 1 conflicts with items 0 and 2.
fn path(take restrictions: List<(Int, List<Int>)> = []) -> Rules {
  rules_of(Sample { size: 3, conflicts: [(0, 1), (1, 2)], restrictions })
}

test "an item shares a colour if it can, and else takes the lowest that the limit allows" {
  (limit, middle) = each((1, none), (2, some(1)), (1000, some(1)))
  rules = path()
  terms = Terms(rules, stakes, limit)
  var draft = Draft(terms)
  expect draft.place(0) and draft.place(1) == (middle is not none) and draft.place(2)
  expect draft.colours == [0, middle, 0]
}

test "a colour stops counting against the limit when its last item is left out" {
  rules = path([(1, [900])])
  terms = Terms(rules, stakes, 1)
  var draft = Draft(terms)
  expect draft.place(0) and draft.place(2)
  draft.remove(0)
  expect not draft.place(1)
  draft.remove(2)
  expect draft.place(1) and draft.colours == [none, 900, none]
}

test "a restricted item opens the colour that the most cost depends on" {
  rules = path([(0, [7, 8, 9]), (1, [7, 9]), (2, [8])])
  terms = Terms(rules, stakes, 1)
  var draft = Draft(terms)
  expect draft.place(0) and draft.place(2) and draft.colours == [8, none, 8]
}
