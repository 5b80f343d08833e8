import /tests/samples { cycle, trap }
import ./sample_rules { rules_of }
import ./terms { Stake }

fn Kept.passes(edit self) -> Bool {
  while @trial is :waiting | :searching(_) { @advance() }
  @trial is :passed
}

test "earlier items change their colours to make room, until no colouring could" {
  rules = rules_of(cycle(5))
  stakes = List.filled_by(5, item => Stake { is_essential: item == 0 })
  terms = Terms(rules, stakes, 2)
  var kept = Kept(terms)
  expect kept.passes() and kept.items == [0]
  kept.push(3)
  kept.push(1)
  kept.push(2)
  expect kept.trial is :waiting and kept.draft.colours == [0, 1, none, 0, none]
  expect kept.passes() and kept.draft.colours == [1, 0, 1, 0, none]
  kept.push(4)
  expect not kept.passes()
  kept.pop()
  kept.pop()
  expect kept.passes() and kept.draft.colours == [1, 0, none, 0, none]
}

test "a trial goes on searching when its quick pass misses a colouring" {
  rules = rules_of(trap())
  stakes = List.filled(3, Stake { is_essential: true })
  terms = Terms(rules, stakes, 3)
  var kept = Kept(terms)
  kept.advance()
  expect kept.trial is :searching(_)
  expect kept.passes() and kept.draft.colours == [3, 1, 2]
}
