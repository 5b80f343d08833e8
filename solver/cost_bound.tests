test "a bound never falls, and ends a search once a fit meets it or there can be none" {
  var bound = CostBound { floor: 5 }
  bound.raise(CostBound { floor: 3 })
  expect bound.ends_search(5) and not bound.ends_search(6) and not bound.ends_search(none)
  bound.raise(CostBound { is_impossible: true })
  bound.raise(CostBound { floor: 6 })
  expect bound.ends_search(none) and not bound.is_met_by(none) and bound.is_met_by(6)
}
