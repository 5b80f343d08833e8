test "colours are numbered by how many items allow them, and then by value" {
  var rules = Rules.new()
  for _ in 0..4 { rules.add_item() }
  rules.restrict(0, [900, 7, -3])
  rules.restrict(1, [900])
  rules.restrict(2, [])
  palette = Palette(rules)
  expect palette.colours == [900, -3, 7]
  expect palette.choices[0] == [0, 1, 2] and palette.choices[3] is none
  expect [0, 1, 2, 3].filter(item => palette.is_listed(item, 0)) == [0, 1]
  expect [0, 1, 2, 3].filter(item => palette.is_listed(item, 2)) == [0]
}

test "colours are twins only if the same items allow them" {
  var rules = Rules.new()
  for _ in 0..3 { rules.add_item() }
  rules.restrict(0, [0, 1, 2, 4])
  rules.restrict(1, [3, 5])
  expect Palette(rules).earlier_twins == [none, 0, 1, none, 2, 3]
}
