import /tests/samples { Sample }
import ./sample_rules { rules_of }

test "colours are numbered by how many items allow them, and then by value" {
  palette =
    Palette(rules_of(Sample { size: 4, restrictions: [(0, [900, 7, -3]), (1, [900]), (2, [])] }))
  expect palette.colours == [900, -3, 7]
  expect palette.choices[0] == [0, 1, 2] and palette.choices[3] is none
  expect [0, 1, 2, 3].filter(item => palette.is_listed(item, 0)) == [0, 1]
  expect [0, 1, 2, 3].filter(item => palette.is_listed(item, 2)) == [0]
}

test "colours are twins only if the same items allow them" {
  rules = rules_of(Sample { size: 3, restrictions: [(0, [0, 1, 2, 4]), (1, [3, 5])] })
  expect Palette(rules).earlier_twins == [none, 0, 1, none, 2, 3]
}
