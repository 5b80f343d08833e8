test "a colour is in use until its last holder gives it up" {
  var holders = Holders()
  for colour in [0, 2, 0, -1] { holders.add(colour) }
  expect holders.colour_count() == 3 and holders.lowest_unused() == 1
  holders.remove(0)
  expect holders.has(0)
  holders.remove(0)
  expect not holders.has(0) and holders.colour_count() == 2 and holders.lowest_unused() == 0
}
