import ./helpers { cottage }

test "in a level house, each jack has half of each of its walls, and B2 has the piano too" {
  house = cottage([2, 2, 2, 2, 2, 2])
  expect house.is_level()
  expect house.loads() == [6, 9, 6, 6, 13, 6]
  expect house.plan.weight() == 46
}

test "a raised jack takes a tonne from each neighbor, and nothing from the others" {
  house = cottage([2, 3, 2, 2, 2, 2])
  expect not house.is_level()
  expect house.loads() == [5, 12, 5, 6, 12, 6]
}

test "a jack that's far below its neighbors carries nothing" {
  expect cottage([0, 7, 7, 7, 7, 7]).loads() == [0, 12, 6, 9, 13, 6]
}
