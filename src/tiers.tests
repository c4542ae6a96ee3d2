test "like lengths share a tier, however many there are" {
  lengths = List.filled_by(500, i => Length(500 - i))
  expect tiers_of(lengths, List.filled_by(500, i => Size(i)), 0).all(tier => tier == 0)
}

test "a long span shares its tier with hardly any short ones, unless spacing makes them alike" {
  expect tiers_of([1, 1000, 1, 1, 1], [1, 0, 2, 3, 4], 0) == [0, 0, 1, 1, 1]
  expect tiers_of([1, 1000, 1, 1, 1], [1, 0, 2, 3, 4], 1000) == [0, 0, 0, 0, 0]
}
