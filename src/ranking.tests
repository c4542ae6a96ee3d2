test "stretches are ranked longest first, and ties keep their order" {
  ranking = Ranking([Span(0, 0, 2), Span(0, 5, 12), Span(1, 0, 2), Span(2, 0, 3)])
  expect ranking.homes == [1, 3, 0, 2] and ranking.lengths == [7, 3, 2, 2]
  expect ranking.longest() == 7 and ranking.units(0, 4) == 14 and ranking.units(1, 3) == 5
}

test "there may be no stretches" {
  expect Ranking([]).longest() == 0 and Ranking([]).units(0, 0) == 0
}
