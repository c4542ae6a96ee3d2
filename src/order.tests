import ../tests/sources { every_outcome }

test "the longest spans go first, and those that tie go in each order with the same chance" {
  var counts = Map<List<Size>, Int>()
  for order in every_outcome((edit source) => draw_order([2, 2, 5, 2], edit source)) {
    counts.increment(order)
  }

  expect counts.size == 6 and counts.all((order, count) => order[0] == 2 and count == 4)
}
