import ../tests/model { Odometer }

test "the longest spans go first, and those that tie go in each order with the same chance" {
  var source = Odometer.new(), counts = Map<List<Size>, Int>()
  loop {
    counts.increment(draw_order([2, 2, 5, 2], edit source))
    if not source.advance() { break }
  }

  expect counts.size == 6 and counts.all((order, count) => order[0] == 2 and count == 4)
}
