test "a span that draws a taken slot sends its holder to the end" {
  expect arrange(10, [3, 2], [1, 4]) == [1, 6]
  expect arrange(10, [3, 2], [1, 1]) == [7, 1]
}

test "spans that fill the stretch can still change places" {
  expect arrange(5, [3, 2], [0, 1]) == [0, 3]
  expect arrange(5, [3, 2], [0, 0]) == [2, 0]
}

test "the longest stretch doesn't overflow" {
  size = Int.max_value() - 1
  expect arrange(size, [1, 1], [size - 2, size - 2]) == [size - 1, size - 2]
  expect arrange(size, [size - 1, 1], [0, 0]) == [1, 0]
}

test "the spacing lies between the spans, and not at the stretch's ends" {
  expect arrange(9, [3, 2], [0, 1], spacing: 4) == [0, 7]
  expect arrange(9, [3, 2], [0, 0], spacing: 4) == [6, 0]
}

test "the widest spacings don't overflow" {
  size = Int.max_value() - 1
  expect arrange(size, [1], [size - 1], spacing: 1 << 63) == [size - 1]
  expect arrange(size, [1, 1], [0, 0], spacing: size - 2) == [size - 1, 0]
}
