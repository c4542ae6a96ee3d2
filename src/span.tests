test "a span holds its start and not its end" {
  expect Span(0, -2, 3).length() == 5
  expect Span(0, 0, 5).overlaps(Span(0, 4, 9))
  expect not Span(0, 0, 5).overlaps(Span(0, 5, 9))
  expect Span(0, 0, 5).contains(Span(0, 0, 5))
  expect not Span(0, 0, 5).contains(Span(0, 1, 6))
}

test "spans on different tracks never meet" {
  expect not Span(0, 0, 5).overlaps(Span(1, 0, 5))
  expect not Span(0, 0, 5).contains(Span(1, 1, 2))
}

test "an empty, backward or far-off span is refused" {
  (start, end) = each((3, 3), (4, 3), (0, 1 << 62), (-(1 << 62), 0))
  expect Span(0, start, end) fails problem and problem == InvalidSpan { start, end }
}

test "the longest span's length fits in an Int" {
  expect Span(0, 1 - (1 << 62), (1 << 62) - 1).length() == Int.max_value() - 1
}
