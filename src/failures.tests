test "a failure about the given spans says which" {
  expect "{OffGround { index: 4 }}" == "span 4 isn't wholly inside one stretch"
  expect "{Overlapping { first: 1, second: 3 }}"
    == "spans 1 and 3 overlap each other, so merge them first"
  expect "{Overfull { stretch: Span(2, 5, 9) }}"
    == "the spans in 5..9 on track 2 can't all fit there without overlap"
  expect Span(0, 4, 3) fails problem and "{problem}".starts_with("4..3 isn't a span")
}
