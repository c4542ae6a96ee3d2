import ./samples { Sample, spans_of, units_of }

test "spans that overlap are joined, and those that touch aren't" {
  cover = Cover.of([Span(1, 0, 4), Span(0, 8, 9), Span(0, 3, 8), Span(0, 0, 5), Span(0, 1, 2)])
  expect cover.spans == [Span(0, 0, 8), Span(0, 8, 9), Span(1, 0, 4)]
}

test "a cut can split, trim or remove a span, or reach across several" {
  cover = Cover.of([Span(0, 0, 10), Span(0, 12, 14), Span(0, 16, 20), Span(1, 0, 10)])
  cuts = Cover.of([Span(0, 2, 4), Span(0, 4, 5), Span(0, 9, 17), Span(2, 0, 10)])
  expect cover.without(cuts).spans
    == [Span(0, 0, 2), Span(0, 5, 9), Span(0, 17, 20), Span(1, 0, 10)]
}

test "it agrees with a plain set of units" (kept: List<Sample>, cuts: List<Sample>) {
  left = Cover.of(spans_of(kept)).without(Cover.of(spans_of(cuts)))
  units = Set.of(units_of(spans_of(kept))).difference(Set.of(units_of(spans_of(cuts))))
  expect units_of(left.spans) == units.keys().sorted()
}

test "a span is only split where no given span runs across" (
  kept: List<Sample>,
  cuts: List<Sample>,
) {
  left = Cover.of(spans_of(kept)).without(Cover.of(spans_of(cuts)))
  for (track, at) in units_of(left.spans) {
    pair = Span(track, at, at + 2)
    is_whole = spans_of(kept).any(span => span.contains(pair))
      and not spans_of(cuts).any(cut => cut.overlaps(pair))
    expect (left.find_containing(pair) is not none) == is_whole
  }
}
