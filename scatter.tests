test "forbidden ground splits a stretch in two" {
  site = Ground([Span(0, 0, 100)], forbidden: [Span(0, 40, 60)])
  expect site.stretches() == [Span(0, 0, 40), Span(0, 60, 100)]
  expect site.find_stretch(Span(0, 60, 100)) == 1
  expect site.find_stretch(Span(0, 39, 41)) is none
}
