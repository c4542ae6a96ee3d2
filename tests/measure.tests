import scatter { Nearness, Span, measure }
import ../src/samples { Sample, far, spans_of }
import ./model { plain_nearness }

fn near_windows(track: Int, start: Int, end: Int) -> (Int, Int?) {
  windows = [Span(0, 30, 40), Span(0, 10, 20), Span(0, 12, 18), Span(2, 0, 5)]
  nearness = measure([Span(track, start, end)], windows)[0]
  (nearness.overlap, nearness.distance)
}

test near_windows {
  0, 0, 4   => (0, 6)
  0, 20, 22 => (0, 0)
  0, 23, 28 => (0, 2)
  0, 50, 51 => (0, 10)
  0, 13, 15 => (2, 0)
  0, 15, 33 => (8, 0)
  0, 0, 99  => (20, 0)
  1, 10, 20 => (0, none)
}

test "it agrees with counting units one by one" (spans: List<Sample>, targets: List<Sample>) {
  expect measure(spans_of(spans), spans_of(targets))
    == spans_of(spans).map(span => plain_nearness(span, spans_of(targets)))
}

test "the greatest distance and overlap fit in an Int" {
  targets = [Span(0, -far, far), Span(1, -far, far), Span(2, far - 1, far)]
  expect measure([Span(1, -far, far), Span(2, -far, 1 - far)], targets)
    == [Nearness { overlap: 2 * far, distance: 0 }, Nearness { overlap: 0, distance: 2 * far - 2 }]
}
