import random
import scatter { Gap, Ground, Span, shuffle_bursts_within }
import ../src/samples { Sample, SmallGap, spans_of }
import ./model {
  Odometer, all_burst_layouts, all_layouts, plain_bursts, plain_homes, shapes_of, valid_among,
}

const far = (1 << 62) - 1

// Returns the layout for every possible sequence of random numbers, which must be equally likely.
fn every_outcome(ground: Ground, spans: [Span], gap: Gap) -> List<List<Span>> {
  var source = Odometer.new(), layouts = List<List<Span>>(), odds = Set<Int>()
  loop {
    layouts.push(shuffle_bursts_within(ground, spans, gap, edit source))
    odds.add(source.odds())
    if not source.advance() { break }
  }

  expect odds.keys() == [layouts.size]
  layouts
}

test "two bursts in a short stretch have twelve layouts, with equal chances" {
  spans = [Span(0, 0, 1), Span(0, 2, 4), Span(0, 7, 9)]
  starts = [
    (0, 6),
    (0, 7),
    (0, 8),
    (1, 7),
    (1, 8),
    (2, 8),
    (4, 0),
    (5, 0),
    (5, 1),
    (6, 0),
    (6, 1),
    (6, 2),
  ]
  valid =
    starts.map(((a, b)) => [Span(0, a, a + 1), Span(0, a + 2, a + 4), Span(0, b, b + 2)].list())
  outcomes = every_outcome(Ground([Span(0, 0, 10)]), spans, 1)
  expect outcomes.size == 12 and Set.of(outcomes) == Set.of(valid)
}

type Short = Int where 1 <= it <= 2
type Lengths = List<Short> where it.size <= 4

test "within stretches, every placement that keeps the bursts is exactly as likely as any other" (
  lengths: Lengths,
  gap: SmallGap,
  seed: Int,
) {
  var rng = random.new(seed)
  stretches = [Span(0, -3, 5), Span(0, 5, 8)]
  layouts = all_layouts(stretches, lengths.map(length => Int(length)))
  spans = layouts[rng.below(layouts.size)]
  valid = all_burst_layouts(stretches, spans, gap, :within_stretch)
  outcomes = every_outcome(Ground(stretches), spans, gap)
  expect outcomes.size == valid.size and Set.of(outcomes) == Set.of(valid)
}

test "a shuffle has exactly the bursts that it was given" (
  samples: List<Sample>,
  gap: SmallGap,
  seed: Int,
) {
  var rng = random.new(seed)
  ground = Ground([Span(0, -8, 25), Span(1, -8, 6), Span(1, 6, 25)], [Span(0, 3, 5)])
  stretches = ground.stretches()
  spans = valid_among(spans_of(samples), stretches)
  bursts = plain_bursts(stretches, spans, gap)
  layout = shuffle_bursts_within(ground, spans, gap, edit rng)
  expect valid_among(layout, stretches) == layout
  expect Set.of(plain_bursts(stretches, layout, gap)) == Set.of(bursts)
  expect shapes_of(bursts, layout) == shapes_of(bursts, spans)
  expect plain_homes(stretches, layout) == plain_homes(stretches, spans)
}

test "a burst needs no margin from a stretch's end, or from a burst in a stretch that touches it" {
  ground = Ground([Span(0, 0, 4), Span(0, 4, 8)])
  spans = [Span(0, 0, 1), Span(0, 3, 4), Span(0, 4, 8)].list()
  expect every_outcome(ground, spans, 2) == [spans]
}

test "with the largest gap, a burst that fills the longest stretch stays where it is" {
  var rng = random.new(1)
  (ground, ends) = (Ground([Span(0, -far, far)]), [Span(0, -far, 1 - far), Span(0, far - 1, far)])
  expect shuffle_bursts_within(ground, ends, Int.max_value(), edit rng) == ends
}

test "two bursts that need the whole of the longest stretch between them can only swap ends" {
  (ground, ends) =
    (Ground([Span(0, -far, far)]), [Span(0, -far, 1 - far), Span(0, far - 1, far)].list())
  expect every_outcome(ground, ends, 2 * far - 3) == [ends.reversed(), ends]
}
