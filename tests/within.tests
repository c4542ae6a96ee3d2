import random
import scatter { Ground, OffGround, Overfull, Source, Span, TooLong, shuffle_within }
import sim
import tasks
import ../src/samples { Sample, far, spans_of, units_of }
import ./model { all_layouts }
import ./sources { every_outcome }

fn every_shuffle(ground: Ground, spans: [Span]) -> List<List<Span>> {
  every_outcome((edit source) => shuffle_within(ground, spans, edit source))
}

test "every valid placement in a stretch is exactly as likely as any other" {
  stretch = Span(3, -2, 5)
  lengths = [each(1..=4), each(1..=3), each(0..=2), each(0..=1)].filter(length => length > 0)
  spans = lengths.map(length => Span(3, 0, length))
  valid = all_layouts([stretch], lengths)
  if valid.is_empty() {
    expect every_shuffle(Ground([stretch]), spans) fails Overfull { .. }
    return
  }

  outcomes = every_shuffle(Ground([stretch]), spans)
  expect outcomes.size == valid.size and Set.of(outcomes) == Set.of(valid)
}

test "stretches are shuffled independently, and keep their own spans" {
  ground = Ground([Span(0, 0, 9)], forbidden: [Span(0, 4, 6)])
  outcomes = every_shuffle(ground, [Span(0, 0, 2), Span(0, 7, 8), Span(0, 3, 4)])
  valid = all_layouts([Span(0, 0, 4), Span(0, 6, 9)], [2, 1, 1])
    .filter(layout => layout[0].start < 4 and layout[1].start >= 6 and layout[2].start < 4)

  expect outcomes.size == 18 and Set.of(outcomes) == Set.of(valid)
}

test "no spans give an empty layout, even with no ground" {
  var rng = random.new(1)
  expect shuffle_within(Ground([]), [], edit rng) == []
}

test "a span that's too long for every stretch is named, ahead of any other failure" {
  var rng = random.new(1)
  ground = Ground([Span(0, 0, 5), Span(0, 5, 8)])
  expect shuffle_within(ground, [Span(9, 0, 1), Span(0, 0, 6)], edit rng) fails TooLong {
    index: 1,
    length: 6,
    longest: 5,
  }
}

test "a span with no stretch of its own is named" {
  var rng = random.new(1)
  ground = Ground([Span(0, 0, 10), Span(0, 10, 20)], forbidden: [Span(0, 4, 5)])
  stray = each(Span(0, 3, 5), Span(0, 9, 11), Span(0, 19, 21), Span(0, -1, 1), Span(1, 0, 1))
  expect shuffle_within(ground, [Span(0, 0, 1), stray], edit rng) fails OffGround { index: 1 }
}

test "a stretch is named if its spans can't be pulled apart, however long they are in all" {
  var rng = random.new(1)
  whole = Span(0, -far, far)
  expect shuffle_within(Ground([whole]), [whole], edit rng) == [whole]
  expect shuffle_within(Ground([whole]), [whole, whole, whole], edit rng) fails problem
    and problem is Overfull { stretch }
    and stretch == whole
}

test "spans are pulled apart unless their stretch is too short for them all" (
  samples: List<Sample>,
  seed: Int,
) {
  var rng = random.new(seed)
  spans = spans_of(samples)
  stretches = [Span(0, -8, 25), Span(1, -8, 25)]
  loads = stretches.map(own => units_of(spans).count(unit => unit.0 == own.track))
  layout = shuffle_within(Ground(stretches), spans, edit rng) catch problem {
    expect problem is Overfull { stretch } and loads[stretch.track] > 33
    return
  }

  expect layout.map(span => span.track) == spans.map(span => span.track)
  expect Set.of(units_of(layout)).size == loads.sum()
}

type OneTooMany {}

OneTooMany is Source {
  fn below(edit self, n: Int) -> Int { n }
}

test "a source that's out of range causes a panic, and not a bad layout" {
  sim.allow_panics(1)
  expect tasks.isolated(() => {
    var source = OneTooMany {}
    shuffle_within(Ground([Span(0, 0, 5)]), [Span(0, 0, 1)], edit source)
  }) fails tasks.StopReport { .. }
}
