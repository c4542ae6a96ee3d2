import random
import scatter { Ground, NoRoom, OffGround, RetriesExhausted, Span, TooLong, place, shuffle_across }
import ../src/samples { Sample, spans_of, two_tens, units_of }
import ./model { all_layouts }
import ./sources { Scripted, chances_of }

// Returns the exact chance of each layout that one attempt can give.
fn chances(ground: Ground, lengths: [scatter.Length]) -> Map<List<Span>, F64> {
  chances_of((edit source) => {
    some(place(ground, lengths, edit source, retries: 0)) catch RetriesExhausted(_) { none }
  })
}

const uneven = [
  Span { track: 0, start: 0, end: 5 },
  Span { track: 0, start: 5, end: 7 },
  Span { track: 1, start: 0, end: 3 },
]

test "one span is equally likely to be anywhere that it fits" {
  length = each(1..=5)
  found = chances(Ground(uneven), [length])
  valid = all_layouts(uneven, [length])
  expect found.size == valid.size
  for layout in valid { expect (found[layout] - 1.0 / F64(valid.size)).abs() < 1e-12 }
}

test "every layout can come up, and those that use the stretches alike are equally likely" {
  ground = Ground(uneven)
  (a, b, c) = (each(1..=3), each(1..=3), each(1..=2))
  found = chances(ground, [a, b, c])
  expect Set.of(found.keys()) == Set.of(all_layouts(uneven, [a, b, c]))

  var by_homes = Map<List<Size?>, F64>()
  for layout, chance in found {
    homes = layout.map(span => ground.find_stretch(span))
    expect (by_homes.get_or_insert(homes, chance) - chance).abs() < 1e-12
  }
}

test "a layout keeps the lengths, and uses each permitted unit at most once" (
  allowed: List<Sample>,
  forbidden: List<Sample>,
  moved: List<Sample>,
  seed: Int,
) {
  var rng = random.new(seed)
  spans = spans_of(moved.first_items(4))
  ground = Ground(spans_of(allowed), spans_of(forbidden.first_items(2)))
  layout = shuffle_across(ground, spans, edit rng) catch problem {
    if problem is not RetriesExhausted { .. } {
      expect all_layouts(ground.stretches(), spans.map(span => span.end - span.start)).is_empty()
    }

    return
  }

  units = Set.of(units_of(layout))
  expect layout.map(span => span.end - span.start) == spans.map(span => span.end - span.start)
  expect units.size == units_of(spans).size
  expect Set.of(units_of(spans_of(allowed))).has_all(units)
  expect not units.has_any(Set.of(units_of(spans_of(forbidden.first_items(2)))))
}

test "only a shuffle across stretches with no gap takes spans that are off the ground" (seed: Int) {
  var rng = random.new(seed)
  ground = Ground([Span(0, 0, 10)], forbidden: [Span(0, 3, 5)])
  spans = [Span(0, 2, 5), Span(9, 100, 105)]
  expect shuffle_across(ground, spans, edit rng, retries: 0) == [Span(0, 0, 3), Span(0, 5, 10)]
  expect scatter.shuffle_within(ground, spans, edit rng) fails OffGround { index: 0 }
  expect scatter.shuffle_bursts_within(ground, spans, 0, edit rng) fails OffGround { index: 0 }
  expect scatter.shuffle_bursts_across(ground, spans, 0, edit rng, 0) fails OffGround { index: 0 }
}

test "too long, no room and out of retries are three different failures" {
  var rng = random.new(1)
  ground = Ground(two_tens)
  expect place(ground, [3, 11, 12], edit rng) fails TooLong { index: 1, length: 11, longest: 10 }
  expect place(Ground([]), [1], edit rng) fails TooLong { index: 0, length: 1, longest: 0 }
  expect place(ground, [7, 7, 7], edit rng) fails NoRoom { needed: 21, available: 20 }
  expect place(ground, [6, 6, 6], edit rng) fails RetriesExhausted { retries: 100 }
  expect place(Ground([]), [], edit rng) == []
}

test "each failure says what went wrong" {
  var rng = random.new(1)
  (lengths, message) = each(
    ([3, 1, 11], "span 2 is too long for every stretch: its length is 11, and the longest is 10"),
    ([7, 7, 7], "the spans need 21 units, and the stretches have 20"),
    ([6, 6, 6], "no layout was found in one attempt and 1 retry, though one may exist"),
  )
  expect place(
    Ground(two_tens),
    lengths.map(n => scatter.Length(n)),
    edit rng,
    retries: 1,
  ) fails problem and "{problem}" == message
}

test "there is one attempt, and then exactly as many retries as were asked for" {
  var source = Scripted {}
  retries = each(0, 1, 7)
  expect shuffle_across(
    Ground(two_tens),
    List.filled(3, Span(0, 0, 6)),
    edit source,
    retries,
  ) fails RetriesExhausted { .. }

  // Each attempt finds a stretch for two of the three spans.
  expect source.limits.size == 2 * (retries + 1)
}

test "retries find a tight packing that one attempt misses" {
  var rng = random.new(1), misses = 0
  for _ in 0..50 {
    _ = place(Ground(two_tens), [3, 5, 4, 5, 3], edit rng, retries: 0) catch RetriesExhausted(_) {
      misses += 1
    }

    expect place(Ground(two_tens), [3, 5, 4, 5, 3], edit rng) succeeds
  }

  expect misses > 25
}

// This is README.md's example. The spans of 240 only fit if ten stretches of 480 are left for them.
test "with awkward lengths, retries run out on ground that's 60% full" {
  var rng = random.new(1)
  ground = Ground(List.filled_by(100, track => Span(track, 0, if track < 10 { 480 } else { 450 })))
  spans = List.filled_by(20, i => Span(i / 2, 240 * (i % 2), 240 * (i % 2) + 240))
    + List.filled_by(90, i => Span(10 + i, 0, 250))

  expect shuffle_across(ground, spans, edit rng) fails RetriesExhausted { retries: 100 }
}
