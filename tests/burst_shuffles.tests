import random
import scatter {
  Gap, Ground, Mode, RetriesExhausted, Source, Span, shuffle_bursts_across, shuffle_bursts_within,
}
import ../src/samples { Sample, SmallGap, far, spans_of }
import ./model { all_burst_layouts, all_layouts, plain_bursts, plain_homes, shapes_of, valid_among }
import ./sources { Scripted, chances_of, every_outcome }

fn shuffle(
  mode: Mode,
  ground: Ground,
  spans: [Span],
  gap: Gap,
  edit source: any Source,
) -> List<Span> {
  match mode {
    :within_stretch => shuffle_bursts_within(ground, spans, gap, edit source)
    :across_stretches => shuffle_bursts_across(ground, spans, gap, edit source, retries: 0)
  }
}

fn every_shuffle(mode: Mode, ground: Ground, spans: [Span], gap: Gap) -> List<List<Span>> {
  every_outcome((edit source) => shuffle(mode, ground, spans, gap, edit source))
}

test "two bursts in a short stretch have twelve layouts, with equal chances" {
  spans = [Span(0, 0, 1), Span(0, 2, 4), Span(0, 7, 9)]
  starts = [
    (0, 6),
    (0, 7),
    (0, 8),
    (1, 7),
    (1, 8),
    (2, 8),
    (4, 0),
    (5, 0),
    (5, 1),
    (6, 0),
    (6, 1),
    (6, 2),
  ]
  valid =
    starts.map(((a, b)) => [Span(0, a, a + 1), Span(0, a + 2, a + 4), Span(0, b, b + 2)].list())

  // Across stretches, there are also 7 × 3 ways for the bursts to pick the only one.
  (mode, ways) = each((Mode.within_stretch, 1), (Mode.across_stretches, 21))
  outcomes = every_shuffle(mode, Ground([Span(0, 0, 10)]), spans, 1)
  expect outcomes.size == 12 * ways
  for layout in valid { expect outcomes.count(outcome => outcome == layout) == ways }
}

type Short = Int where 1 <= it <= 2
type Lengths = List<Short> where it.size <= 4

test "within stretches, every placement that keeps the bursts is exactly as likely as any other" (
  lengths: Lengths,
  gap: SmallGap,
  seed: Int,
) {
  var rng = random.new(seed)
  stretches = [Span(0, -3, 5), Span(0, 5, 8)]
  layouts = all_layouts(stretches, lengths.map(length => Int(length)))
  spans = layouts[rng.below(layouts.size)]
  valid = all_burst_layouts(stretches, spans, gap, :within_stretch)
  outcomes = every_shuffle(:within_stretch, Ground(stretches), spans, gap)
  expect outcomes.size == valid.size and Set.of(outcomes) == Set.of(valid)
}

test "a shuffle has exactly the bursts that it was given" (
  samples: List<Sample>,
  gap: SmallGap,
  mode: Mode,
  seed: Int,
) {
  var rng = random.new(seed)

  // The last stretch could hold all the bursts, so one attempt is enough.
  ground = Ground([Span(0, -8, 25), Span(1, -8, 6), Span(1, 6, 90)], [Span(0, 3, 5)])
  stretches = ground.stretches()
  spans = valid_among(spans_of(samples), stretches)
  bursts = plain_bursts(stretches, spans, gap)
  layout = shuffle(mode, ground, spans, gap, edit rng)
  expect valid_among(layout, stretches) == layout
  expect Set.of(plain_bursts(stretches, layout, gap)) == Set.of(bursts)
  expect shapes_of(bursts, layout) == shapes_of(bursts, spans)
  expect mode is :across_stretches
    or plain_homes(stretches, layout) == plain_homes(stretches, spans)
}

test "a burst needs no margin from a stretch's end, or from a burst in a stretch that touches it" {
  ground = Ground([Span(0, 0, 4), Span(0, 4, 8)])
  spans = [Span(0, 0, 1), Span(0, 3, 4), Span(0, 4, 8)].list()
  swapped = [Span(0, 4, 5), Span(0, 7, 8), Span(0, 0, 4)].list()
  expect every_shuffle(:within_stretch, ground, spans, 2) == [spans]

  // The extents are equal, so there are two ways to deal out each pick of stretches.
  expect every_shuffle(:across_stretches, ground, spans, 2) == [swapped, spans, spans, swapped]
}

test "with the largest gap, a burst that fills the longest stretch stays where it is" {
  var rng = random.new(1)
  (ground, ends) = (Ground([Span(0, -far, far)]), [Span(0, -far, 1 - far), Span(0, far - 1, far)])
  expect shuffle(each(Mode.all), ground, ends, Int.max_value(), edit rng) == ends
}

test "two bursts that need the whole of the longest stretch between them can only swap ends" {
  (ground, ends) =
    (Ground([Span(0, -far, far)]), [Span(0, -far, 1 - far), Span(0, far - 1, far)].list())
  expect every_shuffle(:within_stretch, ground, ends, 2 * far - 3) == [ends.reversed(), ends]

  var rng = random.new(1)
  across = List.filled_by(40, _ => shuffle(:across_stretches, ground, ends, 2 * far - 3, edit rng))
  expect Set.of(across) == Set.of([ends.reversed(), ends])
}

test "across stretches, every layout can come up, and those that use them alike are equally likely" (
  lengths: Lengths,
  gap: SmallGap,
  seed: Int,
) {
  var rng = random.new(seed)
  stretches = [Span(0, 0, 6), Span(0, 6, 8), Span(1, 0, 3)]
  layouts = all_layouts(stretches, lengths.map(length => Int(length)))
  (ground, spans) = (Ground(stretches), layouts[rng.below(layouts.size)])
  extents = shapes_of(plain_bursts(stretches, spans, gap), spans).map(own => own[own.size - 1].1)

  // Ties between extents are only broken in one way. Those draws come after each burst's pick.
  ties = extents.size - Set.of(extents).size
  held = Map.of_pairs(List.filled_by(ties, i => (Size(extents.size + i), rng.below(1 << 40))))
  chances = chances_of((edit source) => {
    some(shuffle(:across_stretches, ground, spans, gap, edit source)) catch RetriesExhausted(_) {
      none
    }
  }, held)

  expect Set.of(chances.keys())
    == Set.of(all_burst_layouts(stretches, spans, gap, :across_stretches))

  var by_homes = Map<List<Span?>, F64>()
  for layout, chance in chances {
    expect by_homes.get_or_insert(plain_homes(stretches, layout), chance).is_near(chance, 1e-12)
  }
}

test "the longest extent picks first, and leaves the next its room less the gap and a unit" {
  ground = Ground([Span(0, 0, 100), Span(1, 0, 20)])
  var source = Scripted {}
  _ = shuffle_bursts_across(ground, [Span(0, 0, 5), Span(1, 0, 1), Span(1, 9, 10)], 8, edit source)

  // The extent of 10 takes the long stretch, which then has 81 units for the one of 5.
  expect source.limits[..2] == [91 + 11, 77 + 16]
}

test "bursts that are a layout may still run out of retries" {
  // Each attempt puts the longest burst in the longer stretch, which the other two need.
  ground = Ground([Span(0, 0, 6), Span(1, 0, 3)])
  spans = [Span(0, 0, 2), Span(0, 4, 6), Span(1, 0, 3)]
  var source = Scripted {}
  expect shuffle_bursts_across(ground, spans, 1, edit source, 7) fails RetriesExhausted {
    retries: 7,
  }

  expect source.limits.size == 2 * 8
  expect shuffle_bursts_across(ground, spans, 1, edit source) fails RetriesExhausted {
    retries: 100,
  }
}
