import random
import scatter { Gap, Ground, Mode, Span }
import ../src/samples { far, tight, two_tens }

// Generated spans lean toward the ends of their ranges, where a sum could overflow and panic.
test "spans of any size are shuffled and compared" (
  allowed: List<Span>,
  targets: List<Span>,
  mode: Mode,
  seed: Int,
) {
  var rng = random.new(seed)
  ground = Ground(allowed)

  spans = ground.stretches().map(own => Span { ..own, end: own.start + own.length().ceil_div(2) })
  found = scatter.compare(ground, spans, targets, mode, edit rng, trials: 3)
  for finding in [found.overlap, found.hits, found.distance else found.hits] {
    expect finding.below + finding.tied + finding.above > 0 and finding.deviation.is_finite()
    expect 0.0 < finding.p_high() <= 1.0 and 0.0 < finding.p_low() <= 1.0
  }
}

test "bursts of any size are compared, with any gap" (
  allowed: List<Span>,
  targets: List<Span>,
  gap: Gap,
  mode: Mode,
  seed: Int,
) {
  var rng = random.new(seed)
  ground = Ground(allowed)
  ends = ground.stretches().flat_map(own => {
    [Span { ..own, end: own.start + 1 }, Span { ..own, start: own.end - 1 }]
  })

  found = scatter.compare_bursts(ground, scatter.merge(ends), gap, targets, mode, edit rng, 3)
  expect found.burst_count == ground.stretches().sum(own => 1 + Int(own.length() - 2 > gap))
  expect found.burst_hits.below + found.burst_hits.tied + found.burst_hits.above == 3
}

test "totals can be more than an Int holds" {
  var rng = random.new(1)
  tracks = List.filled_by(3, track => Span { track, start: -far, end: far })
  spans = tracks.map(track => Span { ..track, start: 0 })
  found = scatter.compare(Ground(tracks), spans, tracks, each(Mode.all), edit rng, trials: 9)
  expect found.observed.overlap == i128(far) * 3 and found.overlap.tied == 9
}

// In fifths of a stretch, there's room for 1 × 1 of the two spans' starts in either stretch, and
// for 3 × 3 either way apart. So both are on the target in 1 layout of 20.
test "the p-values across stretches are right for the longest stretches too" {
  var rng = random.new(1)
  (fifth, start) = (each(1_000_000, Int.max_value() / 5 - 1), -far)
  stretches = List.filled_by(2, track => Span(track, start, start + 5 * fifth))
  spans = List.filled_by(2, i => Span(0, start + 2 * fifth * i, start + 2 * fifth * (i + 1)))
  found =
    scatter.compare(Ground(stretches), spans, stretches[..1], :across_stretches, edit rng, 9999)
  expect found.hits.p_high().is_near(0.05, 0.01)
}

// No two bursts can share a stretch. The stretches' lengths are as 4, 2 and 1, so the pairs of them
// have layouts as 8, 4 and 2, and the shortest has a burst in 6 of 14.
test "the p-values across stretches are right with the largest gap too" {
  var rng = random.new(1)
  (unit, start) = (each(1, 1000, Int.max_value() / 4), -far)
  stretches = List.filled_by(3, track => Span(track, start, start + (unit << track)))
  spans = List.filled_by(2, track => Span(track, start, start + 1))
  (ground, gap) = (Ground(stretches), Int.max_value())
  found =
    scatter.compare_bursts(ground, spans, gap, stretches[..1], :across_stretches, edit rng, 9999)
  expect found.burst_hits.p_high().is_near(6.0 / 14.0, 0.025)
}

// Gives the least number that it may, or the greatest.
type Stuck { is_high: Bool }

Stuck is scatter.Source {
  fn below(edit self, n: Int) -> Int {
    if @is_high { n - 1 } else { 0 }
  }
}

test "a comparison succeeds whatever numbers the source gives" {
  var source = Stuck { is_high: each(false, true) }
  ground = Ground(two_tens)
  found = scatter.compare(ground, tight, [Span(0, 0, 10)], each(Mode.all), edit source, trials: 9)
  expect found.overlap.tied == 9
}
