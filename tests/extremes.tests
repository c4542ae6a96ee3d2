import random
import scatter { Ground, Mode, Span }

// Generated spans lean toward the ends of their ranges, where a sum could overflow and panic.
test "spans of any size are shuffled and compared" (
  allowed: List<Span>,
  targets: List<Span>,
  mode: Mode,
  seed: Int,
) {
  var rng = random.new(seed)
  ground = Ground(allowed)

  spans = ground.stretches().map(own => Span { ..own, end: own.start + own.length().ceil_div(2) })
  found = scatter.compare(ground, spans, targets, mode, edit rng, trials: 3)
  for finding in [found.overlap, found.hits, found.distance else found.hits] {
    expect finding.below + finding.tied + finding.above > 0 and finding.deviation.is_finite()
    expect 0.0 < finding.p_high() <= 1.0 and 0.0 < finding.p_low() <= 1.0
  }
}

test "totals can be more than an Int holds" {
  var rng = random.new(1)
  far = (1 << 62) - 1
  tracks = List.filled_by(3, track => Span { track, start: -far, end: far })
  spans = tracks.map(track => Span { ..track, start: 0 })
  found = scatter.compare(Ground(tracks), spans, tracks, each(Mode.all), edit rng, trials: 9)
  expect found.observed.overlap == i128(far) * 3 and found.overlap.tied == 9
}
