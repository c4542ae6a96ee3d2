import random
import scatter { Ground, Mode, Span, compare_bursts }
import ../src/samples { Sample, SmallGap, far, spans_of }
import ./model { all_burst_layouts, plain_burst_hits, plain_bursts, plain_totals, valid_among }

test "the same random numbers give the same trials, which within stretches are the shuffles" (
  samples: List<Sample>,
  fixed: List<Sample>,
  gap: SmallGap,
  mode: Mode,
  seed: Int,
) {
  ground = Ground([Span(0, -8, 30), Span(1, -8, 30)], [Span(0, 3, 5)])
  (spans, targets) = (valid_among(spans_of(samples), ground.stretches()), spans_of(fixed))
  bursts = plain_bursts(ground.stretches(), spans, gap)
  var rng = random.new(seed), again = random.new(seed)
  found = compare_bursts(ground, spans, gap, targets, mode, edit rng, trials: 5)
  expect found.burst_count == bursts.size and found.spans.trials.size == 5
  expect found.spans.observed == plain_totals(spans, targets)
  expect found.burst_hits.observed == F64(plain_burst_hits(bursts, spans, targets))
  match mode {
    :within_stretch => for i, totals in found.spans.trials {
      layout = scatter.shuffle_bursts_within(ground, spans, gap, edit again)
      expect totals == plain_totals(layout, targets)
      expect found.trial_burst_hits[i] == plain_burst_hits(bursts, layout, targets)
    }
    :across_stretches =>
      expect compare_bursts(ground, spans, gap, targets, mode, edit again, trials: 5) == found
  }
}

test "a burst is measured by its spans, and never by the space between them" {
  var rng = random.new(1)
  (ground, spans) = (Ground([Span(0, 0, 10)]), [Span(0, 0, 2), Span(0, 8, 10)])
  (target, values) =
    each((Span(0, 3, 7), [0.0, 0.0, 0.0, 1.0]), (Span(0, 1, 9), [2.0, 2.0, 1.0, 0.0]))
  found = compare_bursts(ground, spans, 6, [target], each(Mode.all), edit rng)
  distance = found.spans.distance else panic("the track has a target")
  expect found.burst_count == 1
  for i, finding in [found.spans.overlap, found.spans.hits, found.burst_hits, distance] {
    expect finding.observed == values[i] and finding.deviation == 0.0 and finding.tied == 999
    expect finding.p_high() == 1.0 and finding.p_low() == 1.0
  }
}

test "bursts that have no other layout tie in every trial" {
  var rng = random.new(1)
  ground = Ground([Span(0, 0, 6), Span(0, 10, 13), Span(1, 0, 8)])
  spans = [Span(0, 0, 2), Span(0, 4, 6), Span(0, 10, 13), Span(1, 0, 1), Span(1, 2, 8)]
  (targets, mode) = ([Span(0, 1, 12), Span(1, 3, 8)], each(Mode.all))
  expect all_burst_layouts(ground.stretches(), spans, 2, mode) == [spans.list()]

  found = compare_bursts(ground, spans, 2, targets, mode, edit rng)
  distance = found.spans.distance else panic("the tracks have targets")
  expect found.burst_count == 3
  for (finding, value) in [
    (found.spans.overlap, 10.0),
    (found.spans.hits, 4.0),
    (found.burst_hits, 3.0),
    (distance, 0.4),
  ] {
    expect finding.observed == value and finding.tied == 999
  }

  worst = found.spans.worst_track else panic("the spans overlap the targets")
  expect worst.track == 0 and worst.overlap == 5 and worst.expected == 5.0 and worst.p_high() == 1.0
}

test "a burst that fills the longest stretch is compared with the largest gap" {
  var rng = random.new(1)
  (ground, ends) = (Ground([Span(0, -far, far)]), [Span(0, -far, 1 - far), Span(0, far - 1, far)])
  found = compare_bursts(ground, ends, Int.max_value(), ends, each(Mode.all), edit rng)
  expect found.burst_count == 1 and found.burst_hits.expected == 1.0
  expect found.spans.overlap.expected == 2.0
}

// This is README.md's example. The exact p-values are 111/911 for the overlap, and 289/911 for the
// burst hits.
test "one burst that meets a target is one coincidence" {
  var rng = random.new(1)
  (ground, targets) = (Ground([Span(0, 0, 1000)]), [Span(0, 100, 300)])
  spans = List.filled_by(5, i => Span(0, 100 + 20 * i, 110 + 20 * i))
  found = compare_bursts(ground, spans, 10, targets, :within_stretch, edit rng, 9999)
  expect found.burst_count == 1 and found.spans.overlap.observed == 50.0
  expect 0.105 <= found.spans.overlap.p_high() <= 0.14
  expect 0.295 <= found.burst_hits.p_high() <= 0.34

  unrelated = scatter.compare(ground, spans, targets, :within_stretch, edit rng, 9999)
  expect unrelated.overlap.p_high() <= 0.002
}

test "two bursts that share a stretch are as rare as they are among all layouts" {
  var rng = random.new(1)
  stretches = [Span(0, 0, 8), Span(1, 0, 4), Span(2, 0, 3)]
  (spans, targets) = ([Span(0, 0, 1), Span(0, 2, 4), Span(0, 6, 8)], stretches[..1])
  all = all_burst_layouts(stretches, spans, 1, :across_stretches)
  expect all.size == 36 and all.count(layout => plain_totals(layout, targets).overlap == 5) == 2

  found = compare_bursts(Ground(stretches), spans, 1, targets, :across_stretches, edit rng, 9999)
  expect 0.04 <= found.spans.overlap.p_high() <= 0.072
  expect 2.68 <= found.spans.overlap.expected <= 2.82
}

// This is README.md's example. On one track, the exact p-value is 181/981.
test "an incident counts once for each server, until its outages are merged on one track" {
  var rng = random.new(1)
  servers = List.filled_by(10, server => Span(server, 0, 1000))
  windows = List.filled_by(10, server => Span(server, 100, 300))
  outages = List.filled_by(10, server => Span(server, 100, 120))
  apart = compare_bursts(Ground(servers), outages, 60, windows, :within_stretch, edit rng, 9999)
  expect apart.burst_count == 10 and apart.spans.overlap.p_high() == 0.0001

  merged = scatter.merge(outages.map(outage => Span(0, outage.start, outage.end)))
  once =
    compare_bursts(Ground(servers[..1]), merged, 60, windows[..1], :within_stretch, edit rng, 9999)
  expect once.burst_count == 1 and 0.165 <= once.spans.overlap.p_high() <= 0.205
}
