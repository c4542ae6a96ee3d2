import random
import scatter { Finding, Ground, Mode, OffGround, Overlapping, Span, TooLong, compare, merge }
import ../src/samples { Sample, spans_of, tight, two_tens, units_of }
import ./model { all_layouts, plain_totals }

fn two_tracks() -> Ground { Ground([Span(0, -8, 30), Span(1, -8, 30)], [Span(0, 3, 5)]) }

test "README.md's first example gives what it shows" {
  var rng = random.new(1)
  ground = Ground([Span(0, 0, 1000)], forbidden: [Span(0, 400, 500)])
  outages = [Span(0, 105, 120), Span(0, 610, 640), Span(0, 905, 920)]
  windows = [Span(0, 100, 130), Span(0, 600, 630), Span(0, 900, 930)]
  overlap = compare(ground, outages, windows, :within_stretch, edit rng).overlap
  expect overlap.observed == 50.0 and overlap.expected.to_fixed(1) == "7.1"
  expect overlap.p_high() == 0.001
}

test "the same random numbers give the same trials, which within stretches are the shuffles" (
  samples: List<Sample>,
  fixed: List<Sample>,
  mode: Mode,
  seed: Int,
) {
  (ground, targets) = (two_tracks(), spans_of(fixed))
  spans =
    merge(spans_of(samples.first_items(4))).filter(span => ground.find_stretch(span) is not none)
  var rng = random.new(seed), again = random.new(seed)
  found = compare(ground, spans, targets, mode, edit rng, trials: 5)
  expect found.observed == plain_totals(spans, targets) and found.trials.size == 5
  match mode {
    :within_stretch => for totals in found.trials {
      expect totals == plain_totals(scatter.shuffle_within(ground, spans, edit again), targets)
    }
    :across_stretches =>
      expect compare(ground, spans, targets, mode, edit again, trials: 5) == found
  }
}

test "the p-values come close to those from counting every layout" {
  (stretch, spans) = (Span(0, 0, 14), [Span(0, 2, 5), Span(0, 8, 10), Span(0, 13, 14)])
  targets = [Span(0, 3, 6), Span(0, 9, 10)]
  all = all_layouts([stretch], [3, 2, 1]).map(layout => plain_totals(layout, targets))
  var rng = random.new(1)
  found = compare(Ground([stretch]), spans, targets, each(Mode.all), edit rng, trials: 9999)
  distance = found.distance else panic("the track has targets")
  expect found.overlap.observed == 3.0 and found.hits.observed == 2.0 and distance.observed == 1.0

  // The standard error of each is at most 0.005.
  for (estimate, count) in [
    (found.overlap.p_high(), all.count(totals => totals.overlap >= 3)),
    (found.hits.p_high(), all.count(totals => totals.hits >= 2)),
    (distance.p_low(), all.count(totals => totals.distance <= 3)),
  ] {
    expect (estimate - F64(count) / F64(all.size)).abs() < 0.02
  }
}

test "spans that follow the targets stand out, and so do spans that avoid them" {
  ground = Ground([Span(0, 0, 1000)])
  targets = List.filled_by(20, i => Span(0, 50 * i, 50 * i + 20))
  var rng = random.new(1)
  mode = each(Mode.all)
  following = List.filled_by(20, i => Span(0, 50 * i + 5, 50 * i + 10))
  avoiding = List.filled_by(20, i => Span(0, 50 * i + 32, 50 * i + 37))
  expect compare(ground, following, targets, mode, edit rng, trials: 99).overlap.p_high() == 0.01
  expect compare(ground, avoiding, targets, mode, edit rng, trials: 99).overlap.p_low() == 0.01
}

test "spans that can't move, or no spans, are never a surprise" {
  var rng = random.new(1)
  whole = Span(0, 0, 10)
  spans = [whole].list().first_items(each(0, 1))
  found = compare(Ground([whole]), spans, [Span(0, 2, 4)], each(Mode.all), edit rng, trials: 9)
  expect found.overlap.p_high() == 1.0 and found.overlap.p_low() == 1.0
  expect found.overlap.deviation == 0.0 and (found.distance is none) == spans.is_empty()
}

test "observed spans that no trial could give are refused" {
  var rng = random.new(1)
  (ground, mode) = (two_tracks(), each(Mode.all))
  expect compare(ground, [Span(0, 0, 39)], [], mode, edit rng) fails TooLong { index: 0, .. }
  expect compare(ground, [Span(1, 2, 4), Span(0, 2, 4)], [], mode, edit rng) fails OffGround {
    index: 1,
  }

  doubled = [Span(1, 8, 12), Span(0, 8, 12), Span(1, 0, 9)]
  expect compare(ground, doubled, [], mode, edit rng) fails Overlapping { first: 0, second: 2 }
  expect merge(doubled) == [Span(0, 8, 12), Span(1, 0, 12)]
}

test "spans are refused exactly when two share a unit" (samples: List<Sample>) {
  var rng = random.new(1)
  spans = spans_of(samples.first_items(5))
  ground = Ground([Span(0, -8, 30), Span(1, -8, 30)])
  if Set.of(units_of(spans)).size < units_of(spans).size {
    expect compare(ground, spans, [], :within_stretch, edit rng, trials: 1) fails Overlapping { .. }
  } else {
    expect compare(ground, spans, [], :within_stretch, edit rng, trials: 1) succeeds
  }
}

test "there are 999 trials unless the caller says" {
  var rng = random.new(1)
  found = compare(two_tracks(), [Span(0, 8, 12)], [Span(0, 0, 9)], each(Mode.all), edit rng)
  expect found.trials.size == 999
  expect found.overlap.below + found.overlap.tied + found.overlap.above == 999
}

test "trials that all give the same overlap expect just that, with no deviation" {
  var rng = random.new(1)
  length = each(86_400_000_000_123, 31_536_000_123_456_789)  // A day and a year, in nanoseconds.
  whole = Span(0, 0, 2 * length)
  found = compare(Ground([whole]), [Span(0, 0, length)], [whole], :within_stretch, edit rng)
  expect found.overlap.tied == 999
  expect found.overlap.deviation == 0.0 and found.overlap.expected == found.overlap.observed
}

test "the deviation of the distance doesn't depend on how far off the target is" {
  (ground, spans) = (Ground([Span(0, 0, 10)]), [Span(0, 3, 4)])
  distant = each(1_800_000_000_000_000, 1_800_000_000_000_000_000)
  var deviations = List<F64>()
  for start in [10, distant] {
    var rng = random.new(1)
    found = compare(ground, spans, [Span(0, start, start + 1)], :within_stretch, edit rng)
    deviations.push(found.distance?.deviation else panic("the track has a target"))
  }

  expect (deviations[1] - deviations[0]).abs() < 1e-9
}

// There are 76 layouts, and 2 of them overlap by 10, so the exact p-value is 0.026.
test "two spans that fill one of two stretches are as rare as they are among all layouts" {
  var rng = random.new(1)
  (ground, spans) = (Ground(two_tens), [Span(0, 0, 5), Span(0, 5, 10)])
  found = compare(ground, spans, [Span(0, 0, 10)], :across_stretches, edit rng, trials: 9999)
  expect 0.018 <= found.overlap.p_high() <= 0.036
}

test "crowded ground gets an answer" {
  var rng = random.new(1)
  days = List.filled_by(250, d => Span(0, 1440 * d, 1440 * d + 480))
  mornings = days.map(day => Span(0, day.start, day.start + 240))
  spans = days.flat_map(day => [(0, 200), (200, 350), (350, 470)].map(((from, to)) => {
    Span(0, day.start + from, day.start + to)
  }))

  overlap = compare(Ground(days), spans, mornings, :across_stretches, edit rng).overlap
  expect overlap.observed == 60_000.0 and overlap.expected.is_near(58_750.0, 50.0)
  expect overlap.p_high() == 0.001
}

test "the only layout that there is can be compared" {
  var rng = random.new(1)
  spans = [Span(0, 0, 7), Span(1, 0, 3)]
  overlap = compare(Ground(spans), spans, [Span(1, 0, 3)], :across_stretches, edit rng).overlap
  expect overlap.observed == 3.0 and overlap.expected == 3.0 and overlap.deviation == 0.0
  expect overlap.p_high() == 1.0 and overlap.p_low() == 1.0
}

// Over all layouts, the first stretch has two spans or three, with 2.5 expected.
test "full stretches exchange spans that can't trade one at a time" {
  var rng = random.new(1)
  ground = Ground(two_tens)
  hits = compare(ground, tight, [Span(0, 0, 10)], :across_stretches, edit rng).hits
  expect hits.expected.is_near(2.5, 0.08) and hits.deviation.is_near(0.5, 0.01)
  expect hits.p_high() == 1.0 and hits.p_low().is_near(0.5, 0.08)
}

test "with no stretches and no spans, every trial ties at 0" {
  var rng = random.new(1)
  (ground, targets, mode) = (Ground([]), [Span(0, 0, 5)], each(Mode.all))
  plain = compare(ground, [], targets, mode, edit rng)
  as_bursts = scatter.compare_bursts(ground, [], 0, targets, mode, edit rng)
  nothing = Finding { observed: 0.0, expected: 0.0, deviation: 0.0, below: 0, tied: 999, above: 0 }
  expect nothing.p_high() == 1.0 and nothing.p_low() == 1.0
  expect as_bursts.burst_count == 0 and as_bursts.burst_hits == nothing
  for found in [plain, as_bursts.spans] {
    expect found.overlap == nothing and found.hits == nothing
    expect found.distance is none and found.worst_track is none
  }
}

test "only the finding on distance leaves out a trial whose span has no target on its track" {
  var rng = random.new(1)
  (ground, mode) = (Ground([Span(0, 0, 5), Span(1, 0, 5)]), each(Mode.all))
  found = compare(ground, [Span(0, 0, 5)], [Span(0, 8, 9)], mode, edit rng)
  distance = found.distance else panic("the track has a target")
  expect distance.observed == 3.0 and distance.expected == 3.0 and distance.deviation == 0.0
  expect distance.below == 0 and distance.above == 0 and found.overlap.tied == 999
  match mode {
    :within_stretch => expect distance.tied == 999
    :across_stretches => expect 420 <= distance.tied <= 580
  }
}
