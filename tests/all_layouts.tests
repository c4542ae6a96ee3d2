// Comparisons across stretches, on grounds that are small enough to list every valid layout.

import random
import scatter { Finding, Ground, Mode, Span, Totals, compare, compare_bursts }
import ../src/samples { SmallGap }
import ./model { all_burst_layouts, all_layouts, plain_burst_hits, plain_bursts, plain_totals }

type Small = Int where 1 <= it <= 4
type Lengths = List<Small> where 1 <= it.size <= 3
type StretchLength = Int where 1 <= it <= 7
type StretchLengths = List<StretchLength> where 2 <= it.size <= 4
type Statistic = overlap | hits | distance

// The stretches alternate between two tracks, and only the first track has targets.
fn stretches_of(sizes: StretchLengths) -> List<Span> {
  List.filled_by(sizes.size, i => Span(i % 2, 10 * i, 10 * i + sizes[i]))
}

const targets = [Span { track: 0, start: 0, end: 2 }, Span { track: 0, start: 23, end: 30 }]

fn Statistic.of(self, totals: Totals) -> F64? {
  match self {
    :overlap => F64(totals.overlap)
    :hits => F64(totals.hits)
    :distance => if totals.measured > 0 {
      F64(totals.distance) / F64(totals.measured)
    } else {
      none
    }
  }
}

fn Statistic.finding(self, found: scatter.Comparison) -> Finding? {
  match self {
    :overlap => found.overlap
    :hits => found.hits
    :distance => found.distance
  }
}

// `values` has the finding's statistic in each layout.
fn expect_close(finding: Finding, values: [F64]) {
  count = F64(values.size)
  mean = values.sum() / count
  deviation = (values.sum(value => (value - mean).powi(2)) / count).sqrt()
  range = (values.max() else mean) - (values.min() else mean)

  // For independent trials, this would be five standard errors or more.
  error = 2.5 / F64(finding.below + finding.tied + finding.above).sqrt()
  expect finding.p_high().is_near(F64(values.count(v => v >= finding.observed)) / count, error)
  expect finding.p_low().is_near(F64(values.count(v => v <= finding.observed)) / count, error)
  expect finding.expected.is_near(mean, error * range + 1e-9)
  expect finding.deviation.is_near(deviation, error * range + 1e-9)
}

// Each list has one kind of p-value, from this many runs.
fn expect_no_excess(p_values: [List<F64>], runs: Int) {
  for own in p_values {
    for eighths in 1..8 {
      // The limit is five standard deviations.
      level = F64(eighths) / 8.0
      limit = F64(runs) * level + 5.0 * (F64(runs) * level * (1.0 - level)).sqrt()
      expect F64(own.count(p => p <= level)) <= limit
    }
  }
}

test "with room to move, the findings are close to those over all layouts" (
  sizes: StretchLengths,
  lengths: Lengths,
  seed: Int,
) {
  // The last stretch could hold all the spans, so any layout can be reached from any other.
  stretches = stretches_of(sizes) + [Span(1, 50, 50 + lengths.sum())]
  layouts = all_layouts(stretches, lengths.map(length => Int(length)))
  all = layouts.map(layout => plain_totals(layout, targets))
  var rng = random.new(seed)
  pick = rng.below(layouts.size)
  found = compare(Ground(stretches), layouts[pick], targets, :across_stretches, edit rng, 2999)
  expect Set.of(all).has_all(Set.of(found.trials))
  for statistic in Statistic.all {
    finding = statistic.finding(found) else continue
    expect_close(finding, all.filter_map(totals => statistic.of(totals)))
  }
}

test "luck gives a p-value at or below any level no more often than that level" (
  sizes: StretchLengths,
  lengths: Lengths,
  seed: Int,
) {
  stretches = stretches_of(sizes)
  layouts = all_layouts(stretches, lengths.map(length => Int(length)))
  if layouts.is_empty() { return }

  var rng = random.new(seed), p_values = List.filled(2 * Statistic.all.size, List<F64>())
  (ground, trials, runs) = (Ground(stretches), 1 + rng.below(7), 600)
  for _ in 0..runs {
    // Callers often list their spans by position, which is how `merge` returns them.
    lucky = scatter.merge(layouts[rng.below(layouts.size)])
    found = compare(ground, lucky, targets, :across_stretches, edit rng, trials)
    for i, statistic in Statistic.all {
      finding = statistic.finding(found) else continue
      p_values[2 * i].push(finding.p_high())
      p_values[2 * i + 1].push(finding.p_low())
    }
  }

  expect_no_excess(p_values, runs)
}

test "with room to move, the findings on bursts are close to those over all their layouts" (
  sizes: StretchLengths,
  lengths: Lengths,
  gap: SmallGap,
  mode: Mode,
  seed: Int,
) {
  // The last stretch could hold all the bursts, so any layout can be reached from any other.
  stretches =
    stretches_of(sizes) + [Span(1, 50, 50 + lengths.sum() + (lengths.size - 1) * (gap + 1))]
  var rng = random.new(seed)
  unrelated = all_layouts(stretches, lengths.map(length => Int(length)))
  spans = unrelated[rng.below(unrelated.size)]
  bursts = plain_bursts(stretches, spans, gap)
  layouts = all_burst_layouts(stretches, spans, gap, mode)
  all = layouts.map(layout => plain_totals(layout, targets))
  found = compare_bursts(Ground(stretches), spans, gap, targets, mode, edit rng, 2999)
  expect Set.of(all).has_all(Set.of(found.spans.trials))
  expect_close(
    found.burst_hits,
    layouts.map(layout => F64(plain_burst_hits(bursts, layout, targets))),
  )
  for statistic in Statistic.all {
    finding = statistic.finding(found.spans) else continue
    expect_close(finding, all.filter_map(totals => statistic.of(totals)))
  }
}

test "bursts that fall by luck give a p-value at or below any level no more often than that level" (
  sizes: StretchLengths,
  lengths: Lengths,
  gap: SmallGap,
  mode: Mode,
  seed: Int,
) {
  stretches = stretches_of(sizes)
  unrelated = all_layouts(stretches, lengths.map(length => Int(length)))
  if unrelated.is_empty() { return }

  var rng = random.new(seed), p_values = List.filled(2 * (Statistic.all.size + 1), List<F64>())
  layouts = all_burst_layouts(stretches, unrelated[rng.below(unrelated.size)], gap, mode)
  (ground, trials, runs) = (Ground(stretches), 1 + rng.below(7), 600)
  for _ in 0..runs {
    lucky = scatter.merge(layouts[rng.below(layouts.size)])
    found = compare_bursts(ground, lucky, gap, targets, mode, edit rng, trials)
    findings =
      Statistic.all.map(statistic => statistic.finding(found.spans)) + [some(found.burst_hits)]
    for i, own in findings {
      finding = own else continue
      p_values[2 * i].push(finding.p_high())
      p_values[2 * i + 1].push(finding.p_low())
    }
  }

  expect_no_excess(p_values, runs)
}
