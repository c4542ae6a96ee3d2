// Comparisons across stretches, on grounds that are small enough to list every valid layout.

import random
import scatter { Finding, Ground, Span, Totals, compare }
import ./model { all_layouts, plain_totals }

type Small = Int where 1 <= it <= 4
type Lengths = List<Small> where 1 <= it.size <= 3
type StretchLength = Int where 1 <= it <= 7
type StretchLengths = List<StretchLength> where 2 <= it.size <= 4
type Statistic = overlap | hits | distance

// The stretches alternate between two tracks, and only the first track has targets.
fn stretches_of(sizes: StretchLengths) -> List<Span> {
  List.filled_by(sizes.size, i => Span(i % 2, 10 * i, 10 * i + sizes[i]))
}

const targets = [Span { track: 0, start: 0, end: 2 }, Span { track: 0, start: 23, end: 30 }]

fn Statistic.of(self, totals: Totals) -> F64? {
  match self {
    :overlap => F64(totals.overlap)
    :hits => F64(totals.hits)
    :distance => if totals.measured > 0 {
      F64(totals.distance) / F64(totals.measured)
    } else {
      none
    }
  }
}

fn Statistic.finding(self, found: scatter.Comparison) -> Finding? {
  match self {
    :overlap => found.overlap
    :hits => found.hits
    :distance => found.distance
  }
}

test "with room to move, the findings are close to those over all layouts" (
  sizes: StretchLengths,
  lengths: Lengths,
  seed: Int,
) {
  // The last stretch could hold all the spans, so any layout can be reached from any other.
  stretches = stretches_of(sizes) + [Span(1, 50, 50 + lengths.sum())]
  layouts = all_layouts(stretches, lengths.map(length => Int(length)))
  all = layouts.map(layout => plain_totals(layout, targets))
  var rng = random.new(seed)
  pick = rng.below(layouts.size)
  found = compare(Ground(stretches), layouts[pick], targets, :across_stretches, edit rng, 2999)
  expect Set.of(all).has_all(Set.of(found.trials))
  for statistic in Statistic.all {
    finding = statistic.finding(found) else continue
    values = all.filter_map(totals => statistic.of(totals))
    count = F64(values.size)
    mean = values.sum() / count
    deviation = (values.sum(value => (value - mean).powi(2)) / count).sqrt()
    range = (values.max() else mean) - (values.min() else mean)

    // For independent trials, this would be five standard errors or more.
    error = 2.5 / F64(finding.below + finding.tied + finding.above).sqrt()
    expect finding.p_high().is_near(F64(values.count(v => v >= finding.observed)) / count, error)
    expect finding.p_low().is_near(F64(values.count(v => v <= finding.observed)) / count, error)
    expect finding.expected.is_near(mean, error * range + 1e-9)
    expect finding.deviation.is_near(deviation, error * range + 1e-9)
  }
}

test "luck gives a p-value at or below any level no more often than that level" (
  sizes: StretchLengths,
  lengths: Lengths,
  seed: Int,
) {
  stretches = stretches_of(sizes)
  layouts = all_layouts(stretches, lengths.map(length => Int(length)))
  if layouts.is_empty() { return }

  var rng = random.new(seed), p_values = List.filled(2 * Statistic.all.size, List<F64>())
  (ground, trials, runs) = (Ground(stretches), 1 + rng.below(7), 600)
  for _ in 0..runs {
    // Callers often list their spans by position, which is how `merge` returns them.
    lucky = scatter.merge(layouts[rng.below(layouts.size)])
    found = compare(ground, lucky, targets, :across_stretches, edit rng, trials)
    for i, statistic in Statistic.all {
      finding = statistic.finding(found) else continue
      p_values[2 * i].push(finding.p_high())
      p_values[2 * i + 1].push(finding.p_low())
    }
  }

  for own in p_values {
    for eighths in 1..8 {
      // The limit is five standard deviations.
      level = F64(eighths) / 8.0
      limit = F64(runs) * level + 5.0 * (F64(runs) * level * (1.0 - level)).sqrt()
      expect F64(own.count(p => p <= level)) <= limit
    }
  }
}
