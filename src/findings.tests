test "a finding counts the trials on each side, and ties on both" {
  trials = [2, 4, 4, 4, 5, 5, 7, 9].map(n => Totals { overlap: n, hits: n / 4 })
  found = summarize(Totals { overlap: 7, hits: 0 }, trials, none)
  expect found.overlap
    == Finding { observed: 7.0, expected: 5.0, deviation: 2.0, below: 6, tied: 1, above: 1 }
  expect found.overlap.p_high() == 3.0 / 9.0 and found.overlap.p_low() == 8.0 / 9.0
  expect found.hits.p_high() == 1.0 and found.hits.p_low() == 2.0 / 9.0
}

test "a p-value is never 0" {
  expect summarize(Totals { overlap: 9 }, [Totals {}], none).overlap.p_high() == 0.5
}

test "distances are compared as means, leaving out a trial that has none" {
  trials = [Totals { distance: 10, measured: 4 }, Totals {}, Totals { distance: 3, measured: 1 }]
  distance = summarize(Totals { distance: 5, measured: 2 }, trials, none).distance
  expect distance
    == Finding { observed: 2.5, expected: 2.75, deviation: 0.25, below: 0, tied: 1, above: 1 }
}

test "there is no finding on distance without one on both sides" {
  near = Totals { distance: 3, measured: 1 }
  expect summarize(Totals {}, [near], none).distance is none
  expect summarize(near, [Totals {}], none).distance is none
}

test "sums that round to the same float don't tie" {
  found = summarize(Totals { overlap: 1 << 60 }, [Totals { overlap: (1 << 60) + 1 }], none)
  expect found.overlap.above == 1
}

type Hits = Size where it <= 50
type Distance = Int where 0 <= it <= 1000
type Copies = Int where 1 <= it <= 400

// Takes the variance as the mean square less the squared mean, which the package doesn't.
fn expect_summary(finding: Finding, observed: F64, values: [F64]) {
  mean = values.sum() / F64(values.size)
  variance = values.sum(value => value * value) / F64(values.size) - mean * mean
  expect finding.observed == observed and (finding.expected - mean).abs() < 1e-6
  expect finding.deviation >= 0.0 and (finding.deviation.powi(2) - variance).abs() < 1e-3
}

fn totals_of(hits: Hits, distance: Distance, measured: Hits) -> Totals {
  Totals { overlap: 3 * hits + distance % 7, hits, distance, measured }
}

test "each finding has the mean and the deviation of all its own trials" (
  seen: (Hits, Distance, Hits),
  runs: List<(Hits, Distance, Hits, Copies)>,
) {
  observed = totals_of(seen.0, seen.1, seen.2)
  var trials = [Totals {}].list()
  for (hits, distance, measured, copies) in runs {
    trials.grow_by(copies, totals_of(hits, distance, measured))
  }

  found = summarize(observed, trials, none)
  expect_summary(found.overlap, F64(observed.overlap), trials.map(trial => F64(trial.overlap)))
  expect_summary(found.hits, F64(observed.hits), trials.map(trial => F64(trial.hits)))
  if found.distance is some(distance) {
    means = trials
      .filter(trial => trial.measured > 0)
      .map(trial => F64(trial.distance) / F64(trial.measured))
    expect_summary(distance, F64(observed.distance) / F64(observed.measured), means)
  }
}

type Shift = Int where 0 <= it <= 62

// Adding the same amount to every trial adds it to the mean, and leaves the deviation as it was.
test "a finding is as accurate for large values as for small ones" (
  first: (Hits, Distance, Hits),
  runs: List<(Hits, Distance, Hits, Copies)>,
  shift: Shift,
) {
  amount = i128(Int.max_value() >> shift)
  var small = [totals_of(first.0, first.1, first.2)].list()
  for (hits, distance, measured, copies) in runs {
    small.grow_by(copies, totals_of(hits, distance, measured))
  }

  large = small.map(trial => Totals {
    ..trial,
    overlap: trial.overlap + amount,
    distance: trial.distance + amount * trial.measured,
  })

  (before, after) = (summarize(small[0], small, none), summarize(large[0], large, none))
  for (was, now) in [
    (before.overlap, after.overlap),
    (before.distance else before.overlap, after.distance else after.overlap),
  ] {
    expect now.expected.is_near(was.expected + F64(amount), 1e-9 + F64(amount) * 1e-15)
    expect now.deviation.is_near(was.deviation, 1e-9)
    expect (now.deviation == 0.0) == (now.below + now.above == 0)
  }
}
