// Sets what was observed beside what chance gave in the trials.

import ./targets { Totals }
import ./tracks { WorstTrack }

// How one statistic compares with chance.
pub data Finding {
  observed: F64,
  expected: F64,   // The mean of the trials.
  deviation: F64,  // The standard deviation of the trials, dividing by their number.
  // These count the trials that gave less than the observed value, the same, and more.
  below: Size,
  tied: Size,
  above: Size,
}

pub data Comparison {
  // The number of units that overlap a target.
  overlap: Finding,
  // The number of spans that overlap a target.
  hits: Finding,
  // The mean distance to the nearest target, over the spans whose track has one. It leaves out a
  // trial with no such span, and is none if the observed spans or all of the trials have none.
  distance: Finding?,
  // The exact sums behind those, for a histogram or a statistic of the caller's own.
  observed: Totals,
  trials: List<Totals>,
  // The track with the most observed overlap, or none if no span overlaps a target.
  worst_track: WorstTrack?,
}

pub data BurstComparison {
  // The findings on overlap, hits and distance, which are those of the spans themselves.
  spans: Comparison,
  burst_count: Size,
  // The number of bursts that have a span that overlaps a target.
  burst_hits: Finding,
  // The exact counts behind that, with the trials in the order of `spans.trials`.
  observed_burst_hits: Size,
  trial_burst_hits: List<Size>,
}

// The p-value for "more than chance would give".
pub fn Finding.p_high(self) -> F64 {
  claim result == F64(1 + @tied + @above) / F64(1 + @below + @tied + @above)
  claim 0.0 < result <= 1.0

  @p_value(@above)
}

// The p-value for "less than chance would give".
pub fn Finding.p_low(self) -> F64 {
  claim result == F64(1 + @tied + @below) / F64(1 + @below + @tied + @above)
  claim 0.0 < result <= 1.0

  @p_value(@below)
}

// Ties count as just as extreme, and so does the observed layout itself. Without either, luck would
// pass for a pattern too often, and a few trials could give a p-value of 0.
fn Finding.p_value(self, beyond: Size) -> F64 {
  F64(beyond + @tied + 1) / F64(@below + @tied + @above + 1)
}

pub fn summarize(
  observed: Totals,
  take trials: List<Totals>,
  worst_track: WorstTrack?,
) -> Comparison {
  require not trials.is_empty()
  claim result.observed == observed and result.trials == old trials
  claim identical(result.worst_track, worst_track)
  claim result.counts_every_trial()

  distances = trials.filter_map(trial => mean_distance(trial))
  prove distances.size == trials.count(trial => trial.measured > 0)
  var distance: Finding? = none
  if mean_distance(observed) is some(mean) and not distances.is_empty() {
    proof means_count_alike(observed, mean, trials)
    distance = Finding.of(mean, distances)
  }

  Comparison {
    overlap: Finding.of(Ratio { sum: observed.overlap }, trials.map(trial => Ratio {
      sum: trial.overlap,
    })),
    hits: Finding.of(Ratio { sum: observed.hits }, trials.map(trial => Ratio { sum: trial.hits })),
    distance,
    observed,
    trials,
    worst_track,
  }
}

// Adds the finding on burst hits to those on the spans.
pub fn summarize_bursts(
  take spans: Comparison,
  burst_count: Size,
  observed_hits: Size,
  take trial_hits: List<Size>,
) -> BurstComparison {
  require not trial_hits.is_empty()
  proved require spans.counts_every_trial()
  claim identical(result.spans, old spans)
  claim result.burst_count == burst_count and result.counts_every_trial()
  claim result.observed_burst_hits == observed_hits and result.trial_burst_hits == old trial_hits

  BurstComparison {
    spans,
    burst_count,
    burst_hits: Finding.of(Ratio { sum: observed_hits }, trial_hits.map(sum => Ratio { sum })),
    observed_burst_hits: observed_hits,
    trial_burst_hits: trial_hits,
  }
}

// Values are compared as fractions, since rounding them to floats would make false ties.
data Ratio { sum: i128, count: Size = 1 } where count >= 1

// The numerator of `self - other`, over the product of their counts.
fn Ratio.excess(self, other: Ratio) -> i128 { @sum * other.count - other.sum * @count }

fn Ratio.is_below(self, other: Ratio) -> Bool { @excess(other) < 0 }
fn Ratio.minus(self, other: Ratio) -> F64 { F64(@excess(other)) / (F64(@count) * F64(other.count)) }
fn Ratio.float(self) -> F64 { F64(@sum) / F64(@count) }

fn mean_distance(totals: Totals) -> Ratio? {
  if totals.measured == 0 { none } else { Ratio { sum: totals.distance, count: totals.measured } }
}

fn Finding.of(observed: Ratio, trials: [Ratio]) -> Finding {
  require not trials.is_empty()
  claim result.below
    == trials.count(trial => trial.sum * observed.count < observed.sum * trial.count)
  claim result.above
    == trials.count(trial => trial.sum * observed.count > observed.sum * trial.count)
  claim result.below + result.tied + result.above == trials.size

  below = trials.count(trial => trial.is_below(observed))
  above = trials.count(trial => observed.is_below(trial))

  // The trials may differ by less than a float of their size can hold. So they're only rounded
  // after the first has been taken from each.
  offsets = trials.map(trial => trial.minus(trials[0]))
  mean_offset = offsets.sum() / F64(trials.size)
  variance = offsets.sum(offset => (offset - mean_offset).powi(2)) / F64(trials.size)
  Finding {
    observed: observed.float(),
    expected: trials[0].float() + mean_offset,
    deviation: variance.sqrt(),
    below,
    tied: trials.size - below - above,
    above,
  }
}

// Each finding counts the trials on either side of its observed statistic, and the rest as ties.
// Only the one on distance leaves any out, which are those that have no distance.
pub spec fn Comparison.counts_every_trial(self) -> Bool {
  seen = @observed
  measured = @trials.count(trial => trial.measured > 0)
  @overlap.below == @trials.count(trial => trial.overlap < seen.overlap)
    and @overlap.tied == @trials.count(trial => trial.overlap == seen.overlap)
    and @overlap.above == @trials.count(trial => trial.overlap > seen.overlap)
    and @hits.below == @trials.count(trial => trial.hits < seen.hits)
    and @hits.tied == @trials.count(trial => trial.hits == seen.hits)
    and @hits.above == @trials.count(trial => trial.hits > seen.hits)
    and (@distance is none) == (seen.measured == 0 or measured == 0)
    and if @distance is some(mean) {
      mean.below == @trials.count(trial => is_nearer(trial, seen))
        and mean.above == @trials.count(trial => is_nearer(seen, trial))
        and mean.below + mean.tied + mean.above == measured
    }
}

pub spec fn BurstComparison.counts_every_trial(self) -> Bool {
  @spans.counts_every_trial()
    and @burst_hits.below == @trial_burst_hits.count(hits => hits < @observed_burst_hits)
    and @burst_hits.tied == @trial_burst_hits.count(hits => hits == @observed_burst_hits)
    and @burst_hits.above == @trial_burst_hits.count(hits => hits > @observed_burst_hits)
}

// Whether both have a mean distance, and that of `a` is the smaller as an exact fraction.
spec fn is_nearer(a: Totals, b: Totals) -> Bool {
  a.measured > 0 and b.measured > 0 and a.distance * b.measured < b.distance * a.measured
}

// Counting among the mean distances is the same as counting among the trials that have one.
proof fn means_count_alike(seen: Totals, mean: Ratio, trials: [Totals]) {
  require mean.sum == seen.distance, mean.count == seen.measured

  spec means = trials.filter_map(trial => mean_distance(trial))
  claim means.count(other => other.sum * mean.count < mean.sum * other.count)
    == trials.count(trial => is_nearer(trial, seen))
  claim means.count(other => other.sum * mean.count > mean.sum * other.count)
    == trials.count(trial => is_nearer(seen, trial))

  if trials.size > 0 { means_count_alike(seen, mean, trials[..trials.size - 1]) }
}
