// Compares a few long spans among thousands of short ones, where the exact answers are known.

import random
import scatter { Comparison, Ground, Span, compare, compare_bursts }
import ./ranges { check }

const target = Span { track: 0, start: 0, end: 1_000_000 }

// Returns a span of this length at each multiple of `step` that the long spans leave free.
fn short_spans(ground: Ground, long: [Span], step: Int, length: Int) -> List<Span> {
  ground.stretches()
    .flat_map(
      own => List.filled_by(own.end / step, i => Span(own.track, step * i, step * i + length))
    )
    .filter(span => not long.any(other => other.overlaps(span)))
}

// The mean is 90,455 and the deviation 180,321, or a little less with the bursts.
fn check_two_on_one_track(what: Str, found: Comparison) -> List<Bool> {
  worst = found.worst_track else panic("the spans overlap the target")
  [
    check("the mean, {what}", found.overlap.expected, 60_000.0, 125_000.0),
    check("the deviation, {what}", found.overlap.deviation, 150_000.0, 210_000.0),
    check("the p-value, {what}", found.overlap.p_high(), 0.0, 0.01),
    check("the worst track, {what}", F64(worst.track), 0.0, 0.0),
    check(
      "its mean over the whole's, {what}",
      worst.expected / found.overlap.expected,
      0.999999,
      1.000001,
    ),
    check("its p-value, {what}", worst.p_high(), 0.0, 0.02),
  ]
}

// Both long spans are on the first of ten tracks, which are 9% full.
fn two_on_one_track(edit rng: random.Rng) -> List<Bool> {
  ground = Ground(List.filled_by(10, track => Span(track, 0, 1_000_000)))
  long = [Span(0, 0, 450_000), Span(0, 450_000, 900_000)].list()
  short = short_spans(ground, long, 2000, 1)
  apart = long.map(span => Span(0, span.start, span.end - 1000))
  found = compare(ground, long + short, [target], :across_stretches, edit rng)
  as_bursts = compare_bursts(ground, apart + short, 10, [target], :across_stretches, edit rng)
  check_two_on_one_track("two spans on one track", found)
    + check_two_on_one_track("two bursts on one track", as_bursts.spans)
}

// Each of two tracks has a long span. The p-value is 0.123, and the deviation 148,204. The worst
// track's p-value is the same, unless the other track is a target too, which makes it 0.246.
fn one_on_each_track(edit rng: random.Rng) -> List<Bool> {
  ground = Ground([target, Span(1, 0, 1_000_000)])
  spans = [(0, 3150), (1, 2850)].flat_map(((track, count)) => {
    [Span(track, 0, 300_000)].list()
      + List.filled_by(count, i => Span(track, 300_000 + 200 * i, 300_001 + 200 * i))
  })

  found = compare(ground, spans, [target], :across_stretches, edit rng)
  worst = found.worst_track else panic("the spans overlap the target")
  both = compare(ground, spans, ground.stretches(), :across_stretches, edit rng)
  worst_of_both = both.worst_track else panic("the spans overlap the targets")
  [
    check("the p-value, one on each track", found.overlap.p_high(), 0.07, 0.19),
    check("the deviation, one on each track", found.overlap.deviation, 120_000.0, 175_000.0),
    check("the worst track's p-value, one on each track", worst.p_high(), 0.07, 0.19),
    check("the same, with both tracks as targets", worst_of_both.p_high(), 0.16, 0.34),
  ]
}

// The mean is 418,517, the deviation 159,935 and the p-value 0.0005.
fn three_on_unequal_tracks(edit rng: random.Rng) -> List<Bool> {
  ground = Ground([target, Span(1, 0, 800_000), Span(2, 0, 600_000)])
  long = [Span(0, 0, 400_000), Span(0, 400_000, 700_000), Span(0, 700_000, 900_000)].list()
  spans = long + short_spans(ground, long, 500, 20)
  found = compare(ground, spans, [target], :across_stretches, edit rng).overlap
  [
    check("the overlap, unequal tracks", found.observed, 904_000.0, 904_000.0),
    check("the mean, unequal tracks", found.expected, 370_000.0, 470_000.0),
    check("the deviation, unequal tracks", found.deviation, 130_000.0, 190_000.0),
    check("the p-value, unequal tracks", found.p_high(), 0.0, 0.01),
  ]
}

fn main() -> u8 {
  var rng = random.new(1)
  verdicts =
    two_on_one_track(edit rng) + one_on_each_track(edit rng) + three_on_unequal_tracks(edit rng)
  if verdicts.has(false) { 1 } else { 0 }
}
