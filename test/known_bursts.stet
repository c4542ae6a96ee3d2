// Compares bursts across stretches, where the answers over all their layouts are known.

import random
import scatter { Finding, Gap, Ground, Span, compare_bursts }
import ./ranges { check }

// With its own generator, a case can't change the answers of the others.
fn burst_hits(stretches: [Span], spans: [Span], gap: Gap, targets: [Span]) -> Finding {
  var rng = random.new(1)
  compare_bursts(Ground(stretches), spans, gap, targets, :across_stretches, edit rng).burst_hits
}

// Of 600 bursts, `hits` are in the 1,000 short stretches that are the targets, and the rest are in
// one long stretch.
fn hits_given(hits: Size) -> Finding {
  short = List.filled_by(1000, i => Span(1, 20 * i, 20 * i + 11))
  starts = List.filled_by(hits, i => (1, 20 * i)) + List.filled_by(600 - hits, i => (0, 20 * i))
  spans = starts.flat_map(((track, at)) => [Span(track, at, at + 1), Span(track, at + 4, at + 6)])
  burst_hits(short + [Span(0, 0, 14_996)], spans, 3, short)
}

// Those bursts and stretches are 4 shorter than the spans and stretches of this case in
// known_spans.stet. As they must be 4 apart, the layouts match one to one, so burst hits also have
// a mean of 217.55 and a deviation of 9.79.
fn long_and_short() -> List<Bool> {
  (ordinary, all) = (hits_given(218), hits_given(600))
  [
    check("the high p-value of 218 burst hits", ordinary.p_high(), 0.3, 0.75),
    check("the mean, given 218 burst hits", ordinary.expected, 213.0, 222.0),
    check("the mean, given 600 burst hits", all.expected, 213.0, 222.0),
    check("the deviation, given 600 burst hits", all.deviation, 8.5, 11.0),
  ]
}

// The gap lets a stretch hold only one of the 200 bursts. None is in the 100 long stretches, where
// luck would put 92.40 ± 2.56.
fn one_burst_to_a_stretch() -> List<Bool> {
  long = List.filled_by(100, i => Span(0, 1000 * i, 1000 * i + 1000))
  short = List.filled_by(1000, i => Span(1, 10 * i, 10 * i + 10))
  spans = short[..200].map(own => Span { ..own, end: own.start + 1 })
  hits = burst_hits(long + short, spans, 1000, long)
  [
    check("the mean with one burst to a stretch", hits.expected, 91.4, 93.4),
    check("the deviation with one burst to a stretch", hits.deviation, 2.2, 3.2),
  ]
}

// One short burst fills a huge stretch, by the gap alone. The other 100 are in a tenth of the equal
// stretches that are left, where luck would put 10.
fn beside_a_stretch_that_the_gap_fills() -> List<Bool> {
  (huge, small) = (Span(0, 0, 1 << 40), List.filled_by(1000, i => Span(1, 10 * i, 10 * i + 10)))
  spans = List.filled_by(100, i => Span(1, 10 * i, 10 * i + 1)) + [Span(0, 0, 1)]
  hits = burst_hits(small + [huge], spans, 1 << 40, small[..100])
  [check("the mean beside a stretch that the gap fills", hits.expected, 9.3, 10.7)]
}

fn main() -> u8 {
  verdicts = long_and_short() + one_burst_to_a_stretch() + beside_a_stretch_that_the_gap_fills()
  if verdicts.has(false) { 1 } else { 0 }
}
