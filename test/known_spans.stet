// Compares spans across stretches, where the answers over all valid layouts are known.

import random
import scatter { Comparison, Finding, Ground, Span }
import ./ranges { check }

// With its own generator, a case can't change the answers of the others.
fn compare_across(stretches: [Span], spans: [Span], targets: [Span]) -> Comparison {
  var rng = random.new(1)
  scatter.compare(Ground(stretches), spans, targets, :across_stretches, edit rng)
}

// Of 600 spans, `hits` are in the 1,000 short stretches that are the targets, and the rest are in
// one long stretch.
fn hits_given(hits: Size) -> Finding {
  short = List.filled_by(1000, i => Span(1, 20 * i, 20 * i + 15))
  spans = List.filled_by(hits, i => Span(1, 20 * i, 20 * i + 10))
    + List.filled_by(600 - hits, i => Span(0, 20 * i, 20 * i + 10))

  compare_across(short + [Span(0, 0, 15_000)], spans, short).hits
}

// Over all layouts of those spans, hits have a mean of 217.55 and a deviation of 9.79.
fn long_and_short() -> List<Bool> {
  (ordinary, few, many, all) = (hits_given(218), hits_given(183), hits_given(253), hits_given(600))
  [
    check("the high p-value of 218 hits", ordinary.p_high(), 0.3, 0.75),
    check("the low p-value of 218 hits", ordinary.p_low(), 0.3, 0.75),
    check("the mean, given 218 hits", ordinary.expected, 213.0, 222.0),
    check("the deviation, given 218 hits", ordinary.deviation, 8.5, 11.0),
    check("the low p-value of 183 hits", few.p_low(), 0.0, 0.01),
    check("the mean, given 183 hits", few.expected, 213.0, 222.0),
    check("the high p-value of 253 hits", many.p_high(), 0.0, 0.01),
    check("the mean, given 253 hits", many.expected, 213.0, 222.0),
    check("the mean, given 600 hits", all.expected, 213.0, 222.0),
    check("the deviation, given 600 hits", all.deviation, 8.5, 11.0),
  ]
}

// All 1,000 spans are in slots that just fit them, where luck would put 1.0 ± 1.0.
fn all_in_slots() -> List<Bool> {
  slots = List.filled_by(100_000, i => Span(1, 20 * i, 20 * i + 10))
  hits = compare_across(slots + [Span(0, 0, 100_000_000)], slots[..1000], slots).hits
  [
    check("the mean in slots", hits.expected, 0.85, 1.15),
    check("the deviation in slots", hits.deviation, 0.85, 1.15),
  ]
}

// Spans of 50,000 units in all are in one of two equal stretches, so luck would put half there.
// Most of that is one span, which can only leave if hundreds of short ones make way.
fn one_long_among_many() -> List<Bool> {
  (first, second) = (Span(0, 0, 100_000), Span(1, 0, 100_000))
  spans = List.filled_by(2000, i => Span(0, 10 * i, 10 * i + 10)) + [Span(0, 20_000, 50_000)]
  overlap = compare_across([first, second], spans, [first]).overlap
  [check("the mean with a long span", overlap.expected, 22_500.0, 27_500.0)]
}

// One span fills a huge stretch. The other 1,000 fill a tenth of the equal stretches that are left,
// where luck would put 100.
fn beside_a_full_stretch() -> List<Bool> {
  (huge, small) =
    (Span(0, 0, 1 << 40), List.filled_by(100, i => Span(1, 1000 * i, 1000 * i + 1000)))
  spans = List.filled_by(1000, i => Span(1, 10 * i, 10 * i + 10)) + [huge]
  hits = compare_across(small + [huge], spans, small[..10]).hits
  [check("the mean beside a full stretch", hits.expected, 97.0, 103.0)]
}

fn main() -> u8 {
  verdicts = long_and_short() + all_in_slots() + one_long_among_many() + beside_a_full_stretch()
  if verdicts.has(false) { 1 } else { 0 }
}
