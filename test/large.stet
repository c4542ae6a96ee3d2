// Runs each call on 100,000 spans and as many stretches, where quadratic work would never finish.

import random
import scatter { Gap, Ground, Length, Mode, Span }

const count = 100_000

// The spans have to keep their lengths, stay on the ground and not overlap.
fn check(layout: [Span], lengths: [Length], ground: Ground) {
  is_valid = layout.map(span => span.length()) == lengths
    and layout.all(span => ground.find_stretch(span) is not none)
    and scatter.merge(layout).size == layout.size

  if not is_valid { panic("a layout is wrong") }
}

fn check_bursts(ground: Ground, spans: [Span], gap: Gap, edit rng: random.Rng) {
  bursts = Set.of(scatter.list_bursts(ground, spans, gap))
  within = scatter.shuffle_bursts_within(ground, spans, gap, edit rng)
  for layout in [within, scatter.shuffle_bursts_across(ground, spans, gap, edit rng)] {
    check(layout, spans.map(span => span.length()), ground)
    if Set.of(scatter.list_bursts(ground, layout, gap)) != bursts { panic("the bursts changed") }
  }

  // A burst that's nearly as long as its stretch may well land where it was.
  for mode in Mode.all {
    found = scatter.compare_bursts(ground, spans, gap, spans, mode, edit rng, trials: 3)
    if found.observed_burst_hits != bursts.size { panic("a burst didn't hit itself") }
    if bursts.size > 1 and found.spans.overlap.below != 3 {
      panic("a perfect match didn't stand out")
    }
  }
}

fn main() {
  var rng = random.new(1)
  lengths = List.filled_by(count, _ => Length(1 + rng.below(500)))
  whole = Span(0, 0, 1000 * count)
  holes = List.filled_by(count, i => Span { track: 0, start: 1000 * i, end: 1000 * i + 10 })
  for ground in [Ground([whole]), Ground([whole], holes)] {
    spans = scatter.place(ground, lengths, edit rng)
    check(spans, lengths, ground)
    check(scatter.shuffle_within(ground, spans, edit rng), lengths, ground)
    check(scatter.shuffle_across(ground, spans, edit rng), lengths, ground)

    // No trial can overlap the spans as much as they do themselves.
    for mode in Mode.all {
      found = scatter.compare(ground, spans, spans, mode, edit rng, trials: 3)
      if found.overlap.below != 3 { panic("a perfect match didn't stand out") }
    }

    for gap in [0, 300, Int.max_value()] { check_bursts(ground, spans, gap, edit rng) }
  }

  overlaps = scatter.measure(List.filled(count, whole), holes)
  if overlaps.any(near => near.overlap != 10 * count) { panic("an overlap is wrong") }
}
