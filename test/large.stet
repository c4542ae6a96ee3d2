// Runs each call on 100,000 spans and as many stretches, where quadratic work would never finish.

import random
import scatter { Ground, Length, Mode, Span }

const count = 100_000

// The spans have to keep their lengths, stay on the ground and not overlap.
fn check(layout: [Span], lengths: [Length], ground: Ground) {
  is_valid = layout.map(span => span.length()) == lengths
    and layout.all(span => ground.find_stretch(span) is not none)
    and scatter.merge(layout).size == layout.size

  if not is_valid { panic("a layout is wrong") }
}

fn main() {
  var rng = random.new(1)
  lengths = List.filled_by(count, _ => Length(1 + rng.below(500)))
  whole = Span(0, 0, 1000 * count)
  holes = List.filled_by(count, i => Span { track: 0, start: 1000 * i, end: 1000 * i + 10 })
  for ground in [Ground([whole]), Ground([whole], holes)] {
    spans = scatter.place(ground, lengths, edit rng)
    check(spans, lengths, ground)
    check(scatter.shuffle_within(ground, spans, edit rng), lengths, ground)
    check(scatter.shuffle_across(ground, spans, edit rng), lengths, ground)

    // No trial can overlap the spans as much as they do themselves.
    for mode in Mode.all {
      found = scatter.compare(ground, spans, spans, mode, edit rng, trials: 3)
      if found.overlap.below != 3 { panic("a perfect match didn't stand out") }
    }
  }

  overlaps = scatter.measure(List.filled(count, whole), holes)
  if overlaps.any(near => near.overlap != 10 * count) { panic("an overlap is wrong") }
}
