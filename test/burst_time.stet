// A comparison with a gap takes at most about twice as long as one without. It's slowest when every
// span is a burst by itself, and the room between them crowds the ground.

import random
import scatter { Ground, Mode, Span }

const allowed_slowdown = 2.5

fn main() -> u8 {
  var rng = random.new(1), is_slow = false
  spans = List.filled_by(1000, i => Span(0, 100 * i, 100 * i + 5))
  for (size, gap) in [(100_000, 0), (10_000, 80), (100, Int.max_value())] {
    ground = Ground(List.filled_by(100_000 / size, i => Span(0, size * i, size * i + size)))
    for mode in Mode.all {
      // The median of many pairs of short runs, so that a busy machine doesn't matter.
      slowdowns = List.filled_by(51, _ => {
        began = Clock.monotonic()
        _ = scatter.compare(ground, spans, spans, mode, edit rng, trials: 3)
        between = Clock.monotonic()
        _ = scatter.compare_bursts(ground, spans, gap, spans, mode, edit rng, trials: 3)
        (Clock.monotonic() - between).float_seconds() / (between - began).float_seconds()
      })

      slowdown = slowdowns.sorted()[25]
      Console.print("{mode}, stretches of {size}, gap {gap}: {slowdown.to_fixed(2)} times as long")
      if slowdown > allowed_slowdown { is_slow = true }
    }
  }

  if is_slow { 1 } else { 0 }
}
