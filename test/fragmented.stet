// Compares a few spans on ground that's cut into many stretches, as a genome is by its repeats.

import random
import scatter { Ground, Length, Span }

const count = 200_000

fn main() {
  var rng = random.new(1)
  holes = List.filled_by(count, i => Span(0, 1000 * i, 1000 * i + 1 + rng.below(900)))
  ground = Ground([Span(0, 0, 1000 * count)], holes)
  spans = scatter.place(ground, List.filled_by(100, _ => Length(1 + rng.below(500))), edit rng)

  began = Clock.monotonic()
  found = scatter.compare(ground, spans, spans, :across_stretches, edit rng)
  took = Clock.monotonic() - began
  if found.overlap.below != 999 { panic("a perfect match didn't stand out") }
  if took > 5s { panic("999 trials of 100 spans took {took}") }
}
