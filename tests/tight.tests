// Comparisons across stretches that are too full for spans to move one at a time.

import random
import scatter { Ground, Span, compare }

const two_pairs = [
  Span { track: 0, start: 0, end: 170 },
  Span { track: 0, start: 170, end: 340 },
  Span { track: 1, start: 0, end: 320 },
  Span { track: 1, start: 320, end: 480 },
]

test "an even chance isn't called a pattern" {
  var rng = random.new(1)
  ground = Ground([Span(0, 0, 480), Span(1, 0, 480)])
  found = compare(ground, two_pairs, [Span(0, 0, 340)], :across_stretches, edit rng, 9999)
  expect 0.42 <= found.overlap.p_high() <= 0.58
  expect found.worst_track is some(worst) and 0.42 <= worst.p_high() <= 0.58
  expect 285.0 <= found.overlap.expected <= 302.0
}

test "one more unit makes the fuller pair three times as likely to have that stretch" {
  var rng = random.new(1)
  ground = Ground([Span(0, 0, 481), Span(1, 0, 480)])
  found = compare(ground, two_pairs, [Span(0, 0, 340)], :across_stretches, edit rng, 9999)
  expect 0.2 <= found.overlap.p_high() <= 0.3
  expect 308.0 <= found.overlap.expected <= 324.0
}

test "an overlap that's unusually low isn't called high" {
  var rng = random.new(1)
  ground = Ground(List.filled_by(100, track => Span(track, 0, 480)))
  spans = List.filled_by(50, i => i).flat_map(i => {
    [Span(i, 30, 200), Span(i, 230, 400), Span(50 + i, 0, 320), Span(50 + i, 320, 480)]
  })

  targets = List.filled_by(50, track => Span(track, 0, 340))
  found = compare(ground, spans, targets, :across_stretches, edit rng).overlap
  expect found.observed == 14_000.0 and 14_550.0 <= found.expected <= 14_780.0
  expect found.p_high() >= 0.95 and found.p_low() <= 0.05
}

// This is README.md's example of the limit on tight ground. Track 0 is full in 143 layouts of 146.
test "two pairs don't change places if that would leave a third span behind" {
  var rng = random.new(1)
  (ground, spans) =
    (Ground([Span(0, 0, 480), Span(1, 0, 980)]), two_pairs.list() + [Span(1, 480, 980)])
  found = compare(ground, spans, [Span(0, 0, 340)], :across_stretches, edit rng)
  expect found.overlap.p_high() <= 0.003
}
