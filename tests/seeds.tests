// Programs rely on what a seed gives, so these answers mustn't change by accident.

import random
import scatter { Gap, Ground, Mode, Span }
import ../test/any_gap { compare_pieces }

const stretches = [Span { track: 0, start: 0, end: 30 }, Span { track: 0, start: 40, end: 52 }]

const spans = [
  Span { track: 0, start: 41, end: 50 },
  Span { track: 0, start: 3, end: 8 },
  Span { track: 0, start: 8, end: 13 },
  Span { track: 0, start: 20, end: 21 },
]

test "a seed gives the same shuffles" {
  var rng = random.new(1)
  within = scatter.shuffle_within(Ground(stretches), spans, edit rng)
  across = scatter.shuffle_across(Ground(stretches), spans, edit rng)
  expect within.map(span => span.start) == [42, 10, 16, 8]
  expect across.map(span => span.start) == [6, 19, 24, 29]
}

// Returns the starts in three layouts whose lengths all differ, and then the next random number.
fn unequal_trace() -> List<Int> {
  var rng = random.new(1)
  ground = Ground(stretches)
  unequal = [Span(0, 20, 21), Span(0, 41, 50), Span(0, 3, 7), Span(0, 8, 14)]
  layouts = scatter.place(ground, [2, 7, 3], edit rng)
    + scatter.shuffle_across(ground, unequal, edit rng)
    + scatter.shuffle_bursts_across(ground, unequal, 1, edit rng)

  layouts.map(span => Int(span.start)) + [rng.below(1_000_000)]
}

expect unequal_trace() == [9, 16, 3, 13, 21, 46, 15, 0, 40, 10, 15, 463230]

test "a seed breaks the ties between equal lengths in the same way" {
  ground = Ground([Span(0, 0, 30), Span(1, 0, 20), Span(2, 0, 10)])
  equal = [Span(0, 0, 8), Span(1, 0, 8), Span(2, 0, 8), Span(0, 20, 23)]
  moved = [Span(0, 0, 8), Span(0, 11, 19), Span(1, 7, 15), Span(0, 26, 29)]
  var rng = random.new(1)
  expect scatter.shuffle_across(ground, equal, edit rng) == moved

  rng = random.new(1)
  expect scatter.place(ground, [8, 8, 8, 3], edit rng) == moved

  rng = random.new(1)
  expect scatter.shuffle_bursts_across(ground, equal, 2, edit rng)
    == [Span(0, 0, 8), Span(0, 14, 22), Span(1, 4, 12), Span(1, 16, 19)]
}

fn trial_overlaps(mode: Mode) -> List<i128> {
  var rng = random.new(1)
  found = scatter.compare(Ground(stretches), spans, spans, mode, edit rng, 12)
  found.trials.map(trial => trial.overlap)
}

test trial_overlaps {
  :within_stretch   => [13, 16, 9, 9, 11, 15, 15, 9, 16, 14, 10, 14]
  :across_stretches => [10, 9, 6, 14, 8, 11, 14, 10, 10, 13, 11, 11]
}

// Returns each trial's overlap and distance on three tracks, and then the next random number.
fn fleet_trace(mode: Mode, gap: Gap?) -> List<i128> {
  var rng = random.new(1)
  ground = Ground(List.filled_by(3, track => Span(track, 0, 60)))
  outages = spans.list() + [Span(1, 2, 9), Span(2, 30, 34), Span(2, 35, 40)]
  windows = [Span(0, 0, 20), Span(1, 5, 25), Span(2, 30, 50)]
  found = compare_pieces(ground, outages, gap, windows, mode, edit rng, 4).spans
  found.trials.flat_map(trial => [trial.overlap, trial.distance]) + [i128(rng.below(1_000_000))]
}

test fleet_trace {
  :within_stretch, none   => [1, 74, 10, 104, 11, 65, 14, 28, 751143]
  :across_stretches, none => [6, 107, 7, 46, 12, 68, 12, 54, 650052]
  :within_stretch, 1      => [14, 45, 18, 28, 9, 110, 5, 94, 463230]
  :across_stretches, 1    => [12, 54, 15, 41, 1, 122, 12, 21, 286397]
}

// Compares three long spans and twenty short ones across stretches, so that trades draft from
// several tiers. Returns the observed overlap, the trials below and above it, and their total.
fn mixed_trace(gap: Gap?) -> (i128, Size, Size, i128) {
  var rng = random.new(1)
  ground = Ground([Span(0, 0, 1000), Span(1, 0, 700), Span(2, 0, 500)])
  mixed = [Span(0, 0, 400), Span(0, 410, 710), Span(1, 0, 300)].list()
    + List.filled_by(20, i => Span(2, 10 * i, 10 * i + 2))

  targets = ground.stretches()[..1]
  found = compare_pieces(ground, mixed, gap, targets, :across_stretches, edit rng, 100).spans
  total = found.trials.sum(trial => trial.overlap)
  (found.observed.overlap, found.overlap.below, found.overlap.above, total)
}

test mixed_trace {
  none => (700, 71, 29, 49_950)
  3    => (700, 76, 24, 49_402)
}
