// Where spans have room to move, the findings across stretches are close to the exact ones, however
// their lengths are mixed. This draws mixes for two stretches, whose layouts can still be counted.

import random
import scatter { Finding, Ground, Length, Span }
import ./any_gap { compare_pieces, gap_for }
import ./ranges { check }

data Kind { length: Length, count: Size }

// The spans in the first stretch, and the logarithm of the ways to pick them.
data Split { units: Int = 0, count: Int = 0, log_ways: F64 = 0.0 }

// A few long spans, up to two kinds of middling ones, and many short ones.
fn draw_kinds(edit rng: random.Rng) -> List<Kind> {
  long_count = rng.between(2, 3)
  var kinds = List.filled_by(long_count, _ => {
    Kind { length: rng.between(500_000, 1_000_000) / long_count, count: 1 }
  })

  for _ in 0..rng.between(0, 2) {
    count = rng.between(2, 6)
    kinds.push(Kind { length: rng.between(20_000, 150_000) / count, count })
  }

  kinds + [Kind { length: 1 << rng.below(6), count: rng.between(4000, 6000) }]
}

fn log_factorial(n: Int) -> F64 { F64(n + 1).ln_gamma() }

fn splits_of(kinds: [Kind]) -> List<Split> {
  var splits: List<Split> = [Split {}]
  for kind in kinds {
    splits = splits.flat_map(split => List.filled_by(kind.count + 1, n => Split {
      units: split.units + n * kind.length,
      count: split.count + n,
      log_ways: split.log_ways
        + log_factorial(kind.count)
        - log_factorial(n)
        - log_factorial(kind.count - n),
    }))
  }

  splits
}

fn log_placements(stretch: Span, units: Int, count: Int, spacing: Int) -> F64? {
  free = stretch.length() - units - (count - 1) * spacing
  if free < 0 { none } else { log_factorial(free + count) - log_factorial(free) }
}

// Returns each number of units that the first stretch may hold, with its share of the layouts.
fn exact_chances(stretches: [Span], kinds: [Kind], spacing: Int) -> List<(F64, F64)> {
  (units, count) = (kinds.sum(kind => kind.count * kind.length), kinds.sum(kind => Int(kind.count)))
  logs = splits_of(kinds).filter_map(split => {
    first = try log_placements(stretches[0], split.units, split.count, spacing)
    second = try log_placements(stretches[1], units - split.units, count - split.count, spacing)
    some((F64(split.units), split.log_ways + first + second))
  })

  most = logs.map(own => own.1).max() else panic("the spans have a layout")
  total = logs.sum(own => (own.1 - most).exp())
  logs.map(own => (own.0, (own.1 - most).exp() / total))
}

fn check_finding(what: Str, found: Finding, chances: [(F64, F64)]) -> List<Bool> {
  mean = chances.sum(((units, chance)) => chance * units)
  deviation = chances.sum(((units, chance)) => chance * (units - mean).powi(2)).sqrt()
  p_high = chances.sum(((units, chance)) => if units >= found.observed { chance } else { 0.0 })
  [
    check("the mean, {what}", found.expected, mean - 0.3 * deviation, mean + 0.3 * deviation),
    check("the deviation, {what}", found.deviation, 0.8 * deviation, 1.2 * deviation),
    check("the p-value, {what}", found.p_high(), p_high - 0.12, p_high + 0.12),
  ]
}

// Returns a layout with at least `spacing` units between its spans.
fn draw_layout(ground: Ground, kinds: [Kind], spacing: Int, edit rng: random.Rng) -> List<Span> {
  longer = Ground(ground.stretches().map(own => Span(own.track, 0, own.end + spacing)))
  lengths = kinds.flat_map(kind => List.filled(kind.count, Length(kind.length + spacing)))
  scatter.place(longer, lengths, edit rng).map(own => Span(own.track, own.start, own.end - spacing))
}

fn main() -> u8 {
  var rng = random.new(1), verdicts = List<Bool>()
  for mix in 0..10 {
    ground = Ground(List.filled_by(2, track => Span(track, 0, rng.between(800_000, 1_300_000))))
    (kinds, target) = (draw_kinds(edit rng), ground.stretches()[..1])
    spacing = if mix % 2 == 0 { 0 } else { rng.between(1, 20) }
    spans = draw_layout(ground, kinds, spacing, edit rng)

    // With its own generator, a comparison can't change the mixes that come after it.
    var source = random.new(mix)
    gap = gap_for(spacing)
    found = compare_pieces(ground, spans, gap, target, :across_stretches, edit source, 999).spans
    exact = exact_chances(ground.stretches(), kinds, spacing)
    verdicts += check_finding("mix {mix}", found.overlap, exact)
  }

  if verdicts.has(false) { 1 } else { 0 }
}
