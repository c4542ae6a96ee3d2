// On grounds of many shapes, layouts that came by pure luck mustn't look like patterns. A slight
// bias in the trials only shows with many spans, so these are too large to list their layouts.

import random
import scatter { Finding, Gap, Ground, Length, Mode, Span, Trials }
import ./any_gap { compare_pieces }
import ./luck { lucky_pieces }

const runs = 200

// Each level is given with the most runs that may reach it, which is five standard deviations up.
const limits = [(0.05, 25), (0.25, 80), (0.5, 135)]

// Returns short stretches, which are the targets, and a few long ones between them.
fn draw_ground(edit rng: random.Rng) -> (Ground, List<Span>) {
  (short, long) = (rng.between(8, 20), rng.between(50, 500))
  targets = List.filled_by(rng.between(30, 90), i => {
    Span(i % 2, 1000 * i, 1000 * i + rng.between(short / 2, short))
  })

  others = List.filled_by(1 + 600 / long, i => Span(i % 3, 1000 * i + 99, 1000 * i + 99 + long))
  (Ground(targets + others), targets)
}

data Kind { gap: Gap?, mode: Mode }

// Each extent is at most 8, so with this gap the units at its ends are one burst.
const gap = 6

fn lucky_findings(
  kind: Kind,
  ground: Ground,
  lengths: [Length],
  targets: [Span],
  trials: Trials,
  edit rng: random.Rng,
) -> List<Finding> {
  lucky = lucky_pieces(ground, lengths, kind.gap, edit rng)
  found = compare_pieces(ground, lucky, kind.gap, targets, kind.mode, edit rng, trials)
  if found.piece_count != lengths.size { panic("the pieces aren't those that were laid out") }

  spans = found.spans
  [spans.overlap, spans.hits, spans.distance else spans.hits, found.piece_hits]
}

fn main() -> u8 {
  var rng = random.new(1), is_wrong = false
  kinds = List.filled(12, Kind { gap: none, mode: :across_stretches })
    + List.filled(8, Kind { gap, mode: :across_stretches })
    + List.filled(4, Kind { gap, mode: :within_stretch })
  for shape, kind in kinds {
    (ground, targets) = draw_ground(edit rng)
    lengths = List.filled_by(rng.between(20, 80), _ => Length(rng.between(2, 8)))
    trials = [1, 3, 19, 59][shape % 4]
    var p_values = List.filled(8, List<F64>())
    for _ in 0..runs {
      for i, finding in lucky_findings(kind, ground, lengths, targets, trials, edit rng) {
        p_values[2 * i].push(finding.p_high())
        p_values[2 * i + 1].push(finding.p_low())
      }
    }

    for (level, limit) in limits {
      counts = p_values.map(own => own.count(p => p <= level))
      Console.print("shape {shape}, {trials} trials: p <= {level} in {counts} of {runs} runs")
      if counts.any(count => count > limit) { is_wrong = true }
    }
  }

  if is_wrong { 1 } else { 0 }
}
