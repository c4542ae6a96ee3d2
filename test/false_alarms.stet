// On grounds of many shapes, layouts that came by pure luck mustn't look like patterns. A slight
// bias in the trials only shows with many spans, so these are too large to list their layouts.

import random
import scatter { Ground, Length, Span, compare }
import ./luck { lucky_layout }

const runs = 200

// Each level is given with the most runs that may reach it, which is five standard deviations up.
const limits = [(0.05, 25), (0.25, 80), (0.5, 135)]

// Returns short stretches, which are the targets, and a few long ones between them.
fn draw_ground(edit rng: random.Rng) -> (Ground, List<Span>) {
  (short, long) = (rng.between(8, 20), rng.between(50, 500))
  targets = List.filled_by(rng.between(30, 90), i => {
    Span(i % 2, 1000 * i, 1000 * i + rng.between(short / 2, short))
  })

  others = List.filled_by(1 + 600 / long, i => Span(i % 3, 1000 * i + 99, 1000 * i + 99 + long))
  (Ground(targets + others), targets)
}

fn main() -> u8 {
  var rng = random.new(1), is_wrong = false
  for shape in 0..12 {
    (ground, targets) = draw_ground(edit rng)
    lengths = List.filled_by(rng.between(20, 80), _ => Length(rng.between(2, 8)))
    trials = [1, 3, 19, 59][shape % 4]
    var p_values = List.filled(6, List<F64>())
    for _ in 0..runs {
      lucky = lucky_layout(ground, lengths, edit rng)
      found = compare(ground, lucky, targets, :across_stretches, edit rng, trials)
      for i, finding in [found.overlap, found.hits, found.distance else found.hits] {
        p_values[2 * i].push(finding.p_high())
        p_values[2 * i + 1].push(finding.p_low())
      }
    }

    for (level, limit) in limits {
      counts = p_values.map(own => own.count(p => p <= level))
      Console.print("shape {shape}, {trials} trials: p <= {level} in {counts} of {runs} runs")
      if counts.any(count => count > limit) { is_wrong = true }
    }
  }

  if is_wrong { 1 } else { 0 }
}
