// In a fleet whose outages came by pure luck, some server is still the worst. However many there
// are, and whether or not they're alike, it mustn't be flagged more often than the level says.

import random
import scatter { Gap, Ground, Length, Mode, Span }
import ./any_gap { compare_pieces }
import ./luck { lucky_pieces }

const runs = 400
const trials = 39

// Each level is given with the most runs that may reach it, which is four standard deviations up.
const limits = [(0.05, 37), (0.25, 134), (0.5, 240)]

// Each extent is at most 8, so with a gap of 6 the units at its ends are one burst.
const gaps: List<Gap?> = [none, 6]

fn main() -> u8 {
  var rng = random.new(1), is_wrong = false
  for (servers, spread) in [(3, 0), (20, 0), (20, 100)] {
    ground = Ground(List.filled_by(servers, i => Span(i, 0, 150 + rng.below(2 * spread + 1))))
    windows = List.filled_by(servers, i => Span(i, 10, 30 + rng.below(spread + 1)))
    lengths = List.filled_by(3 * servers, _ => Length(rng.between(2, 8)))
    for mode in Mode.all {
      for gap in gaps {
        var p_values = List<F64>()
        for _ in 0..runs {
          outages = lucky_pieces(ground, lengths, gap, edit rng)
          found = compare_pieces(ground, outages, gap, windows, mode, edit rng, trials)
          if found.spans.worst_track is some(worst) { p_values.push(worst.p_high()) }
        }

        Console.print("{servers} servers, spread {spread}, {mode}, bursts {gap is not none}:")
        for (level, limit) in limits {
          count = p_values.count(p => p <= level)
          Console.print("  p <= {level} in {count} of {runs} runs")
          if count > limit { is_wrong = true }
        }
      }
    }
  }

  if is_wrong { 1 } else { 0 }
}
