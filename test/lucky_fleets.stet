// In a fleet whose outages came by pure luck, some server is still the worst. However many there
// are, and whether or not they're alike, it mustn't be flagged more often than the level says.

import random
import scatter { Ground, Length, Mode, Span, WorstTrack, compare, compare_bursts }
import ./luck { lucky_bursts, lucky_layout }

const runs = 400
const trials = 39

// Each level is given with the most runs that may reach it, which is four standard deviations up.
const limits = [(0.05, 37), (0.25, 134), (0.5, 240)]

// Each extent is at most 8, so with this gap the units at its ends are one burst.
const gap = 6

fn lucky_worst(
  ground: Ground,
  lengths: [Length],
  windows: [Span],
  mode: Mode,
  has_bursts: Bool,
  edit rng: random.Rng,
) -> WorstTrack? {
  if has_bursts {
    outages = lucky_bursts(ground, lengths, gap, edit rng)
    compare_bursts(ground, outages, gap, windows, mode, edit rng, trials).spans.worst_track
  } else {
    outages = lucky_layout(ground, lengths, edit rng)
    compare(ground, outages, windows, mode, edit rng, trials).worst_track
  }
}

fn main() -> u8 {
  var rng = random.new(1), is_wrong = false
  for (servers, spread) in [(3, 0), (20, 0), (20, 100)] {
    ground = Ground(List.filled_by(servers, i => Span(i, 0, 150 + rng.below(2 * spread + 1))))
    windows = List.filled_by(servers, i => Span(i, 10, 30 + rng.below(spread + 1)))
    lengths = List.filled_by(3 * servers, _ => Length(rng.between(2, 8)))
    for mode in Mode.all {
      for has_bursts in [false, true] {
        var p_values = List<F64>()
        for _ in 0..runs {
          worst = lucky_worst(ground, lengths, windows, mode, has_bursts, edit rng) else continue
          p_values.push(worst.p_high())
        }

        Console.print("{servers} servers, spread {spread}, {mode}, bursts {has_bursts}:")
        for (level, limit) in limits {
          count = p_values.count(p => p <= level)
          Console.print("  p <= {level} in {count} of {runs} runs")
          if count > limit { is_wrong = true }
        }
      }
    }
  }

  if is_wrong { 1 } else { 0 }
}
