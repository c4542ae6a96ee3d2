// Two stretches exchange all their spans or bursts as often as luck would, whatever lies beside
// them. This draws pairs that are so full that there are just two ways to share the spans.

import random
import scatter { Ground, Span }
import ./any_gap { compare_pieces, gap_for }
import ./ranges { check }

// The other stretches are too short, or are filled by a longer span, or hold so many spans that
// luck would almost never squeeze those into the pair's.
type Others = absent | too_short | filled | reluctant

// Returns `count` equal spans that run from 0 up to `end`, with `spacing` between them.
fn packed(track: Int, count: Size, end: Int, spacing: Int) -> List<Span> {
  step = (end + spacing) / count
  List.filled_by(count, i => Span(track, step * i, step * (i + 1) - spacing))
}

fn placements(free: Int, count: Int) -> F64 {
  var product = 1.0
  for i in 1..=count { product *= F64(free + i) }
  product
}

fn check_pair(others: Others, spacing: Int, edit rng: random.Rng) -> Bool {
  // Track 0 has `count` spans, and track 1 has one more. No part of either is as long as a part of
  // the other, or of 13 that are as long in all.
  count = rng.between(2, 7)
  end = count * (count + 1) * 13_000_000 - spacing
  free = [rng.below(4), rng.below(4)]
  var stretches = List.filled_by(2, track => Span(track, 0, end + free[track]))
  var spans = packed(0, count, end, spacing) + packed(1, count + 1, end, spacing)
  for track in 2..100 {
    match others {
      :absent => {}
      :too_short => stretches.push(Span(track, 0, 1_000_000))
      :filled => {
        stretches.push(Span(track, 0, track * end))
        spans.push(Span(track, 0, track * end))
      }
      :reluctant => {
        stretches.push(Span(track, 0, end + 100_000))
        spans += packed(track, 13, end - 13, spacing)
      }
    }
  }

  (ground, target, gap) = (Ground(stretches), stretches[..1], gap_for(spacing))
  found = compare_pieces(ground, spans, gap, target, :across_stretches, edit rng, 2999).piece_hits

  kept = placements(free[0], count) * placements(free[1], count + 1)
  exchanged = placements(free[0], count + 1) * placements(free[1], count)
  exact = kept / (kept + exchanged)
  check("the share kept, {others}, spacing {spacing}", found.p_low(), exact - 0.1, exact + 0.1)
}

fn main() -> u8 {
  var rng = random.new(1), verdicts = List<Bool>()
  for others in Others.all {
    for spacing in [0, 0, 1, 5000] { verdicts.push(check_pair(others, spacing, edit rng)) }
  }

  if verdicts.has(false) { 1 } else { 0 }
}
