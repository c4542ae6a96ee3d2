// A comparison with a burst gap or without, for the scripts and tests that try both.

import random
import scatter { Comparison, Finding, Gap, Ground, Mode, Span, Trials }

// A piece is a burst if there's a gap, and otherwise a span.
pub data Found { spans: Comparison, piece_count: Size, piece_hits: Finding }

pub fn compare_pieces(
  ground: Ground,
  spans: [Span],
  gap: Gap?,
  targets: [Span],
  mode: Mode,
  edit rng: random.Rng,
  trials: Trials,
) -> Found {
  if gap is some(units) {
    found = scatter.compare_bursts(ground, spans, units, targets, mode, edit rng, trials)
    Found { spans: found.spans, piece_count: found.burst_count, piece_hits: found.burst_hits }
  } else {
    found = scatter.compare(ground, spans, targets, mode, edit rng, trials)
    Found { spans: found, piece_count: spans.size, piece_hits: found.hits }
  }
}

// The gap that keeps pieces at least this many units apart. They may touch if there's none.
pub fn gap_for(spacing: Int) -> Gap? { Gap.of(spacing - 1) }
