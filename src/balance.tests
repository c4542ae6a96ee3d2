// Checks that a random move keeps all valid layouts equally likely, as it does if it's as frequent
// as its reverse.

import random
import ../tests/model { spaced_layouts }
import ./checks { own_homes }
import ./ground { Ground }
import ./span { Length }

// How often the spans went from one list of homes to another.
pub type Moves = Map<(List<Size>, List<Size>), Int>

// Makes the move `runs` times, from equally likely layouts, if there are any.
pub fn count_moves(
  ground: Ground,
  lengths: [Length],
  spacing: Int,
  runs: Int,
  edit rng: random.Rng,
  move: fn([Size], edit random.Rng) -> List<Size>,
) -> Moves {
  var counts: Moves = Map()
  layouts = spaced_layouts(ground.stretches(), lengths.map(length => Int(length)), spacing)
  if layouts.is_empty() { return counts }

  for _ in 0..runs {
    homes = own_homes(ground, layouts[rng.below(layouts.size)])
    counts.increment((homes, move(homes, edit rng)))
  }

  counts
}

pub fn expect_balance(counts: Moves) {
  for (before, after), count in counts {
    // The limit is five standard deviations.
    reverse_count = counts.get((after, before)) else 0
    expect F64(count - reverse_count) <= 5.0 * F64(count + reverse_count).sqrt()
  }
}
