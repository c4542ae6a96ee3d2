// Where the random numbers come from. The package has none of its own.

import random

// A supply of random numbers. A `random.Rng` is one, and so can a type of the caller's be.
pub trait Source {
  // Returns a number from 0 to `n - 1`, each equally likely, where `n` is at least 1.
  below(edit self, n: Int) -> Int
}

pub random.Rng is Source {
  fn below(edit self, n: Int) -> Int {
    // It passes on one number of the generator's, which was drawn from the whole range.
    claim random.Rng.below.calls.size == 1
    claim every random.Rng.below(_, limit) returned number { limit == n and number == result }

    @below(n)
  }
}

// Asks for a number, and doesn't take the source's word that it's in range.
pub fn draw_below(edit source: any Source, n: Int) -> Int {
  require n >= 1
  claim 0 <= result < n

  number = source.below(n)
  if not (0 <= number < n) { panic("a Source gave {number} for a number below {n}") }
  number
}
