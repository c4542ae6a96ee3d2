// Where the random numbers come from. The package has none of its own.

import random

// A number that a source gave, and the limit that it was asked to stay below.
pub spec data Draw { limit: Int, number: Int }

// A supply of random numbers. A `random.Rng` is one, and so can a type of the caller's be.
pub trait Source {
  // Returns a number from 0 to `n - 1`, each equally likely.
  below(edit self, n: Int) -> Int
    require n >= 1
    claim if Self.records_draws() {
      @recorded_draws() == (old self).recorded_draws() + [Draw { limit: n, number: result }]
    }

  // These let a claim say what a source was asked for, and a caller's source leaves them out. Code
  // can't read them, so a call does just the same with a source that keeps no record.
  internal spec records_draws() -> Bool { false }
  internal spec recorded_draws(self) -> List<Draw> { [] }
}

pub random.Rng is Source {
  fn below(edit self, n: Int) -> Int {
    // It passes on one number of the generator's, which was drawn from the whole range.
    claim random.Rng.below.calls.size == 1
    claim every random.Rng.below(_, limit) returned number { limit == n and number == result }

    @below(n)
  }
}

// Asks for a number, and doesn't take the source's word that it's in range.
pub fn draw_below(edit source: any Source, n: Int) -> Int {
  require n >= 1
  claim 0 <= result < n
  claim if is_recorded(source) {
    draws_of(source) == draws_of(old source) + [Draw { limit: n, number: result }]
  }

  number = source.below(n)
  if not (0 <= number < n) { panic("a Source gave {number} for a number below {n}") }
  number
}

// Many long tracks can have more places than an Int can count, as with years in nanoseconds. Those
// take the remainder of 124 random bits, whose bias is under 2^-29 even for 2^32 stretches.
pub fn draw_wide(edit source: any Source, n: i128) -> i128 {
  proved require n >= 1
  claim 0 <= result < n
  claim draws_of(old source).is_prefix_of(draws_of(source))
  claim if is_recorded(source) { draws_since(old source, source).size >= 1 }

  if Int.of(n) is some(narrow) { return draw_below(edit source, narrow) }
  high = draw_below(edit source, 1 << 62)
  low = draw_below(edit source, 1 << 62)
  (i128(high) * (1 << 62) + low) % n
}

// Returns a number that's above 0 and at most 1, so that it has a logarithm.
pub fn draw_fraction(edit source: any Source) -> F64 {
  claim draws_of(old source).is_prefix_of(draws_of(source))

  F64(draw_below(edit source, 1 << 53) + 1) / F64(1 << 53)
}

pub spec fn is_recorded<S: Source>(_source: S) -> Bool { S.records_draws() }

// Every draw so far, in order, if the source keeps a record.
pub spec fn draws_of<S: Source>(source: S) -> List<Draw> {
  if S.records_draws() { source.recorded_draws() } else { [] }
}

// The draws that a source has made since it was `earlier`.
pub spec fn draws_since<S: Source>(earlier: S, source: S) -> List<Draw> {
  draws_of(source)[min(draws_of(earlier).size, draws_of(source).size)..]
}

// Any source, with a record of its draws. Nothing runs this. It shows that the claims about
// recorded sources apply to every sequence of numbers that a source could give.
pub type Recorded<S: Source> { inner: S, draws: ProofOnly<List<Draw>> }

pub Recorded<S> is Source {
  fn below(edit self, n: Int) -> Int {
    number = @inner.below(n)
    @draws = proof_only(@draws + [Draw { limit: n, number }])
    number
  }

  spec fn records_draws() -> Bool { true }
  spec fn recorded_draws(self) -> List<Draw> { @draws }
}
