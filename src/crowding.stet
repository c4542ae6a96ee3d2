// How many placements a stretch's spans have, which is what makes one choice of stretches likelier
// than another. With `free` units left over, n spans have (free + 1)(free + 2)…(free + n).

import ./span { Length }

// What that number depends on: the stretch's length, its free units and its number of spans.
pub data Crowding { size: Length, free: Int, count: Size }

// Returns none if spans that are `load` long in all would overfill the stretch.
pub fn Crowding.of(size: Length, load: i128, count: Size) -> Crowding? {
  if load <= size { Crowding { size, free: Int(size - load), count } } else { none }
}

// From here on, the terms that `stirling_rest` leaves out come to less than 1e-13.
const stirling_from = 16

// The logarithm of the number of placements, as a share of `size` to the power of `count`.
//
// `ln_gamma` is no use here. A stretch may have 2^62 free units, and the difference between two
// factorials of that size would be lost in rounding them.
pub fn Crowding.log_share(self) -> F64 {
  (size, free) = (F64(@size), F64(@free))
  plain = if @count <= stirling_from {
    @count
  } else if @free < stirling_from {
    stirling_from
  } else {
    0
  }

  var share = 1.0
  for i in 1..=plain { share *= (free + F64(i)) / size }
  if plain == @count { return share.ln() }

  // The other factors are those above `low`, up to `high`.
  rest = F64(@count - plain)
  (low, high) = (free + F64(plain), free + F64(@count))
  (low + 0.5) * (rest / low).log1p()
    + rest * ((high / size).ln() - 1.0)
    + (stirling_rest(high) - stirling_rest(low))
    + share.ln()
}

// What ln(x!) has beyond Stirling's (x + 1/2) ln(x) - x + ln(2π) / 2.
fn stirling_rest(x: F64) -> F64 {
  inverse = 1.0 / x
  square = inverse * inverse
  inverse * (1.0 / 12.0 - square * (1.0 / 360.0 - square * (1.0 / 1260.0 - square / 1680.0)))
}
