// How many placements a stretch's spans have, which is what makes one choice of stretches likelier
// than another. With `free` units left over, n spans have (free + 1)(free + 2)…(free + n).

// What that number depends on. An empty stretch's padding counts as free, so that needs 64 bits.
pub data Crowding { free: u64, count: Size }

// The crowding with this many more units and spans, or none if the stretch would be overfull.
pub fn Crowding.plus(self, units: i128, count: Int) -> Crowding? {
  proved require @free - units <= u64.max_value() and 0 <= @count + count <= 1 << 56
  claim (result is none) == (units > @free)

  if units > @free { none } else { Crowding { free: u64(@free - units), count: @count + count } }
}

// Dividing each factor by this keeps the products in `log_of_few` well within a float's range, for
// any stretch.
const base = 1 << 32
const unit = 1.0 / F64(base)

// The logarithm of the factor by which the placements grow, if the crowding becomes `after`.
pub fn Crowding.log_growth(self, after: Crowding) -> F64 {
  after.log_placements() - @log_placements() + F64(after.count - @count) * F64(base).ln()
}

// From here on, the terms that `stirling_rest` leaves out come to less than 1e-13.
const stirling_from = 16

// The logarithm of the number of placements, over `base` to the power of the number of spans.
//
// `ln_gamma` is no use here. A stretch may have 2^62 free units, and the difference between two
// factorials of that size would be lost in rounding them.
fn Crowding.log_placements(self) -> F64 {
  if @count == 0 { return 0.0 }

  (free, count) = (F64(@free), F64(@count))
  if @count <= stirling_from { return log_of_few(free, @count) }
  if free >= 100.0 * count { return log_of_close(free, count) }
  if @free >= stirling_from { return log_of_many(free, count) }

  few = F64(stirling_from)
  log_of_few(free, stirling_from) + log_of_many(free + few, count - few)
}

// These return the logarithm of the product of the `count` numbers after `low`, each times `unit`.
fn log_of_few(low: F64, count: Size) -> F64 {
  var product = 1.0
  for i in 1..=count { product *= (low + F64(i)) * unit }
  product.ln()
}

// If they're within 1% of each other, a short series about the middle one is as good, and faster.
fn log_of_close(low: F64, count: F64) -> F64 {
  middle = low + (count + 1.0) / 2.0
  (square, scale) = (count * count, 1.0 / (middle * middle))
  spread = (square - 1.0) * scale * (1.0 / 24.0 + (3.0 * square - 7.0) * scale * (1.0 / 960.0))
  count * ((middle * unit).ln() - spread)
}

fn log_of_many(low: F64, count: F64) -> F64 {
  high = low + count
  (low + 0.5) * (count / low).log1p()
    + count * ((high * unit).ln() - 1.0)
    + (stirling_rest(high) - stirling_rest(low))
}

// What ln(x!) has beyond Stirling's (x + 1/2) ln(x) - x + ln(2π) / 2.
fn stirling_rest(x: F64) -> F64 {
  inverse = 1.0 / x
  square = inverse * inverse
  inverse
    * (1.0 / 12.0 - square * (1.0 / 360.0 - square * (1.0 / 1260.0 - square * (1.0 / 1680.0))))
}
