import ../tests/sources { Scripted }

test "a generator gives the same numbers as a source that it gives by itself" (seed: Int) {
  var source = random.new(seed), alone = random.new(seed)
  for n in [1, 2, 101, 2001, (1 << 32) + 1, 1 << 62, Int.max_value()] {
    for _ in 0..20 { expect draw_below(edit source, n) == alone.below(n) }
  }
}

type Bits = Int where 0 <= it < 1 << 62

test "a number that's too large for an Int is made of 124 random bits, which all count" (
  high: Bits,
  low: Bits,
) {
  n = each(i128(1) << 63, (i128(3) << 62) + 1, (i128(1) << 95) - 1)
  var source = Scripted { script: [high, low] }
  expect draw_wide(edit source, n) == ((i128(high) << 62) | i128(low)) % n
  expect source.limits == [1 << 62, 1 << 62]
}

test "the largest number that fits an Int takes one draw" {
  var source = Scripted { script: [Int.max_value() - 1] }
  expect draw_wide(edit source, Int.max_value()) == Int.max_value() - 1
  expect source.limits == [Int.max_value()]
}

test "a fraction may be 1, and is never 0" {
  var source = Scripted { script: [0, (1 << 53) - 1] }
  expect draw_fraction(edit source) == F64.epsilon() / 2.0
  expect draw_fraction(edit source) == 1.0
}
