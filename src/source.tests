test "a generator gives the same numbers as a source that it gives by itself" (seed: Int) {
  var source = random.new(seed), alone = random.new(seed)
  for n in [1, 2, 101, 2001, (1 << 32) + 1, 1 << 62, Int.max_value()] {
    for _ in 0..20 { expect draw_below(edit source, n) == alone.below(n) }
  }
}
