// The proof that the stretches use up the draws one after another.

part of layout

// Each home is there once, in the order of their first spans.
spec fn is_turn_order(order: [Int], homes: [Int]) -> Bool {
  (every home in homes { order.has(home) }) and every j in 0..order.size {
    every i in 0..j { turn_of(homes, order[i]) < turn_of(homes, order[j]) }
  }
}

spec fn have_had_turns(
  layout: [Span],
  stretches: [Span],
  homes: [Int],
  done: [Int],
  draws: [Draw],
  spacing: Spacing,
) -> Bool {
  opaque

  draws.size == homes.count(home => done.has(home))
    and every home in done { had_its_turn(layout, stretches, homes, home, draws, spacing) }
}

proof fn no_turns_yet(layout: [Span], stretches: [Span], homes: [Int], spacing: Spacing) {
  claim have_had_turns(layout, stretches, homes, [], [], spacing)
}

// One more stretch has its turn, which leaves the earlier ones as they were.
proof fn takes_its_turn(
  before: [Span],
  after: [Span],
  stretches: [Span],
  homes: [Int],
  order: [Int],
  turns: Int,
  made: [Draw],
  own_draws: [Draw],
  spacing: Spacing,
) {
  require is_turn_order(order, homes), 0 <= turns < order.size

  spec home = order[turns]

  require before.size == homes.size, after.size == homes.size, 0 <= home < stretches.size
  require every i in 0..homes.size { homes[i] == home or after[i] == before[i] }
  require have_had_turns(before, stretches, homes, order[..turns], made, spacing)
  require is_drawn_in(spans_at(after, homes, home), stretches[home], own_draws, spacing)

  claim have_had_turns(after, stretches, homes, order[..turns + 1], made + own_draws, spacing)

  unfold have_had_turns(before, stretches, homes, order[..turns], made, spacing)
  unfold have_had_turns(after, stretches, homes, order[..turns + 1], made + own_draws, spacing)
  count_same(
    homes,
    other => order[..turns].has(other),
    other => turn_of(homes, other) < turn_of(homes, home),
  )
  prove not order[..turns].has(home)
  prove homes.count(other => order[..turns + 1].has(other))
    == homes.count(other => order[..turns].has(other)) + homes.count(other => other == home)
  prove (made + own_draws)[made.size..made.size + own_draws.size] == own_draws
  prove had_its_turn(after, stretches, homes, home, made + own_draws, spacing)
  prove every other in order[..turns] {
    had_its_turn(after, stretches, homes, other, made + own_draws, spacing)
  } by {
    prove spans_at(after, homes, other) == spans_at(before, homes, other)
  }
}

proof fn all_turns_are_taken(
  layout: [Span],
  stretches: [Span],
  homes: [Size],
  order: [Int],
  draws: [Draw],
  spacing: Spacing,
) {
  require are_in_order(stretches), are_at_home(layout, stretches, homes)
  require is_turn_order(order, homes),
    have_had_turns(layout, stretches, homes, order, draws, spacing)
  claim is_drawn(layout, stretches, draws, spacing)

  prove homes_of(layout, stretches) == homes
}
