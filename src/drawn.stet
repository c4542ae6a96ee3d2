// How a layout follows from the random numbers, and why that gives each placement an equal chance.
// This is only used by claims.

import ./arrange { arranged, every_placement_is_reached, no_placement_is_reached_twice, unarranged }
import ./source { Draw }
import ./spacing { Spacing, are_spaced_in, pad, padded }
import ./span { Span, lengths_of }

// The stretches take turns, in the order of their first spans, and each has draws of its own.
pub spec fn is_drawn(layout: [Span], stretches: [Span], draws: [Draw], spacing: Spacing) -> Bool {
  homes = homes_of(layout, stretches)
  draws.size == layout.size
    and every home in homes { had_its_turn(layout, stretches, homes, home, draws, spacing) }
}

// At least one draw for each span picks the stretches, and fresh ones then give the places there.
pub spec fn is_picked_and_drawn(
  layout: [Span],
  stretches: [Span],
  draws: [Draw],
  spacing: Spacing,
) -> Bool {
  draws.size >= 2 * layout.size
    and is_drawn(layout, stretches, draws[draws.size - layout.size..], spacing)
}

// The spans with this home lie where its share of the draws says.
pub spec fn had_its_turn(
  layout: [Span],
  stretches: [Span],
  homes: [Int],
  home: Int,
  draws: [Draw],
  spacing: Spacing,
) -> Bool {
  own = spans_at(layout, homes, home)
  from = draws_before(homes, home)
  0 <= home < stretches.size
    and from + own.size <= draws.size
    and is_drawn_in(own, stretches[home], draws[from..from + own.size], spacing)
}

// There is one draw for each span, over the whole of its range, and the spans lie where those say.
pub spec fn is_drawn_in(spans: [Span], stretch: Span, draws: [Draw], spacing: Spacing) -> Bool {
  (room, needs) = (pad(stretch.length(), spacing), padded(lengths_of(spans), spacing))
  slack = room - needs.sum()
  draws.size == spans.size
    and (every i, draw in draws {
      draw.limit == slack + i + 1 and 0 <= draw.number < draw.limit
    })
    and offsets_in(spans, stretch) == arranged(room, needs, numbers_of(draws))
}

// The index of the stretch that each span lies in, or -1.
pub spec fn homes_of(layout: [Span], stretches: [Span]) -> List<Int> {
  layout.map(span => stretches.find_where(stretch => stretch.contains(span)) else -1)
}

// The indexes of the spans that have this home, in order.
pub spec fn members_of(homes: [Int], home: Int) -> List<Int> {
  claim every i in result { has_home(homes, i, home) }
  claim result.size == homes.count(other => other == home)

  range_list(0, homes.size).filter(i => has_home(homes, i, home))
}

pub spec fn has_home(homes: [Int], i: Int, home: Int) -> Bool {
  0 <= i < homes.size and homes[i] == home
}

pub spec fn spans_at(layout: [Span], homes: [Int], home: Int) -> List<Span> {
  if layout.size == homes.size { members_of(homes, home).map(i => layout[i]) } else { [] }
}

pub spec fn turn_of(homes: [Int], home: Int) -> Int { homes.find(home) else homes.size }

// The number of spans whose stretch has an earlier turn.
pub spec fn draws_before(homes: [Int], home: Int) -> Int {
  homes.count(other => turn_of(homes, other) < turn_of(homes, home))
}

pub spec fn offsets_in(spans: [Span], stretch: Span) -> List<Int> {
  spans.map(span => span.start - stretch.start)
}

pub spec fn numbers_of(draws: [Draw]) -> List<Int> { draws.map(draw => draw.number) }

spec fn is_valid_in(spans: [Span], stretch: Span, spacing: Spacing) -> Bool {
  are_spaced_in(spans, stretch, spacing) and every span in spans { stretch.contains(span) }
}

// Every valid placement comes from some draws.
pub proof fn every_placement_can_be_drawn(spans: [Span], stretch: Span, spacing: Spacing) {
  require is_valid_in(spans, stretch, spacing)
  claim is_drawn_in(spans, stretch, draws_for(spans, stretch, spacing), spacing)

  every_placement_is_reached(
    pad(stretch.length(), spacing),
    padded(lengths_of(spans), spacing),
    offsets_in(spans, stretch),
  )
}

// Two placements of the same lengths are drawn over the same ranges, and are the same just if their
// draws are. So with fair numbers, each has a chance of one in the product of those ranges.
pub proof fn placements_are_equally_likely(
  stretch: Span,
  a: [Span],
  a_draws: [Draw],
  b: [Span],
  b_draws: [Draw],
  spacing: Spacing,
) {
  require is_valid_in(a, stretch, spacing), is_valid_in(b, stretch, spacing)
  require lengths_of(a) == lengths_of(b)
  require is_drawn_in(a, stretch, a_draws, spacing), is_drawn_in(b, stretch, b_draws, spacing)
  claim a_draws.map(draw => draw.limit) == b_draws.map(draw => draw.limit)
  claim (a == b) == (a_draws == b_draws)

  if a.size > 0 {
    no_placement_is_reached_twice(
      pad(stretch.length(), spacing),
      padded(lengths_of(a), spacing),
      numbers_of(a_draws),
      numbers_of(b_draws),
    )
  }
}

// No draw is used for two stretches, so they're shuffled independently.
pub proof fn stretches_share_no_draw(homes: [Int], a: Int, b: Int) {
  require homes.has(a), homes.has(b), a != b
  claim draws_before(homes, a) + members_of(homes, a).size <= draws_before(homes, b)
    or draws_before(homes, b) + members_of(homes, b).size <= draws_before(homes, a)
}

spec fn draws_for(spans: [Span], stretch: Span, spacing: Spacing) -> List<Draw> {
  (room, needs) = (pad(stretch.length(), spacing), padded(lengths_of(spans), spacing))
  slack = room - needs.sum()
  numbers = unarranged(room, needs, offsets_in(spans, stretch))
  range_list(0, numbers.size).map(i => Draw { limit: slack + i + 1, number: numbers[i] })
}
