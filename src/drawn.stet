// How a layout follows from the random numbers, and why that gives each placement an equal chance.
// This is only used by claims.

import ./arrange {
  are_draws, arranged, every_placement_is_reached, is_placement, no_placement_is_reached_twice,
  unarranged,
}
import ./source { Draw }
import ./span { Length, Span, lengths_of, none_overlap }

// There is one draw for each span, over the whole of its range, and the spans lie where those say.
pub spec fn is_drawn_in(spans: [Span], stretch: Span, draws: [Draw]) -> Bool {
  slack = stretch.length() - lengths_of(spans).sum()
  draws.size == spans.size
    and (every i, draw in draws {
      draw.limit == slack + i + 1 and 0 <= draw.number < draw.limit
    })
    and offsets_in(spans, stretch)
      == arranged(stretch.length(), lengths_of(spans), numbers_of(draws))
}

pub spec fn offsets_in(spans: [Span], stretch: Span) -> List<Int> {
  spans.map(span => span.start - stretch.start)
}

pub spec fn numbers_of(draws: [Draw]) -> List<Int> { draws.map(draw => draw.number) }

spec fn is_valid_in(spans: [Span], stretch: Span) -> Bool {
  none_overlap(spans) and every span in spans { stretch.contains(span) }
}

// Every valid placement comes from some draws.
pub proof fn every_placement_can_be_drawn(spans: [Span], stretch: Span) {
  require is_valid_in(spans, stretch)
  claim is_drawn_in(spans, stretch, draws_for(spans, stretch))

  every_placement_is_reached(stretch.length(), lengths_of(spans), offsets_in(spans, stretch))
}

// Two placements of the same lengths are drawn over the same ranges, and are the same just if their
// draws are. So with fair numbers, each has a chance of one in the product of those ranges.
pub proof fn placements_are_equally_likely(
  stretch: Span,
  a: [Span],
  a_draws: [Draw],
  b: [Span],
  b_draws: [Draw],
) {
  require is_valid_in(a, stretch), is_valid_in(b, stretch), lengths_of(a) == lengths_of(b)
  require is_drawn_in(a, stretch, a_draws), is_drawn_in(b, stretch, b_draws)
  claim a_draws.map(draw => draw.limit) == b_draws.map(draw => draw.limit)
  claim (a == b) == (a_draws == b_draws)

  if a.size > 0 {
    no_placement_is_reached_twice(
      stretch.length(),
      lengths_of(a),
      numbers_of(a_draws),
      numbers_of(b_draws),
    )
  }
}

spec fn draws_for(spans: [Span], stretch: Span) -> List<Draw> {
  slack = stretch.length() - lengths_of(spans).sum()
  numbers = unarranged(stretch.length(), lengths_of(spans), offsets_in(spans, stretch))
  range_list(0, numbers.size).map(i => Draw { limit: slack + i + 1, number: numbers[i] })
}
