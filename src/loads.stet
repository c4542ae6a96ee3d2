// What it means for a stretch to have room for its spans. This is only used by claims.

import ./cover { are_in_order }
import ./spacing { Padded, Spacing, are_spaced, are_spaced_in, padded }
import ./span { Length, Span, lengths_of, none_overlap }

// The total length of the spans that lie wholly inside `stretch`.
pub spec fn length_within(spans: [Span], stretch: Span) -> Int {
  spans.sum(span => if stretch.contains(span) { span.length() } else { 0 })
}

// No stretch is the home of spans that are longer in all than it is, with the spacing between them.
pub spec fn have_room(
  stretches: [Span],
  lengths: [Length],
  homes: [Size],
  spacing: Spacing,
) -> Bool {
  every home, stretch in stretches {
    load(range_list(0, homes.size), padded(lengths, spacing), homes, home)
      <= stretch.length() + spacing
  }
}

// The total length of those spans among `indexes` that have this home.
pub spec fn load(indexes: [Int], lengths: [Padded], homes: [Size], home: Int) -> Int {
  indexes.sum(i => share(lengths, homes, home, i))
}

pub spec fn share(lengths: [Padded], homes: [Size], home: Int, i: Int) -> Int {
  if 0 <= i < min(lengths.size, homes.size) and homes[i] == home { lengths[i] } else { 0 }
}

// This rules out overflow.
pub proof fn load_is_bounded(count: Size, lengths: [Padded], homes: [Size], home: Int) {
  claim 0 <= load(range_list(0, count), lengths, homes, home) <= count * u64.max_value()
}

// Some of the spans have no more of a stretch's load than all of them do.
pub proof fn part_of_the_load(
  some_spans: [Int],
  all: [Int],
  lengths: [Padded],
  homes: [Size],
  home: Int,
) {
  require some_spans.all_distinct(i => i), every i in some_spans { all.has(i) }
  decreases some_spans.size
  claim load(some_spans, lengths, homes, home) <= load(all, lengths, homes, home)

  if some_spans.last() is some(last) and all.find(last) is some(at) {
    part_of_the_load(some_spans[..some_spans.size - 1], all.without(at), lengths, homes, home)
  }
}

// Moving a span changes its own share of each load, and no other span's.
pub proof fn one_span_moves(lengths: [Padded], homes: [Size], span: Size, to: Size) {
  require homes.size == lengths.size, span < homes.size

  spec all = range_list(0, homes.size)
  spec after = homes.with_item_at(span, to)
  claim every home: Int {
    load(all, lengths, after, home) - share(lengths, after, home, span)
      == load(all, lengths, homes, home) - share(lengths, homes, home, span)
  } by {
    sum_same(
      all.without(span),
      i => share(lengths, after, home, i),
      i => share(lengths, homes, home, i),
    )
  }
}

// If no two stretches' spans come together, it's enough that each one's fit where they go.
pub proof fn groups_have_room(
  stretches: [Span],
  lengths: [Length],
  before: [Size],
  after: [Size],
  spacing: Spacing,
) {
  spec all = range_list(0, before.size)
  spec needs = padded(lengths, spacing)

  require before.size == after.size
  require every i in 0..after.size {
    every j in 0..after.size { after[i] != after[j] or before[i] == before[j] }
  }

  require every i, home in after {
    home < stretches.size
      and load(all, needs, before, before[i]) <= stretches[home].length() + spacing
  }

  claim have_room(stretches, lengths, after, spacing)

  prove every home, stretch in stretches {
    load(all, needs, after, home) <= stretch.length() + spacing
  } by {
    if after.find(home) is some(first) {
      sum_le(all, i => share(needs, after, home, i), i => share(needs, before, before[first], i))
    }
  }
}

// Each span has more places where it could start than the other spans have units, with their
// spacing. Each of those takes away at most one place, so no choice of stretches can shut it out.
pub spec fn is_roomy(stretches: [Span], lengths: [Length], spacing: Spacing) -> Bool {
  every length in lengths {
    padded(lengths, spacing).sum() - (length + spacing) < starts_for(stretches, length)
  }
}

spec fn starts_for(stretches: [Span], length: Int) -> Int {
  stretches.sum(stretch => max(0, stretch.length() - length + 1))
}

// Each span lies inside the stretch that `homes` gives for it.
pub spec fn are_at_home(spans: [Span], stretches: [Span], homes: [Size]) -> Bool {
  homes.size == spans.size
    and every i, home in homes { home < stretches.size and stretches[home].contains(spans[i]) }
}

pub proof fn loads_are_lengths_within(
  spans: [Span],
  stretches: [Span],
  lengths: [Length],
  homes: [Size],
) {
  require are_in_order(stretches), are_at_home(spans, stretches, homes)
  require lengths.size == spans.size, every i, span in spans { span.length() == lengths[i] }
  claim every home, stretch in stretches {
    load(range_list(0, homes.size), lengths, homes, home) == length_within(spans, stretch)
  }
}

// Spans that don't overlap can't overfill a stretch.
pub proof fn apart_spans_fit(spans: [Span], stretches: [Span]) {
  require none_overlap(spans)
  claim every stretch in stretches { length_within(spans, stretch) <= stretch.length() }

  prove every stretch in stretches { length_within(spans, stretch) <= stretch.length() } by {
    fit_between(spans, stretch, 0, stretch.start, stretch.end)
  }
}

// Nor can spans that are spaced overfill one, with their spacing.
pub proof fn spaced_spans_have_room(
  spans: [Span],
  stretches: [Span],
  homes: [Size],
  spacing: Spacing,
) {
  require are_in_order(stretches), are_at_home(spans, stretches, homes)
  require are_spaced(spans, stretches, spacing)
  claim have_room(stretches, lengths_of(spans), homes, spacing)

  needs = padded(lengths_of(spans), spacing)
  prove every home, stretch in stretches {
    load(range_list(0, homes.size), needs, homes, home) <= stretch.length() + spacing
  } by {
    fit_between(spans, stretch, spacing, stretch.start, stretch.end + spacing)
  }
}

// The span's padded length, if it's in the stretch and lies between these two with its padding.
spec fn length_between(span: Span, stretch: Span, spacing: Int, from: Int, to: Int) -> Int {
  is_between = stretch.contains(span) and from <= span.start and span.end + spacing <= to
  if is_between { span.length() + spacing } else { 0 }
}

// The induction takes the last span, and looks at what's on either side of it.
proof fn fit_between(spans: [Span], stretch: Span, spacing: Spacing, from: Int, to: Int) {
  require are_spaced_in(spans, stretch, spacing), from <= to
  decreases spans.size
  claim spans.sum(span => length_between(span, stretch, spacing, from, to)) <= to - from

  if spans.last() is some(last) {
    rest = spans[..spans.size - 1]
    if length_between(last, stretch, spacing, from, to) > 0 {
      fit_between(rest, stretch, spacing, from, last.start)
      fit_between(rest, stretch, spacing, last.end + spacing, to)

      // Each of the rest lies on one side or the other. A caller's proof can't find this unaided.
      prove rest.sum(span => length_between(span, stretch, spacing, from, to))
        == rest.sum(span => length_between(span, stretch, spacing, from, last.start))
          + rest.sum(span => length_between(span, stretch, spacing, last.end + spacing, to))
    } else {
      fit_between(rest, stretch, spacing, from, to)
    }
  }
}

// The spans in `order[..done]` have left this much room `free`. If that shuts out the next one, the
// stretches weren't roomy.
pub proof fn stuck_is_not_roomy(
  stretches: [Span],
  lengths: [Length],
  spacing: Spacing,
  free: [Int],
  order: [Int],
  done: Int,
) {
  spec needs = padded(lengths, spacing)

  require is_permutation(order, range_list(0, lengths.size)),
    0 <= done < order.size,
    0 <= order[done] < lengths.size
  require free.size == stretches.size, every home, room in free { room <= stretches[home].length() }
  require free.sum()
    == stretches.sum(stretch => stretch.length()) - order[..done].sum(k => needs.get(k) else 0)

  spec length = lengths[order[done]]
  claim if every room in free { room < length } { not is_roomy(stretches, lengths, spacing) }

  if every room in free { room < length } {
    // Every start has been lost to a unit of an earlier span.
    prove starts_for(stretches, length) <= order[..done].sum(k => needs.get(k) else 0)

    // Those are among the others.
    prove order[..done + 1].sum(k => needs.get(k) else 0) <= needs.sum()
  }
}
