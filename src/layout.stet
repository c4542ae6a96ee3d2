// Turns a choice of stretch for each span, which is its home, into a random layout.

part turns

import ./arrange { arrange, slack_in }
import ./cover { are_in_order }
import ./drawn {
  draws_before, had_its_turn, has_home, homes_of, is_drawn, is_drawn_in, members_of, numbers_of,
  offsets_in, spans_at, turn_of,
}
import ./ground { Ground }
import ./loads { are_at_home, have_room, load }
import ./source { Draw, Source, draw_below, draws_of, draws_since, is_recorded }
import ./spacing { Padded, Spacing, are_spaced, are_spaced_in, padded }
import ./span { Length, Span, lengths_of, none_overlap }

// Returns a span for each length, inside the stretch that `homes` gives for it. Each stretch is
// shuffled by draws of its own, and has to have room for its spans and the spacing between them.
pub fn lay_out(
  stretches: [Span],
  lengths: [Length],
  homes: [Size],
  edit source: any Source,
  spacing: Spacing = 0,
) -> List<Span> {
  proved require are_in_order(stretches)
  proved require homes.size == lengths.size and every home in homes { home < stretches.size }
  proved require have_room(stretches, lengths, homes, spacing)
  claim result.size == lengths.size and none_overlap(result)
  claim are_spaced(result, stretches, spacing)
  claim every i, span in result {
    span.length() == lengths[i] and stretches[homes[i]].contains(span)
  }

  claim draws_of(old source).is_prefix_of(draws_of(source))
  claim if is_recorded(source) {
    is_drawn(result, stretches, draws_since(old source, source), spacing)
  }

  // Each span starts as its whole stretch, until that stretch has its turn.
  var layout = homes.map(home => stretches[home])
  groups = members_by_home(homes)
  spec entries = groups.entry_list()
  spec order = entries.map(entry => entry.key)
  spec var made = List<Draw>(), turns = 0
  prove is_turn_order(order, homes)
  proof no_turns_yet(layout, stretches, homes, spacing)
  for home, members in groups {
    invariant layout.size == homes.size
    invariant every i, span in layout { stretches[homes[i]].contains(span) }
    invariant every i, span in layout { _rest.has(homes[i]) or span.length() == lengths[i] }
    invariant every i in 0..layout.size {
      every j in 0..layout.size {
        i == j
          or homes[i] != homes[j]
          or _rest.has(homes[i])
          or layout[i].end + spacing <= layout[j].start
          or layout[j].end + spacing <= layout[i].start
      }
    }

    // The first `turns` stretches have used up the draws that were `made` so far.
    invariant 0 <= turns <= entries.size and identical(_rest.entry_list(), entries[turns..])
    invariant if is_recorded(source) {
      draws_of(source) == draws_of(old source) + made
        and have_had_turns(layout, stretches, homes, order[..turns], made, spacing)
    }

    spec before = layout
    spec earlier = draws_of(source)
    prove order[turns] == home
    proof members_are_the_load(padded(lengths, spacing), homes, home, members)
    placed = place_in(stretches[home], members.map(i => lengths[i]), spacing, edit source)
    for done, member in members {
      invariant every k in 0..done { layout[members[k]] == placed[k] }
      invariant every i in 0..layout.size { homes[i] == home or layout[i] == before[i] }

      layout[member] = placed[done]
    }

    spec own_draws = draws_of(source)[earlier.size..]
    proof if is_recorded(source) {
      prove spans_at(layout, homes, home) == placed
      takes_its_turn(before, layout, stretches, homes, order, turns, made, own_draws, spacing)
    }

    spec made = made + own_draws
    spec turns += 1
  }

  proof if is_recorded(source) {
    all_turns_are_taken(layout, stretches, homes, order, made, spacing)
  }

  layout
}

// Returns the indexes of the spans in each stretch that has any, in the order of their first spans.
pub fn members_by_home(homes: [Size]) -> Map<Size, List<Int>> {
  claim every home in homes { result.has(home) }
  claim every home, members in result {
    members.size > 0
      and members.all_distinct(i => i)
      and (every i in members { 0 <= i < homes.size and homes[i] == home })
      and every i in 0..homes.size { homes[i] != home or members.has(i) }
  }

  claim every home, members in result { members == members_of(homes, home) }
  claim every j, later in result.entry_list() {
    every i in 0..j {
      turn_of(homes, result.entry_list()[i].key) < turn_of(homes, later.key)
    }
  }

  var groups = Map<Size, List<Int>>()
  for at, home in homes {
    invariant every other in homes[..at] { groups.has(other) }
    invariant every other, members in groups {
      turn_of(homes, other) < at
        and members == range_list(0, at).filter(i => has_home(homes, i, other))
    }

    invariant every j, later in groups.entry_list() {
      every i in 0..j {
        turn_of(homes, groups.entry_list()[i].key) < turn_of(homes, later.key)
      }
    }

    prove if not groups.has(home) { turn_of(homes, home) == at }
    proof if not groups.has(home) {
      filter_none(range_list(0, at), i => has_home(homes, i, home))
    }

    groups.get_or_insert(home, []).push(at)
  }

  groups
}

fn place_in(
  stretch: Span,
  lengths: [Length],
  spacing: Spacing,
  edit source: any Source,
) -> List<Span> {
  proved require not lengths.is_empty()
  proved require padded(lengths, spacing).sum() <= stretch.length() + spacing
  claim result.size == lengths.size and are_spaced_in(result, stretch, spacing)
  claim every i, span in result { span.length() == lengths[i] and stretch.contains(span) }
  claim draws_of(old source).is_prefix_of(draws_of(source))
  claim if is_recorded(source) {
    is_drawn_in(result, stretch, draws_since(old source, source), spacing)
  }

  slack = slack_in(stretch.length(), lengths, spacing)
  var draws = List<Int>()
  spec var made = List<Draw>()
  for i in 0..lengths.size {
    invariant made.size == i and numbers_of(made) == draws
    invariant every k, draw in made {
      draw.limit == slack + k + 1 and 0 <= draw.number < draw.limit
    }

    invariant if is_recorded(source) { draws_of(source) == draws_of(old source) + made }

    draws.push(draw_below(edit source, slack + i + 1))
    spec made = made + [Draw { limit: slack + i + 1, number: draws[i] }]
  }

  offsets = arrange(stretch.length(), lengths, draws, spacing)
  placed = List.filled_by(lengths.size, i => {
    start = stretch.start + offsets[i]
    Span { track: stretch.track, start, end: start + lengths[i] }
  })

  prove lengths_of(placed) == lengths and offsets_in(placed, stretch) == offsets
  placed
}

// Each span has the length at its index, lies inside a stretch, and overlaps no other.
pub spec fn is_layout(layout: [Span], ground: Ground, lengths: [Length]) -> Bool {
  layout.size == lengths.size
    and (every i, span in layout { span.length() == lengths[i] })
    and ground.holds(layout)
    and none_overlap(layout)
}

// Each span of the layout is in the same stretch as the one at its index in `spans`.
pub spec fn keeps_stretches(layout: [Span], ground: Ground, spans: [Span]) -> Bool {
  layout.size == spans.size and every stretch in ground.stretches() {
    every i, span in spans { stretch.contains(layout[i]) == stretch.contains(span) }
  }
}

proof fn members_are_the_load(lengths: [Padded], homes: [Size], home: Int, members: [Int]) {
  require lengths.size == homes.size, members == members_of(homes, home)
  claim members.map(i => lengths[i]).sum() == load(range_list(0, homes.size), lengths, homes, home)
}
