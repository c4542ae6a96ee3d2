// The proof that the bursts are found, and that moving their extents keeps them.

part of bursts

// These are the bursts of the spans, and each span's part is where it lies in its burst.
pub spec fn Bursts.are_of(self, ground: Ground, spans: [Span], gap: Int) -> Bool {
  @spacing == gap + 1
    and @lengths == lengths_of(@extents)
    and are_at_home(@extents, ground.stretches(), @homes)
    and are_apart(@extents, @homes, gap)
    and are_extents(@extents, @members, spans)
    and @lie_at(spans, @extents)
}

// Each span of the layout is at its own offset in its burst's extent.
pub spec fn Bursts.lie_at(self, layout: [Span], extents: [Span]) -> Bool {
  layout.size == @parts.size and every i, part in @parts {
    part.burst < extents.size
      and extents[part.burst].contains(layout[i])
      and layout[i].start == extents[part.burst].start + part.offset
      and layout[i].length() == part.length
  }
}

// The extents are in order, with more than the gap between any two in one stretch.
spec fn are_apart(extents: [Span], homes: [Size], gap: Int) -> Bool {
  homes.size == extents.size and are_in_order(extents) and every j in 0..extents.size {
    every i in 0..j {
      homes[i] != homes[j] or extents[i].end + gap < extents[j].start
    }
  }
}

spec fn is_unbroken(burst: [Size], spans: [Span], gap: Int) -> Bool {
  (every i in burst { i < spans.size }) and every at in 1..burst.size {
    0 <= spans[burst[at]].start - spans[burst[at - 1]].end <= gap
  }
}

// Spans are no closer than their extents, so none is linked to a span of another chain.
proof fn chains_are_bursts(
  chains: [List<Size>],
  extents: [Span],
  homes: [Size],
  ground: Ground,
  spans: [Span],
  gap: Gap,
) {
  require are_at_home(extents, ground.stretches(), homes), are_apart(extents, homes, gap)
  require are_extents(extents, chains, spans),
    every chain in chains { is_unbroken(chain, spans, gap) }
  require every i in 0..spans.size {
    any chain in chains { chain.has(i) }
  }

  claim are_bursts(chains, ground, spans, gap)
}

// The spans of one burst move together, and those of different bursts are kept apart by their
// extents, both before and after.
pub proof fn moving_keeps_bursts(
  bursts: Bursts,
  ground: Ground,
  spans: [Span],
  gap: Gap,
  homes: [Size],
  extents: [Span],
  layout: [Span],
) {
  spec stretches = ground.stretches()

  require none_overlap(spans), bursts.are_of(ground, spans, gap), bursts.lie_at(layout, extents)
  require lengths_of(extents) == bursts.lengths, are_at_home(extents, stretches, homes)
  require none_overlap(extents), are_spaced(extents, stretches, gap + 1)

  claim lengths_of(layout) == lengths_of(spans) and ground.holds(layout) and none_overlap(layout)
  claim keeps_bursts(layout, ground, spans, gap)
  claim are_extents(extents, bursts.members, layout)
  claim if homes == bursts.homes {
    every stretch in stretches {
      every i, span in spans { stretch.contains(layout[i]) == stretch.contains(span) }
    }
  }
}
