// Groups spans into bursts, which are chains of spans that follow each other closely in a stretch.

part chains

import ./checks {
  check_apart, check_lengths, is_due_off_ground, is_due_overlapping, is_first_too_long, own_homes,
}
import ./cover { are_in_order }
import ./failures { OffGround, Overlapping, TooLong }
import ./ground { Ground }
import ./loads { are_at_home, have_room, spaced_spans_have_room }
import ./spacing { Spacing, are_spaced }
import ./span { Length, Span, lengths_of, none_overlap }
import ./track_sums { has_each_once }

// The most units that may lie between one span of a burst and the next.
pub type Gap = Int where it >= 0

// For each burst, by track and then by start, `members` has the indexes of its spans in order of
// start, `lengths` has the units from its first start to its last end, and `homes` has its stretch.
// `parts` has an item for each span. Bursts that are closer than `spacing` would fuse.
pub type Bursts {
  pub readonly members: List<List<Size>>,
  pub readonly lengths: List<Length>,
  pub readonly homes: List<Size>,
  pub readonly spacing: Spacing,
  parts: List<Part>,
  pub readonly extents: ProofOnly<List<Span>>,
}
  claim every part in @parts {
    part.burst < @lengths.size and 0 <= part.offset <= @lengths[part.burst] - part.length
  }

// A span, as it lies `offset` units from the start of its burst.
data Part { burst: Size, offset: Int, length: Length }

pub fn Bursts.new(ground: Ground, spans: [Span], gap: Gap) -> Bursts
    fails TooLong | OffGround | Overlapping {
  spec stretches = ground.stretches()

  claim if succeeds { result.are_of(ground, spans, gap) }
  claim if succeeds { are_bursts(result.members, ground, spans, gap) }
  claim if succeeds {
    has_each_once(result.members.flat_map(burst => burst), spans.size)
  }

  claim if succeeds {
    have_room(stretches, result.lengths, result.homes, result.spacing)
  }

  claim if succeeds {
    every length in result.lengths { not ground.is_too_short_for(length) }
  }

  claim succeeds == (ground.holds(spans) and none_overlap(spans))
  claim if fails TooLong(named) { is_first_too_long(named, ground, lengths_of(spans)) }
  claim if fails OffGround(named) { is_due_off_ground(named, ground, spans) }
  claim if fails Overlapping(pair) { is_due_overlapping(pair, ground, spans) }

  check_lengths(ground, spans.map(span => span.length()))
  span_homes = own_homes(ground, spans)
  order = check_apart(spans)

  var members = List<List<Size>>(), extents = List<Span>(), homes = List<Size>()
  var owners = List.filled(spans.size, Size(0))
  for done, i in order {
    invariant are_at_home(extents, stretches, homes) and are_apart(extents, homes, gap)
    invariant members.flat_map(burst => burst) == order[..done]
    invariant members.size == extents.size and owners.size == spans.size
    invariant every b, burst in members { is_extent(extents[b], burst, spans) }
    invariant every burst in members { is_unbroken(burst, spans, gap) }
    invariant every extent in extents {
      every k in done..order.size { extent.is_before(spans[order[k]]) }
    }

    invariant every k in 0..done {
      owners[order[k]] < members.size and members[owners[order[k]]].has(order[k])
    }

    last = extents.size - 1
    if homes.last() == span_homes[i] and spans[i].start - extents[last].end <= gap {
      members[last].push(i)
      extents[last] = Span { ..extents[last], end: spans[i].end }
    } else {
      members.push([i])
      extents.push(spans[i])
      homes.push(span_homes[i])
    }

    owners[i] = extents.size - 1
  }

  prove every i, owner in owners { owner < members.size and members[owner].has(i) }
  parts = List.filled_by(spans.size, i => {
    Part {
      burst: owners[i],
      offset: spans[i].start - extents[owners[i]].start,
      length: spans[i].length(),
    }
  })

  lengths = extents.map(extent => extent.length())
  proof chains_are_bursts(members, extents, homes, ground, spans, gap)
  proof spaced_spans_have_room(extents, stretches, homes, gap + 1)
  Bursts { members, lengths, homes, spacing: i128(gap) + 1, parts, extents: proof_only(extents) }
}

// Returns the spans, in the order that they were given, with the bursts moved to these extents.
pub fn Bursts.moved_to(self, extents: [Span]) -> List<Span> {
  proved require lengths_of(extents) == @lengths
  claim @lie_at(result, extents)

  @parts.map(part => {
    start = extents[part.burst].start + part.offset
    Span { track: extents[part.burst].track, start, end: start + part.length }
  })
}

// The layout has just the links that the spans have, and so the same bursts. Linked spans also lie
// as far apart as they did, and in the same order.
pub spec fn keeps_bursts(layout: [Span], ground: Ground, spans: [Span], gap: Int) -> Bool {
  layout.size == spans.size and every i in 0..spans.size {
    every j in 0..spans.size {
      were_linked = are_linked(spans[i], spans[j], ground, gap)
      are_linked(layout[i], layout[j], ground, gap) == were_linked
        and if were_linked {
          layout[j].start - layout[i].start == spans[j].start - spans[i].start
        }
    }
  }
}

// Every span is in a burst. Each span of a burst is linked to the next, and none is linked to a
// span of another burst. From the first burst to the last, the spans come by track and by start.
pub spec fn are_bursts(bursts: [List<Size>], ground: Ground, spans: [Span], gap: Int) -> Bool {
  (every burst in bursts { is_chain(burst, ground, spans, gap) })
    and (every i in 0..spans.size {
      any burst in bursts { burst.has(i) }
    })
    and every later in 0..bursts.size {
      every earlier in 0..later {
        every i in bursts[earlier] {
          every j in bursts[later] {
            spans[i].is_before(spans[j]) and not are_linked(spans[i], spans[j], ground, gap)
          }
        }
      }
    }
}

spec fn is_chain(burst: [Size], ground: Ground, spans: [Span], gap: Int) -> Bool {
  burst.size >= 1 and (every i in burst { i < spans.size }) and every at in 1..burst.size {
    spans[burst[at - 1]].is_before(spans[burst[at]])
      and are_linked(spans[burst[at - 1]], spans[burst[at]], ground, gap)
  }
}

// The bursts of the given spans, and the extents that they have in a layout.
pub spec data Outline { bursts: List<List<Size>>, extents: List<Span> }

pub spec fn Outline.is_of(self, layout: [Span], ground: Ground, spans: [Span], gap: Int) -> Bool {
  are_bursts(@bursts, ground, spans, gap) and are_extents(@extents, @bursts, layout)
}

// Each extent runs from its burst's first start to its last end, with all of its spans inside.
pub spec fn are_extents(extents: [Span], bursts: [List<Size>], spans: [Span]) -> Bool {
  extents.size == bursts.size and every b, burst in bursts { is_extent(extents[b], burst, spans) }
}

spec fn is_extent(extent: Span, burst: [Size], spans: [Span]) -> Bool {
  burst.size >= 1
    and (every i in burst { i < spans.size and extent.contains(spans[i]) })
    and extent.start == spans[burst[0]].start
    and extent.end == spans[burst[burst.size - 1]].end
}

// The two lie in one stretch, with at most `gap` units between them.
pub spec fn are_linked(a: Span, b: Span, ground: Ground, gap: Int) -> Bool {
  b.start - a.end <= gap
    and a.start - b.end <= gap
    and any stretch in ground.stretches() { stretch.contains(a) and stretch.contains(b) }
}
