// Groups spans into bursts, which are chains of spans that follow each other closely in a stretch.

import ./failures { OffGround, Overlapping, TooLong }
import ./ground { Ground }
import ./homes { check_apart, check_lengths, own_homes }
import ./spacing { Spacing }
import ./span { Length, Span }

// The most units that may lie between one span of a burst and the next.
pub type Gap = Int where it >= 0

// For each burst, by track and then by start, `members` has the indexes of its spans in order of
// start, `lengths` has the units from its first start to its last end, and `homes` has its stretch.
// `parts` has an item for each span. Bursts that are closer than `spacing` would fuse.
pub type Bursts {
  pub readonly members: List<List<Size>>,
  pub readonly lengths: List<Length>,
  pub readonly homes: List<Size>,
  pub readonly spacing: Spacing,
  parts: List<Part>,
}

// A span, as it lies `offset` units from the start of its burst.
data Part { burst: Size, offset: Int, length: Length }

pub fn Bursts.new(ground: Ground, spans: [Span], gap: Gap) -> Bursts
    fails TooLong | OffGround | Overlapping {
  check_lengths(ground, spans.map(span => span.length()))
  span_homes = own_homes(ground, spans)
  order = check_apart(spans)

  var members = List<List<Size>>(), extents = List<Span>(), homes = List<Size>()
  var owners = List.filled(spans.size, Size(0))
  for i in order {
    last = extents.size - 1
    if homes.last() == span_homes[i] and spans[i].start - extents[last].end <= gap {
      members[last].push(i)
      extents[last] = Span { ..extents[last], end: spans[i].end }
    } else {
      members.push([i])
      extents.push(spans[i])
      homes.push(span_homes[i])
    }

    owners[i] = extents.size - 1
  }

  parts = List.filled_by(spans.size, i => {
    Part {
      burst: owners[i],
      offset: spans[i].start - extents[owners[i]].start,
      length: spans[i].length(),
    }
  })

  lengths = extents.map(extent => extent.length())
  Bursts { members, lengths, homes, spacing: i128(gap) + 1, parts }
}

// Returns the spans, in the order that they were given, with the bursts moved to these extents.
pub fn Bursts.moved_to(self, extents: [Span]) -> List<Span> {
  @parts.map(part => {
    start = extents[part.burst].start + part.offset
    Span { track: extents[part.burst].track, start, end: start + part.length }
  })
}

// The layout has just the links that the spans have, and so the same bursts. Linked spans also lie
// as far apart as they did, and in the same order.
pub spec fn keeps_bursts(layout: [Span], ground: Ground, spans: [Span], gap: Int) -> Bool {
  layout.size == spans.size and every i in 0..spans.size {
    every j in 0..spans.size {
      were_linked = are_linked(spans[i], spans[j], ground, gap)
      are_linked(layout[i], layout[j], ground, gap) == were_linked
        and if were_linked {
          layout[j].start - layout[i].start == spans[j].start - spans[i].start
        }
    }
  }
}

// Every span is in a burst. Each span of a burst is linked to the next, and none is linked to a
// span of another burst. From the first burst to the last, the spans come by track and by start.
pub spec fn are_bursts(bursts: [List<Size>], ground: Ground, spans: [Span], gap: Int) -> Bool {
  (every burst in bursts { is_chain(burst, ground, spans, gap) })
    and (every i in 0..spans.size {
      any burst in bursts { burst.has(i) }
    })
    and every later in 0..bursts.size {
      every earlier in 0..later {
        every i in bursts[earlier] {
          every j in bursts[later] {
            spans[i].is_before(spans[j]) and not are_linked(spans[i], spans[j], ground, gap)
          }
        }
      }
    }
}

spec fn is_chain(burst: [Size], ground: Ground, spans: [Span], gap: Int) -> Bool {
  burst.size >= 1 and (every i in burst { i < spans.size }) and every at in 1..burst.size {
    spans[burst[at - 1]].is_before(spans[burst[at]])
      and are_linked(spans[burst[at - 1]], spans[burst[at]], ground, gap)
  }
}

// The two lie in one stretch, with at most `gap` units between them.
pub spec fn are_linked(a: Span, b: Span, ground: Ground, gap: Int) -> Bool {
  b.start - a.end <= gap
    and a.start - b.end <= gap
    and any stretch in ground.stretches() { stretch.contains(a) and stretch.contains(b) }
}
