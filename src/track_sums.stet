// The sum of the overlaps on one track, and the proofs that it fits in an Int and can be added up
// burst by burst. This is only used by claims.

import ./loads { apart_spans_fit }
import ./span { Span, none_overlap }
import ./targets { overlap_of }

// The overlap of the spans that lie on this track.
pub spec fn overlap_on(track: Int, layout: [Span], targets: [Span]) -> Int {
  layout.sum(span => overlap_if_on(track, span, targets))
}

// The same for the spans at these indexes.
spec fn overlap_among(track: Int, indexes: [Size], layout: [Span], targets: [Span]) -> Int {
  indexes.sum(i => if i < layout.size { overlap_if_on(track, layout[i], targets) } else { 0 })
}

spec fn overlap_if_on(track: Int, span: Span, targets: [Span]) -> Int {
  if span.track == track { overlap_of(span, targets) } else { 0 }
}

// Each index below `count` comes just once, and there are no others.
pub spec fn has_each_once(indexes: [Size], count: Int) -> Bool {
  indexes.all_distinct(i => i)
    and (every i in indexes { i < count })
    and every i in 0..count { indexes.has(i) }
}

// Spans that don't overlap can't overfill the longest stretch that a track could have.
pub proof fn track_overlap_fits(track: Int, layout: [Span], targets: [Span]) {
  require none_overlap(layout), Int.min_value() <= track <= Int.max_value()
  claim overlap_on(track, layout, targets) < Int.max_value()

  whole = Span { track, start: 1 - (1 << 62), end: (1 << 62) - 1 }
  apart_spans_fit(layout, [whole])
}

// The last span is taken out of both sums, until none is left.
proof fn adds_up_in_any_order(track: Int, order: [Size], layout: [Span], targets: [Span]) {
  require has_each_once(order, layout.size)
  decreases layout.size
  claim overlap_among(track, order, layout, targets) == overlap_on(track, layout, targets)

  last = layout.size - 1
  if order.find_where(i => i == last) is some(at) {
    rest = order.without(at)
    adds_up_in_any_order(track, rest, layout[..last], targets)
  }
}

pub spec fn overlap_by_bursts(
  track: Int,
  bursts: [List<Size>],
  layout: [Span],
  targets: [Span],
) -> Int {
  bursts.sum(burst => overlap_among(track, burst, layout, targets))
}

// If each span is in just one burst, the bursts' overlaps add up to the track's.
pub proof fn adds_up_by_bursts(bursts: [List<Size>], layout: [Span], targets: [Span]) {
  require has_each_once(bursts.flat_map(burst => burst), layout.size)
  claim every track: Int {
    overlap_by_bursts(track, bursts, layout, targets) == overlap_on(track, layout, targets)
  } by {
    adds_up_in_any_order(track, bursts.flat_map(burst => burst), layout, targets)
    sum_by_pieces(bursts.flat_map(burst => burst), bursts, i => if i < layout.size {
      overlap_if_on(track, layout[i], targets)
    } else {
      0
    })
  }
}

// A burst gives all of its overlap to one track.
pub proof fn burst_adds_to_its_track(
  burst: [Size],
  layout: [Span],
  targets: [Span],
  overlaps: [Int],
) {
  require overlaps.size == layout.size,
    every i, span in layout { overlaps[i] == overlap_of(span, targets) }
  require every i in burst { i < layout.size }
  require every i in burst { layout[i].track == layout[burst[0]].track }

  spec overlap = burst.sum(i => overlaps[i])

  claim overlap >= 0
  claim (overlap > 0) == any i in burst { i < layout.size and overlap_of(layout[i], targets) > 0 }
  claim every track: Int {
    overlap_among(track, burst, layout, targets)
      == if overlap > 0 and track == layout[burst[0]].track { overlap } else { 0 }
  }

  if burst.size > 0 {
    burst_adds_to_its_track(burst[..burst.size - 1], layout, targets, overlaps)
  }
}

// This rules out overflow when the burst at `next` is added to those before it.
pub proof fn bursts_so_far_fit(bursts: [List<Size>], next: Size, layout: [Span], targets: [Span]) {
  require next < bursts.size, none_overlap(layout)
  require has_each_once(bursts.flat_map(burst => burst), layout.size)
  claim every span in layout {
    0
      <= overlap_by_bursts(span.track, bursts[..next], layout, targets)
      < Int.max_value() - overlap_among(span.track, bursts[next], layout, targets)
  } by {
    adds_up_by_bursts(bursts, layout, targets)
    track_overlap_fits(span.track, layout, targets)
    prove overlap_by_bursts(span.track, bursts[..next + 1], layout, targets)
      <= overlap_by_bursts(span.track, bursts, layout, targets)
  }
}
