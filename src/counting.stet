// The proof that joining the targets, and keeping running totals of their lengths, gives the same
// answers as looking at each unit and each target.

part of targets

spec fn cover_alike(a: [Span], b: [Span]) -> Bool {
  every track: Int {
    every at: Int { covers(a, track, at) == covers(b, track, at) }
  }
}

spec fn are_running_totals(totals: [i128], spans: [Span]) -> Bool {
  totals.size == spans.size + 1
    and every i, span in spans { totals[i + 1] == totals[i] + span.length() }
}

// Only the units that the targets cover matter, and not how they're divided into spans.
proof fn measured_alike(span: Span, a: [Span], b: [Span]) {
  require cover_alike(a, b)
  claim overlap_of(span, a) == overlap_of(span, b)
  claim distance_of(span, a) == distance_of(span, b)

  // Neither is further away than the other.
  no_further(span, a, b)
  no_further(span, b, a)
}

// The unit of `a` that's nearest to the span is in `b` too.
proof fn no_further(span: Span, a: [Span], b: [Span]) {
  require cover_alike(a, b)
  claim if distance_of(span, a) is some(far) { distance_of(span, b) is some(near) and near <= far }

  least = distance_of(span, a)
  if a.first_where(target => target.track == span.track and units_between(span, target) == least)
      is some(nearest) {
    at = min(max(nearest.start, span.start), nearest.end - 1)
    prove covers(a, span.track, at)
  }
}

spec fn covered(targets: [Span], track: Int, from: Int, to: Int) -> Int {
  range_list(from, to).count(at => covers(targets, track, at))
}

proof fn none_covered(targets: [Span], track: Int, from: Int, to: Int) {
  require every target in targets {
    target.track != track or target.end <= from or to <= target.start
  }

  claim covered(targets, track, from, to) == 0
}

proof fn all_covered(targets: [Span], index: Int, from: Int, to: Int) {
  require 0 <= index < targets.size, targets[index].start <= from <= to <= targets[index].end
  claim covered(targets, targets[index].track, from, to) == to - from
}

proof fn covered_adds_up(targets: [Span], track: Int, from: Int, middle: Int, to: Int) {
  require from <= middle <= to
  claim covered(targets, track, from, to)
    == covered(targets, track, from, middle) + covered(targets, track, middle, to)
}

// The targets from `first` up to `end` are those that overlap the span.
proof fn overlap_by_running_totals(
  span: Span,
  targets: [Span],
  totals: [i128],
  first: Int,
  end: Int,
) {
  require are_in_order(targets),
    are_running_totals(totals, targets),
    0 <= first < end <= targets.size
  require every i, target in targets { target.overlaps(span) == (first <= i < end) }
  decreases end
  claim overlap_of(span, targets)
    == totals[end]
      - totals[first]
      - max(0, span.start - targets[first].start)
      - max(0, targets[end - 1].end - span.end)

  // The last of them covers one run of the span's units, with none covered after it.
  from = max(span.start, targets[end - 1].start)
  to = min(span.end, targets[end - 1].end)

  // So the span is counted in three parts: before that run, in it and after it.
  covered_adds_up(targets, span.track, span.start, from, span.end)
  covered_adds_up(targets, span.track, from, to, span.end)
  all_covered(targets, end - 1, from, to)
  if to < span.end { none_covered(targets, span.track, to, span.end) }
  if end - 1 > first {
    overlap_by_running_totals(Span { ..span, end: from }, targets, totals, first, end - 1)
  }
}

// `next` is the index of the first target that's after the span, and the rest are before it.
proof fn a_neighbor_is_nearest(span: Span, targets: [Span], next: Int) {
  require are_in_order(targets), 0 <= next <= targets.size
  require every i, target in targets {
    if i < next { target.is_before(span) } else { span.is_before(target) }
  }

  spec neighbors = targets[max(next - 1, 0)..min(next + 1, targets.size)]
  claim distance_of(span, targets) == distance_of(span, neighbors)
}
