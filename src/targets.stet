// Measures spans against a second set, the targets, which never move.

part counting

import ./cover { Cover, are_in_order }
import ./span { Span, covers, none_overlap }
import ./track_sums {
  adds_up_by_bursts, burst_adds_to_its_track, bursts_so_far_fit, has_each_once, overlap_by_bursts,
  track_overlap_fits,
}
import ./tracks { TrackOverlaps }

// `overlap` counts the span's units that any target covers. `distance` counts the units between it
// and the nearest target, so it's 0 if they overlap or touch, and none if its track has no target.
pub data Nearness { overlap: Int, distance: Int? }

// The sums for a whole layout. `hits` is the number of spans that overlap a target, and `distance`
// is the sum over the `measured` spans, which are those whose track has a target.
pub data Totals { overlap: i128 = 0, hits: Size = 0, distance: i128 = 0, measured: Size = 0 }

// All that a comparison needs of one layout. `burst_hits` is the number of its bursts, if it was
// given any, that have a span among the hits.
pub data Measures { totals: Totals, by_track: TrackOverlaps, burst_hits: Size = 0 }

// `units_before` has the running total of the cover's lengths, starting from 0, so that a span
// takes no longer to measure if it overlaps many targets. `given` is the targets as they came.
pub type Targets {
  cover: Cover,
  units_before: List<i128>,
  pub readonly given: ProofOnly<List<Span>>,
}
  claim cover_alike(@cover.spans, @given)
  claim are_running_totals(@units_before, @cover.spans)

pub fn Targets.new(spans: [Span]) -> Targets {
  claim result.given == spans

  cover = Cover.of(spans)
  var units_before: List<i128> = [0]
  for i, span in cover.spans {
    invariant 0 <= units_before[i] <= i * Int.max_value()

    units_before.push(units_before[i] + span.length())
  }

  Targets { cover, units_before, given: proof_only(spans) }
}

pub fn Targets.nearness(self, span: Span) -> Nearness {
  claim result.overlap == overlap_of(span, @given)
  claim result.distance == distance_of(span, @given)

  proof measured_alike(span, @cover.spans, @given)
  next = @cover.first_reaching(span)
  if @cover.spans.get(next) is some(target) and target.overlaps(span) {
    return Nearness { overlap: @overlap_from(next, span), distance: 0 }
  }

  proof none_covered(@cover.spans, span.track, span.start, span.end)
  var distance: Int? = none
  neighbors = @cover.spans[max(next - 1, 0)..min(next + 1, @cover.spans.size)]
  proof a_neighbor_is_nearest(span, @cover.spans, next)
  for done, target in neighbors {
    invariant distance == distance_of(span, neighbors[..done])

    if target.track != span.track { continue }
    gap = max(target.start - span.end, span.start - target.end)
    distance = if distance is some(other) { min(gap, other) } else { gap }
  }

  Nearness { overlap: 0, distance }
}

// `first` is the index of the first target that overlaps the span.
fn Targets.overlap_from(self, first: Size, span: Span) -> Int {
  proved require first < @cover.spans.size and @cover.spans[first].overlaps(span)
  proved require every i in 0..first { @cover.spans[i].is_before(span) }
  claim result == overlap_of(span, @cover.spans)

  end = first + @cover.spans[first..].partition_point(target => target.overlaps(span))
  proof overlap_by_running_totals(span, @cover.spans, @units_before, first, end)
  head = max(0, span.start - @cover.spans[first].start)
  tail = max(0, @cover.spans[end - 1].end - span.end)
  Int(@units_before[end] - @units_before[first] - head - tail)
}

// Returns the sums for the whole layout, and the overlap on each track.
pub fn Targets.totals(self, layout: [Span]) -> Measures {
  proved require none_overlap(layout)
  claim result.are_for(layout, @given)

  var totals = Totals {}, by_track = TrackOverlaps()
  for done, span in layout {
    invariant totals.are_for(layout[..done], @given)
    invariant by_track.are_for(layout[..done], @given)

    nearness = @nearness(span)
    totals.add(nearness)
    proof track_overlap_fits(span.track, layout[..done + 1], @given)
    by_track.add(span.track, nearness.overlap)
  }

  Measures { totals, by_track }
}

// Each burst is a list of indexes into the layout. The targets are only searched once for a span.
pub fn Targets.burst_totals(self, layout: [Span], bursts: [List<Size>]) -> Measures {
  proved require none_overlap(layout) and can_add_by_bursts(layout, bursts)
  claim result.are_for(layout, @given)
  claim result.burst_hits == burst_hits_of(layout, bursts, @given)

  var totals = Totals {}, overlaps = List.filled(layout.size, 0)
  for done, span in layout {
    invariant totals.are_for(layout[..done], @given)
    invariant every i in 0..done { overlaps[i] == overlap_of(layout[i], @given) }

    nearness = @nearness(span)
    totals.add(nearness)
    overlaps[done] = nearness.overlap
  }

  // With long bursts, looking up the track for each span would make a trial half as slow again.
  var burst_hits = 0, by_track = TrackOverlaps()
  proof adds_up_by_bursts(bursts, layout, @given)
  for done, burst in bursts {
    invariant burst_hits == burst_hits_of(layout, bursts[..done], @given)
    invariant every track: Int {
      by_track.on(track) == overlap_by_bursts(track, bursts[..done], layout, @given)
    }

    proof burst_adds_to_its_track(burst, layout, @given, overlaps)
    proof bursts_so_far_fit(bursts, done, layout, @given)
    overlap = burst.sum(i => overlaps[i])
    if overlap > 0 {
      burst_hits += 1
      by_track.add(layout[burst[0]].track, overlap)
    }
  }

  Measures { totals, by_track, burst_hits }
}

inline fn Totals.add(edit self, nearness: Nearness) {
  @overlap += nearness.overlap
  @hits += Int(nearness.overlap > 0)
  if nearness.distance is some(distance) {
    @distance += distance
    @measured += 1
  }
}

// Each span is in just one burst, and each burst is on one track.
pub spec fn can_add_by_bursts(layout: [Span], bursts: [List<Size>]) -> Bool {
  has_each_once(bursts.flat_map(burst => burst), layout.size) and every burst in bursts {
    (every i in burst { i < layout.size })
      and every i in burst { layout[i].track == layout[burst[0]].track }
  }
}

// The number of bursts that have a span that overlaps a target.
pub spec fn burst_hits_of(layout: [Span], bursts: [List<Size>], targets: [Span]) -> Int {
  bursts.count(burst => any i in burst { i < layout.size and overlap_of(layout[i], targets) > 0 })
}

// The number of the span's units that any target covers.
pub spec fn overlap_of(span: Span, targets: [Span]) -> Int {
  range_list(span.start, span.end).count(at => covers(targets, span.track, at))
}

// The least number of units between the span and any target on its track.
pub spec fn distance_of(span: Span, targets: [Span]) -> Int? {
  claim (result is none) == every target in targets { target.track != span.track }
  claim if result is some(least) {
    (any target in targets {
      target.track == span.track and units_between(span, target) == least
    })
      and every target in targets {
        target.track != span.track or least <= units_between(span, target)
      }
  }

  last = targets.last() else return none
  earlier = distance_of(span, targets[..targets.size - 1])
  if last.track != span.track { return earlier }
  min(units_between(span, last), earlier else units_between(span, last))
}

spec fn units_between(a: Span, b: Span) -> Int { max(0, max(a.start, b.start) - min(a.end, b.end)) }

pub spec fn Totals.are_for(self, layout: [Span], targets: [Span]) -> Bool {
  @overlap == layout.sum(span => overlap_of(span, targets))
    and @hits == layout.count(span => overlap_of(span, targets) > 0)
    and @distance == layout.sum(span => distance_of(span, targets) else 0)
    and @measured == layout.count(span => distance_of(span, targets) is not none)
}

pub spec fn Measures.are_for(self, layout: [Span], targets: [Span]) -> Bool {
  @totals.are_for(layout, targets) and @by_track.are_for(layout, targets)
}
