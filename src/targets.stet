// Measures spans against a second set, the targets, which never move.

import ./cover { Cover }
import ./span { Span }

// `overlap` counts the span's units that any target covers. `distance` counts the units between it
// and the nearest target, so it's 0 if they overlap or touch, and none if its track has no target.
pub data Nearness { overlap: Int, distance: Int? }

// The sums for a whole layout. `hits` is the number of spans that overlap a target, and `distance`
// is the sum over the `measured` spans, which are those whose track has a target.
pub data Totals { overlap: i128 = 0, hits: Size = 0, distance: i128 = 0, measured: Size = 0 }

// `units_before` has the running total of the cover's lengths, starting from 0, so that a span
// takes no longer to measure if it overlaps many targets.
pub type Targets { cover: Cover, units_before: List<i128> }

pub fn Targets.new(spans: [Span]) -> Targets {
  cover = Cover.of(spans)
  var units_before: List<i128> = [0]
  for i, span in cover.spans { units_before.push(units_before[i] + span.length()) }
  Targets { cover, units_before }
}

pub fn Targets.nearness(self, span: Span) -> Nearness {
  next = @cover.first_reaching(span)
  if @cover.spans.get(next) is some(target) and target.overlaps(span) {
    return Nearness { overlap: @overlap_from(next, span), distance: 0 }
  }

  var distance: Int? = none
  for target in @cover.spans[max(next - 1, 0)..min(next + 1, @cover.spans.size)] {
    if target.track != span.track { continue }
    gap = max(target.start - span.end, span.start - target.end)
    distance = if distance is some(other) { min(gap, other) } else { gap }
  }

  Nearness { overlap: 0, distance }
}

// `first` is the index of the first target that overlaps the span.
fn Targets.overlap_from(self, first: Size, span: Span) -> Int {
  end = first + @cover.spans[first..].partition_point(target => target.overlaps(span))
  head = max(0, span.start - @cover.spans[first].start)
  tail = max(0, @cover.spans[end - 1].end - span.end)
  Int(@units_before[end] - @units_before[first] - head - tail)
}

pub fn Targets.totals(self, layout: [Span]) -> Totals {
  var totals = Totals {}
  for span in layout {
    nearness = @nearness(span)
    totals.overlap += nearness.overlap
    totals.hits += Int(nearness.overlap > 0)
    if nearness.distance is some(distance) {
      totals.distance += distance
      totals.measured += 1
    }
  }

  totals
}
