// Finds the track whose spans overlap the targets most, and sets it beside the trials.
//
// That track is picked for being the highest, and in a large fleet some track is nearly always high
// by luck. Ranked only among its own trials, it would look like a pattern far too often. So it's
// ranked among each trial's worst track, whichever that is. Every layout is then measured in the
// same way, and if the observed one came by luck, it's as likely to have one rank as another.

import ./span { Span }
import ./targets { overlap_of }
import ./track_sums { overlap_on }

// The track whose observed spans overlap the targets by the most units.
pub data WorstTrack {
  track: Int,
  overlap: Int,
  // The mean of this track's own overlap in the trials.
  expected: F64,
  // The number of trials in which any track had at least `overlap`, out of `trials`.
  as_high: Size,
  trials: Size,
}

// The p-value for "more than chance would give to any track".
pub fn WorstTrack.p_high(self) -> F64 {
  claim result == F64(1 + @as_high) / F64(1 + @trials)
  claim if @as_high <= @trials { 0.0 < result <= 1.0 }

  F64(@as_high + 1) / F64(@trials + 1)
}

// Each track's overlap in one layout. Only the tracks that have some are listed, so the time for a
// trial doesn't grow with the number of tracks.
pub type TrackOverlaps { units: Map<Int, Int> }
  claim every _, overlap in @units { overlap > 0 }

pub fn TrackOverlaps.new() -> TrackOverlaps {
  claim every track: Int { result.on(track) == 0 }

  TrackOverlaps { units: Map() }
}

pub fn TrackOverlaps.add(edit self, track: Int, overlap: Int) {
  proved require 0 <= overlap and @on(track) + overlap <= Int.max_value()
  claim every own: Int {
    @on(own) == (old self).on(own) + if own == track { overlap } else { 0 }
  }

  if overlap > 0 { @units.get_or_insert(track, 0) += overlap }
}

pub fn TrackOverlaps.on(self, track: Int) -> Int { @units.get(track) else 0 }

// The worst track, while the trials are being counted. `total` is its own overlap in all of them.
pub type Suspect { track: Int, overlap: Int, total: i128 = 0, as_high: Size = 0, trials: Size = 0 }
  claim @overlap > 0 and @as_high <= @trials and 0 <= @total <= @trials * Int.max_value()

// A tie goes to the lowest track. There's no worst if no track has any overlap.
pub fn TrackOverlaps.worst(self) -> Suspect? {
  claim if result is none {
    every track: Int { @on(track) <= 0 }
  }

  claim if result is some(named) {
    named.overlap > 0
      and named.overlap == @on(named.track)
      and named.is_new()
      and every other: Int {
        @on(other) < named.overlap or (@on(other) == named.overlap and named.track <= other)
      }
  }

  var worst = 0, most = 0
  for track, overlap in @units {
    invariant every other, units in @units {
      _rest.has(other) or units < most or (units == most and worst <= other)
    }

    if overlap > most or (overlap == most and track < worst) {
      worst = track
      most = overlap
    }
  }

  if most > 0 { Suspect { track: worst, overlap: most } } else { none }
}

pub fn Suspect.count_trial(edit self, trial: TrackOverlaps) {
  claim @follows(old self, trial)

  @total += trial.on(@track)
  @as_high += Int(trial.units.any((_, overlap) => overlap >= @overlap))
  @trials += 1
}

pub fn Suspect.summarize(self) -> WorstTrack {
  require @trials > 0

  // Dividing before rounding keeps the mean of equal values at just that value, however large.
  expected = F64(@total / @trials) + F64(@total % @trials) / F64(@trials)
  WorstTrack { track: @track, overlap: @overlap, expected, as_high: @as_high, trials: @trials }
}

pub spec fn TrackOverlaps.are_for(self, layout: [Span], targets: [Span]) -> Bool {
  every track: Int { @on(track) == overlap_on(track, layout, targets) }
}

// This is the worst track of these spans, after trials with these layouts.
pub spec fn is_worst_track(
  named: WorstTrack?,
  spans: [Span],
  layouts: [List<Span>],
  targets: [Span],
) -> Bool {
  worst = named else return are_clear(spans, targets)
  total = total_on(worst.track, layouts, targets)
  count = layouts.size
  is_worst(worst.track, worst.overlap, spans, targets)
    and worst.trials == count
    and worst.as_high == count_as_high(worst.overlap, layouts, targets)
    and count > 0
    and 0 <= total / count <= Int.max_value()
    and identical(worst.expected, F64(total / count) + F64(total % count) / F64(count))
}

// The same, while the trials are still being counted.
pub spec fn is_suspect(
  named: Suspect?,
  spans: [Span],
  layouts: [List<Span>],
  targets: [Span],
) -> Bool {
  worst = named else return are_clear(spans, targets)
  is_worst(worst.track, worst.overlap, spans, targets)
    and worst.trials == layouts.size
    and worst.as_high == count_as_high(worst.overlap, layouts, targets)
    and worst.total == total_on(worst.track, layouts, targets)
}

pub spec fn Suspect.is_new(self) -> Bool { @total == 0 and @as_high == 0 and @trials == 0 }

// This is `before` with one more trial counted.
pub spec fn Suspect.follows(self, before: Suspect, trial: TrackOverlaps) -> Bool {
  @track == before.track
    and @overlap == before.overlap
    and @trials == before.trials + 1
    and @total == before.total + trial.on(@track)
    and @as_high == before.as_high + Int(any track: Int { trial.on(track) >= @overlap })
}

// Counting a trial by its tracks' overlaps is the same as counting it by its layout.
pub proof fn one_more_trial(
  before: Suspect?,
  after: Suspect?,
  trial: TrackOverlaps,
  spans: [Span],
  layouts: [List<Span>],
  layout: List<Span>,
  targets: [Span],
) {
  require is_suspect(before, spans, layouts, targets), trial.are_for(layout, targets)
  require if before is some(was) {
    after is some(now) and now.follows(was, trial)
  } else {
    after is none
  }

  claim is_suspect(after, spans, layouts + [layout], targets)
}

// If no track has any overlap, then no span has.
pub proof fn clear_tracks_have_clear_spans(spans: [Span], targets: [Span]) {
  claim every span in spans {
    0 <= overlap_of(span, targets) <= overlap_on(span.track, spans, targets)
  }
}

spec fn are_clear(spans: [Span], targets: [Span]) -> Bool {
  every span in spans { overlap_of(span, targets) == 0 }
}

// The track has just this overlap. No track has more, and no lower one has as much.
spec fn is_worst(track: Int, overlap: Int, spans: [Span], targets: [Span]) -> Bool {
  overlap > 0 and overlap == overlap_on(track, spans, targets) and every other: Int {
    overlap_on(other, spans, targets) < overlap
      or (overlap_on(other, spans, targets) == overlap and track <= other)
  }
}

spec fn total_on(track: Int, layouts: [List<Span>], targets: [Span]) -> Int {
  layouts.sum(layout => overlap_on(track, layout, targets))
}

spec fn count_as_high(overlap: Int, layouts: [List<Span>], targets: [Span]) -> Int {
  layouts.count(layout => is_as_high(overlap, layout, targets))
}

spec fn is_as_high(overlap: Int, layout: [Span], targets: [Span]) -> Bool {
  any track: Int { overlap_on(track, layout, targets) >= overlap }
}
