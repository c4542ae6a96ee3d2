// Finds the track whose spans overlap the targets most, and sets it beside the trials.
//
// That track is picked for being the highest, and in a large fleet some track is nearly always high
// by luck. Ranked only among its own trials, it would look like a pattern far too often. So it's
// ranked among each trial's worst track, whichever that is. Every layout is then measured in the
// same way, and if the observed one came by luck, it's as likely to have one rank as another.

// The track whose observed spans overlap the targets by the most units.
pub data WorstTrack {
  track: Int,
  overlap: Int,
  // The mean of this track's own overlap in the trials.
  expected: F64,
  // The number of trials in which any track had at least `overlap`, out of `trials`.
  as_high: Size,
  trials: Size,
}

// The p-value for "more than chance would give to any track".
pub fn WorstTrack.p_high(self) -> F64 { F64(@as_high + 1) / F64(@trials + 1) }

// Each track's overlap in one layout. Only the tracks that have some are listed, so the time for a
// trial doesn't grow with the number of tracks.
pub type TrackOverlaps { units: Map<Int, Int> }

pub fn TrackOverlaps.new() -> TrackOverlaps { TrackOverlaps { units: Map() } }

pub fn TrackOverlaps.add(edit self, track: Int, overlap: Int) {
  if overlap > 0 { @units.get_or_insert(track, 0) += overlap }
}

fn TrackOverlaps.on(self, track: Int) -> Int { @units.get(track) else 0 }

// The worst track, while the trials are being counted. `total` is its own overlap in all of them.
pub type Suspect { track: Int, overlap: Int, total: i128 = 0, as_high: Size = 0, trials: Size = 0 }

// A tie goes to the lowest track. There's no worst if no track has any overlap.
pub fn TrackOverlaps.worst(self) -> Suspect? {
  var worst = 0, most = 0
  for track, overlap in @units {
    if overlap > most or (overlap == most and track < worst) {
      worst = track
      most = overlap
    }
  }

  if most > 0 { Suspect { track: worst, overlap: most } } else { none }
}

pub fn Suspect.count_trial(edit self, trial: TrackOverlaps) {
  @total += trial.on(@track)
  @as_high += Int(trial.units.any((_, overlap) => overlap >= @overlap))
  @trials += 1
}

pub fn Suspect.summarize(self) -> WorstTrack {
  require @trials > 0

  // Dividing before rounding keeps the mean of equal values at just that value, however large.
  expected = F64(@total / @trials) + F64(@total % @trials) / F64(@trials)
  WorstTrack { track: @track, overlap: @overlap, expected, as_high: @as_high, trials: @trials }
}
