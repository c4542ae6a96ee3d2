// Finds the track whose spans overlap the targets most.

// Each track's overlap in one layout. Only the tracks that have some are listed, so the time for a
// trial doesn't grow with the number of tracks.
pub type TrackOverlaps { units: Map<Int, Int> }

pub fn TrackOverlaps.new() -> TrackOverlaps { TrackOverlaps { units: Map() } }

pub fn TrackOverlaps.add(edit self, track: Int, overlap: Int) {
  if overlap > 0 { @units.get_or_insert(track, 0) += overlap }
}

// The track whose observed spans overlap the targets by the most units.
pub data WorstTrack { track: Int, overlap: Int }

// A tie goes to the lowest track. There's no worst if no track has any overlap.
pub fn TrackOverlaps.worst(self) -> WorstTrack? {
  most = try @units.values().max()
  track = try @units.keys().filter(own => @units[own] == most).min()
  WorstTrack { track, overlap: most }
}
