// Spans for generated tests. They share a small world, so that they often meet.

import ./span { Span }

pub type SmallTrack = Int where 0 <= it <= 1
pub type SmallStart = Int where -8 <= it <= 16
pub type SmallLength = Int where 1 <= it <= 9
pub type SmallGap = Int where 0 <= it <= 4
pub data Sample { track: SmallTrack, start: SmallStart, length: SmallLength }

pub fn spans_of(samples: [Sample]) -> List<Span> {
  samples.map(s => Span { track: s.track, start: s.start, end: s.start + s.length })
}

// Lists every unit as (track, position), with a repeat for each further span that has it.
pub fn units_of(spans: [Span]) -> List<(Int, Int)> {
  var units = List<(Int, Int)>()
  for span in spans {
    for at in span.start..span.end { units.push((span.track, at)) }
  }

  units
}
