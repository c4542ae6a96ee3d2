// Spans that many tests use.

import ./span { Span }

// A span can't reach further from 0 than this.
pub const far = (1 << 62) - 1

pub const two_tens = [Span { track: 0, start: 0, end: 10 }, Span { track: 1, start: 0, end: 10 }]

// These fill `two_tens`, and only fit there if the two longest share a stretch.
pub const tight = [
  Span { track: 0, start: 0, end: 5 },
  Span { track: 0, start: 5, end: 10 },
  Span { track: 1, start: 0, end: 4 },
  Span { track: 1, start: 4, end: 7 },
  Span { track: 1, start: 7, end: 10 },
]

// Generated spans share a small world, so that they often meet.
pub type SmallTrack = Int where 0 <= it <= 1
pub type SmallStart = Int where -8 <= it <= 16
pub type SmallLength = Int where 1 <= it <= 9
pub type SmallGap = Int where 0 <= it <= 4
pub data Sample { track: SmallTrack, start: SmallStart, length: SmallLength }

pub fn spans_of(samples: [Sample]) -> List<Span> {
  samples.map(s => Span { track: s.track, start: s.start, end: s.start + s.length })
}

// Lists every unit as (track, position), with a repeat for each further span that has it.
pub fn units_of(spans: [Span]) -> List<(Int, Int)> {
  var units = List<(Int, Int)>()
  for span in spans {
    for at in span.start..span.end { units.push((span.track, at)) }
  }

  units
}
