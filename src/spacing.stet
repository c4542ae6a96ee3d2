// Keeps the spans in a stretch at least some number of units apart, as bursts have to be.
//
// Pad each span with that many units at its end, and the stretch too, since the last span needs no
// margin. The spans are then far enough apart just if the padded ones don't overlap. So whatever
// places or counts spans that mustn't overlap can do so for these, by using the padded lengths.

import ./span { Length, Span }

// The fewest units that may lie between two spans in a stretch. With 0, they may touch.
pub type Spacing = i128 where 0 <= it <= 1 << 63
pub type Padded = i128 where 1 <= it < 1 << 64

pub fn pad(length: Length, spacing: Spacing) -> Padded { length + spacing }

// The longest span that still fits in this much room, beside one of this length.
pub fn room_after(room: Int, length: Length, spacing: Spacing) -> Int {
  Int(max(0, room - pad(length, spacing)))
}

pub spec fn padded(lengths: [Length], spacing: Spacing) -> List<Padded> {
  lengths.map(length => pad(length, spacing))
}

// Any two of the spans that lie in this stretch have at least `spacing` units between them.
pub spec fn are_spaced_in(spans: [Span], stretch: Span, spacing: Int) -> Bool {
  every j in 0..spans.size {
    every i in 0..j {
      if stretch.contains(spans[i]) and stretch.contains(spans[j]) {
        spans[i].end + spacing <= spans[j].start or spans[j].end + spacing <= spans[i].start
      }
    }
  }
}

pub spec fn are_spaced(spans: [Span], stretches: [Span], spacing: Int) -> Bool {
  every stretch in stretches { are_spaced_in(spans, stretch, spacing) }
}
