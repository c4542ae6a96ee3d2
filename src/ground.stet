// The stretches where spans may lie.

import ./cover { Cover, are_in_order }
import ./ranking { Ranking }
import ./span { Span, covers, crosses, is_clear_around }

pub type Ground { cover: Cover, ranking: Frozen<Ranking> }
  claim @ranking.is_of(@cover.spans)

// Returns the `allowed` stretches less the `forbidden` ones, which may come in any order. Allowed
// stretches that overlap become one. Those that only touch stay apart, so no span is placed across
// the point where they meet.
pub fn Ground.new(allowed: [Span], forbidden: [Span] = []) -> Ground {
  claim never panics
  claim terminates
  claim every track: Int {
    every at: Int {
      covers(result.stretches(), track, at)
        == (covers(allowed, track, at) and not covers(forbidden, track, at))
    }
  }

  // A stretch runs on just where an allowed one does, and nothing is forbidden on either side.
  claim every track: Int {
    every at: Int {
      crosses(result.stretches(), track, at)
        == (crosses(allowed, track, at) and is_clear_around(forbidden, track, at))
    }
  }

  cover = Cover.of(allowed).without(Cover.of(forbidden))
  Ground { ranking: Frozen.of(Ranking(cover.spans)), cover }
}

// Returns the stretches, by track and then by start. No two overlap.
pub fn Ground.stretches(self) -> [Span] {
  claim are_in_order(result)

  @cover.spans
}

// Returns the stretches by length.
internal fn Ground.ranked(self) -> Frozen<Ranking> {
  claim result.is_of(@stretches())

  @ranking
}

// Returns the index of the stretch that holds the whole of `span`, if one does.
pub fn Ground.find_stretch(self, span: Span) -> Size? {
  claim if result is some(i) { i < @stretches().size and @stretches()[i].contains(span) }
  claim (result is none) == every stretch in @stretches() { not stretch.contains(span) }

  @cover.find_containing(span)
}

// Whether a span of this length is too long for every stretch.
pub spec fn Ground.is_too_short_for(self, length: Int) -> Bool {
  every stretch in @stretches() { stretch.length() < length }
}

// Whether every span lies wholly inside a stretch.
pub spec fn Ground.holds(self, spans: [Span]) -> Bool {
  every span in spans {
    any stretch in @stretches() { stretch.contains(span) }
  }
}

// The number of units in all the stretches.
pub spec fn Ground.room(self) -> Int { @stretches().sum(stretch => stretch.length()) }
