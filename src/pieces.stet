// What a comparison's trials move: each span by itself, or each burst as one piece.

import ./bursts { Bursts, Gap, are_bursts, are_extents, keeps_bursts, moving_keeps_bursts }
import ./checks {
  check_apart, check_lengths, is_due_off_ground, is_due_overlapping, is_first_too_long, own_homes,
}
import ./failures { OffGround, Overlapping, TooLong }
import ./ground { Ground }
import ./layout { is_layout, keeps_stretches }
import ./loads { apart_spans_fit, are_at_home, have_room }
import ./spacing { Spacing, are_spaced }
import ./span { Length, Span, lengths_of, none_overlap }
import ./targets { Measures, Targets, burst_hits_of, can_add_by_bursts }
import ./track_sums { has_each_once }

// `lengths` and `homes` have each piece's extent and the stretch where it was observed. Two pieces
// in a stretch have to keep `spacing` units between them.
pub type Pieces {
  pub readonly lengths: List<Length>,
  pub readonly homes: List<Size>,
  pub readonly spacing: Spacing,
  pub readonly bursts: Bursts?,
}

pub fn Pieces.of_spans(ground: Ground, spans: [Span]) -> Pieces
    fails TooLong | OffGround | Overlapping {
  claim if succeeds { result.are_of(ground, spans) and result.bursts is none }
  claim succeeds == (ground.holds(spans) and none_overlap(spans))
  claim if fails TooLong(named) { is_first_too_long(named, ground, lengths_of(spans)) }
  claim if fails OffGround(named) { is_due_off_ground(named, ground, spans) }
  claim if fails Overlapping(pair) { is_due_overlapping(pair, ground, spans) }

  lengths = spans.map(span => span.length())
  check_lengths(ground, lengths)
  homes = own_homes(ground, spans)
  _ = check_apart(spans)
  proof apart_spans_fit(spans, ground.stretches())
  Pieces { lengths, homes, spacing: 0, bursts: none }
}

pub fn Pieces.of_bursts(ground: Ground, spans: [Span], gap: Gap) -> Pieces
    fails TooLong | OffGround | Overlapping {
  claim if succeeds {
    result.are_of(ground, spans) and result.bursts is not none and result.spacing == gap + 1
  }

  claim succeeds == (ground.holds(spans) and none_overlap(spans))
  claim if fails TooLong(named) { is_first_too_long(named, ground, lengths_of(spans)) }
  claim if fails OffGround(named) { is_due_off_ground(named, ground, spans) }
  claim if fails Overlapping(pair) { is_due_overlapping(pair, ground, spans) }

  bursts = Bursts(ground, spans, gap)
  Pieces { lengths: bursts.lengths, homes: bursts.homes, spacing: bursts.spacing, bursts }
}

pub fn Pieces.count(self) -> Size { @lengths.size }

// Returns the spans, in the order that they were given, with the pieces moved to these extents.
pub fn Pieces.moved_to(self, take extents: List<Span>) -> List<Span> {
  proved require lengths_of(extents) == @lengths
  proved require if @bursts is some(bursts) { bursts.lengths == @lengths }
  claim @lie_at(result, old extents)

  if @bursts is some(bursts) { bursts.moved_to(extents) } else { extents }
}

pub fn Pieces.measure(self, layout: [Span], targets: Targets) -> Measures {
  proved require none_overlap(layout)
  proved require if @bursts is some(bursts) { can_add_by_bursts(layout, bursts.members) }
  claim result.are_for(layout, targets.given)
  claim if @bursts is some(bursts) {
    result.burst_hits == burst_hits_of(layout, bursts.members, targets.given)
  }

  if @bursts is some(bursts) {
    targets.burst_totals(layout, bursts.members)
  } else {
    targets.totals(layout)
  }
}

// These are the spans or their bursts, which are a valid layout on this ground.
pub spec fn Pieces.are_of(self, ground: Ground, spans: [Span]) -> Bool {
  none_overlap(spans)
    and have_room(ground.stretches(), @lengths, @homes, @spacing)
    and (every length in @lengths { not ground.is_too_short_for(length) })
    and if @bursts is some(bursts) {
      @lengths == bursts.lengths
        and @homes == bursts.homes
        and @spacing >= 1
        and bursts.are_of(ground, spans, @spacing - 1)
        and are_bursts(bursts.members, ground, spans, @spacing - 1)
        and has_each_once(bursts.members.flat_map(burst => burst), spans.size)
    } else {
      @lengths == lengths_of(spans)
        and are_at_home(spans, ground.stretches(), @homes)
        and @spacing == 0
    }
}

pub spec fn Pieces.lie_at(self, layout: [Span], extents: [Span]) -> Bool {
  if @bursts is some(bursts) { bursts.lie_at(layout, extents) } else { layout == extents }
}

// A valid layout of the pieces gives a valid layout of the spans, which keeps any bursts.
pub proof fn moving_gives_a_layout(
  pieces: Pieces,
  ground: Ground,
  spans: [Span],
  homes: [Size],
  extents: [Span],
  layout: [Span],
) {
  require pieces.are_of(ground, spans), pieces.lie_at(layout, extents)
  require lengths_of(extents) == pieces.lengths, are_at_home(extents, ground.stretches(), homes)
  require none_overlap(extents), are_spaced(extents, ground.stretches(), pieces.spacing)

  claim is_layout(layout, ground, lengths_of(spans))
  claim if homes == pieces.homes { keeps_stretches(layout, ground, spans) }
  claim if pieces.bursts is some(bursts) {
    keeps_bursts(layout, ground, spans, pieces.spacing - 1)
      and are_extents(extents, bursts.members, layout)
  }

  if pieces.bursts is some(bursts) {
    moving_keeps_bursts(bursts, ground, spans, Int(pieces.spacing - 1), homes, extents, layout)
  }
}
