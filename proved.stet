// The harm that must never happen, said unit by unit and in terms of what the caller passed in.
// Callers can't import this file, which is only here for its proofs.

import ./scatter { Gap, Ground, Length, Source, Span, is_layout }
import ./src/bursts { are_bursts, keeps_bursts }
import ./src/loads { is_roomy }
import ./src/source { draw_below }
import ./src/spacing { Spacing }
import ./src/span { covers, crosses, lengths_of }

// No unit of a layout is forbidden, outside what was allowed, or in two of its spans.
pub proof fn layouts_do_no_harm(
  allowed: [Span],
  forbidden: [Span],
  lengths: [Length],
  layout: [Span],
  index: Size,
  at: Int,
) {
  require index < layout.size, layout[index].start <= at < layout[index].end

  spec track = layout[index].track

  claim if is_layout(layout, Ground.new(allowed, forbidden), lengths) {
    layout[index].end - layout[index].start == lengths[index]
      and covers(allowed, track, at)
      and not covers(forbidden, track, at)
      and every i, span in layout { span.has_unit(track, at) == (i == index) }
  }
}

// No good place is lost. A span lies in a stretch if each of its units is allowed and not
// forbidden, and it doesn't pass a point where allowed stretches only touch. Otherwise it doesn't.
pub proof fn ground_holds_what_it_should(allowed: [Span], forbidden: [Span], span: Span) {
  spec stretches = Ground.new(allowed, forbidden).stretches()
  spec is_permitted = every at in span.start..span.end {
    covers(allowed, span.track, at) and not covers(forbidden, span.track, at)
  }

  spec is_unbroken = every at in span.start + 1..span.end { crosses(allowed, span.track, at) }
  claim (any stretch in stretches { stretch.contains(span) }) == (is_permitted and is_unbroken)

  if is_permitted and is_unbroken and every stretch in stretches { not stretch.contains(span) } {
    // The stretch that has the first unit ends too soon, and no other can run across its end.
    prove covers(stretches, span.track, span.start)
    if stretches.first_where(stretch => stretch.has_unit(span.track, span.start)) is some(first) {
      prove crosses(stretches, span.track, first.end)
    }
  }
}

// The condition on which calls across stretches are sure to succeed isn't a rare one.
pub proof fn one_long_stretch_is_roomy(
  stretches: [Span],
  lengths: [Length],
  spacing: Spacing,
  index: Size,
) {
  require index < stretches.size
  require lengths.sum() + (lengths.size - 1) * spacing <= stretches[index].length()
  claim is_roomy(stretches, lengths, spacing)
}

// No incident is torn, stretched or mirrored, and no other outage lands inside it. This is said of
// a burst as far as any one of its spans, which is the one at `last`.
pub proof fn bursts_stay_whole(
  ground: Ground,
  spans: [Span],
  gap: Gap,
  bursts: [List<Size>],
  layout: [Span],
  index: Size,
  last: Size,
) {
  require are_bursts(bursts, ground, spans, gap), index < bursts.size, last < bursts[index].size
  require is_layout(layout, ground, lengths_of(spans)), keeps_bursts(layout, ground, spans, gap)

  spec burst = bursts[index]
  spec from = layout[burst[0]]
  spec to = layout[burst[last]]

  decreases last

  claim any stretch in ground.stretches() { stretch.contains(from) and stretch.contains(to) }
  claim to.start - from.start == spans[burst[last]].start - spans[burst[0]].start
  claim every i, span in layout {
    if span.track == from.track and from.start < span.end and span.start < to.end { burst.has(i) }
  }

  if last > 0 {
    bursts_stay_whole(ground, spans, gap, bursts, layout, index, last - 1)
  }
}

// Every call that takes retries accepts any Int from 0 up. A parameter's type is checked where the
// call is made, so the calls' own claims can't say this.
pub fn any_retries_are_accepted(
  ground: Ground,
  spans: [Span],
  gap: Gap,
  retries: Int,
  edit source: any Source,
) {
  require retries >= 0
  claim never panics except [draw_below]

  _ = scatter.place(ground, spans.map(span => span.length()), edit source, retries)
  _ = scatter.shuffle_across(ground, spans, edit source, retries)
  _ = scatter.shuffle_bursts_across(ground, spans, gap, edit source, retries)
}
