// The harm that must never happen, said unit by unit and in terms of what the caller passed in.
// Callers can't import this file, which is only here for its proofs.

import ./scatter { Ground, Length, Span, is_layout }
import ./src/span { covers }

// No unit of a layout is forbidden, outside what was allowed, or in two of its spans.
pub proof fn layouts_do_no_harm(
  allowed: [Span],
  forbidden: [Span],
  lengths: [Length],
  layout: [Span],
  index: Size,
  at: Int,
) {
  require index < layout.size, layout[index].start <= at < layout[index].end

  spec track = layout[index].track

  claim if is_layout(layout, Ground.new(allowed, forbidden), lengths) {
    layout[index].end - layout[index].start == lengths[index]
      and covers(allowed, track, at)
      and not covers(forbidden, track, at)
      and every i, span in layout { span.has_unit(track, at) == (i == index) }
  }
}
