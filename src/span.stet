// A span is a run of whole units on one track. Stretches of ground are spans too.

// These limits keep every length and every distance within an Int.
pub type Position = Int where -(1 << 62) < it < 1 << 62
pub type Length = Int where it >= 1

// The units from `start` up to, but not including, `end`. So spans that only touch don't overlap.
pub data Span { track: Int, start: Position, end: Position } where start < end

pub data InvalidSpan { start: Int, end: Int }

InvalidSpan is Shown {
  fn text(self) -> Text {
    "{@start}..{@end} isn't a span: it must end after it starts, with both ends within 2^62 of 0"
  }
}

// Makes a span from numbers that nothing has checked yet.
pub fn Span.new(track: Int, start: Int, end: Int) -> Span fails InvalidSpan {
  claim succeeds == (-(1 << 62) < start < end < 1 << 62)
  claim if succeeds {
    result.track == track and result.start == start and result.end == end
  }

  if start < end and Position.of(start) is some(from) and Position.of(end) is some(to) {
    return Span { track, start: from, end: to }
  }

  fail InvalidSpan { start, end }
}

pub fn Span.length(self) -> Length { @end - @start }

pub fn Span.contains(self, inner: Span) -> Bool {
  @track == inner.track and @start <= inner.start and inner.end <= @end
}

pub fn Span.overlaps(self, other: Span) -> Bool {
  claim result == any at: Int { @has_unit(@track, at) and other.has_unit(@track, at) }

  spec first = max(@start, other.start)
  prove if @track == other.track and @start < other.end and other.start < @end {
    @has_unit(@track, first) and other.has_unit(@track, first)
  }

  @track == other.track and @start < other.end and other.start < @end
}

// Whether this is on an earlier track than `other`, or ends by the time that `other` starts.
internal fn Span.is_before(self, other: Span) -> Bool {
  @track < other.track or (@track == other.track and @end <= other.start)
}

pub spec fn Span.has_unit(self, track: Int, at: Int) -> Bool {
  @track == track and @start <= at < @end
}

pub spec fn covers(spans: [Span], track: Int, at: Int) -> Bool {
  any span in spans { span.has_unit(track, at) }
}

// Whether one of the spans runs across `at`, and so has both that unit and the one before it.
pub spec fn crosses(spans: [Span], track: Int, at: Int) -> Bool {
  any span in spans { span.runs_across(track, at) }
}

pub spec fn Span.runs_across(self, track: Int, at: Int) -> Bool {
  @track == track and @start < at < @end
}

// Whether the spans cover neither the unit at `at` nor the one before it.
pub spec fn is_clear_around(spans: [Span], track: Int, at: Int) -> Bool {
  not covers(spans, track, at - 1) and not covers(spans, track, at)
}

pub spec fn none_overlap(spans: [Span]) -> Bool {
  every j in 0..spans.size {
    every i in 0..j { not spans[i].overlaps(spans[j]) }
  }
}

pub spec fn lengths_of(spans: [Span]) -> List<Length> { spans.map(span => span.length()) }
