// The units that some spans cover, kept in order so that they can be searched.

import ./span { Span, covers, crosses, is_clear_around }

pub type Cover { pub readonly spans: List<Span> }
  claim are_in_order(@spans)

// Joins the spans that overlap. Those that only touch stay apart, as one day does from the next.
pub fn Cover.of(spans: [Span]) -> Cover {
  claim every track: Int {
    every at: Int { covers(result.spans, track, at) == covers(spans, track, at) }
  }

  claim every track: Int {
    every at: Int {
      crosses(result.spans, track, at) == crosses(spans, track, at)
    }
  }

  sorted = spans.sorted_by(span => (span.track, span.start))
  var joined = List<Span>()
  for done, span in sorted {
    invariant every earlier in joined {
      every k in done..sorted.size {
        earlier.track < sorted[k].track
          or (earlier.track == sorted[k].track and earlier.start <= sorted[k].start)
      }
    }

    invariant every track: Int {
      every at: Int {
        covers(joined, track, at) == covers(sorted[..done], track, at)
      }
    }

    invariant every track: Int {
      every at: Int {
        crosses(joined, track, at) == crosses(sorted[..done], track, at)
      }
    }

    if joined.last() is some(last) and last.overlaps(span) {
      joined[joined.size - 1] = Span { ..last, end: max(last.end, span.end) }
    } else {
      joined.push(span)
    }
  }

  Cover { spans: joined }
}

// Returns the index of the first span that isn't wholly before `span`, or the number of spans.
pub fn Cover.first_reaching(self, span: Span) -> Size {
  claim result <= @spans.size
  claim every i in 0..@spans.size { @spans[i].is_before(span) == (i < result) }

  @spans.partition_point(other => other.is_before(span))
}

// Returns the index of the span that holds the whole of `span`.
pub fn Cover.find_containing(self, span: Span) -> Size? {
  claim if result is some(i) { i < @spans.size and @spans[i].contains(span) }
  claim (result is none) == every outer in @spans { not outer.contains(span) }

  index = @first_reaching(span)
  if index < @spans.size and @spans[index].contains(span) { index } else { none }
}

// Returns what's left when the units of `cuts` are taken away.
pub fn Cover.without(self, cuts: Cover) -> Cover {
  claim every track: Int {
    every at: Int {
      covers(result.spans, track, at)
        == (covers(@spans, track, at) and not covers(cuts.spans, track, at))
    }
  }

  claim every track: Int {
    every at: Int {
      crosses(result.spans, track, at)
        == (crosses(@spans, track, at) and is_clear_around(cuts.spans, track, at))
    }
  }

  var left = List<Span>()
  for done, span in @spans {
    invariant every piece in left {
      every k in done..@spans.size { piece.is_before(@spans[k]) }
    }

    left.append(cuts.gaps_in(span))
  }

  Cover { spans: left }
}

// Returns the pieces of `span` that aren't covered.
fn Cover.gaps_in(self, span: Span) -> List<Span> {
  claim are_in_order(result)
  claim every gap in result { span.contains(gap) }
  claim every track: Int {
    every at: Int {
      covers(result, track, at) == (span.has_unit(track, at) and not covers(@spans, track, at))
    }
  }

  claim every track: Int {
    every at: Int {
      crosses(result, track, at)
        == (span.runs_across(track, at) and is_clear_around(@spans, track, at))
    }
  }

  var gaps = List<Span>(), start = span.start, next = @first_reaching(span)
  while next < @spans.size and @spans[next].overlaps(span) {
    invariant span.start <= start and are_in_order(gaps)
    invariant every gap in gaps { span.contains(gap) and gap.end <= start }
    invariant every k in 0..next {
      @spans[k].is_before(span) or (@spans[k].track == span.track and @spans[k].end <= start)
    }

    invariant every k in next..@spans.size {
      not @spans[k].is_before(span)
        and (@spans[k].track > span.track or start == span.start or start <= @spans[k].start)
    }

    invariant every track: Int {
      every at: Int {
        covers(gaps, track, at)
          == (span.has_unit(track, at) and at < start and not covers(@spans, track, at))
      }
    }

    invariant every track: Int {
      every at: Int {
        crosses(gaps, track, at)
          == (span.runs_across(track, at) and at <= start and is_clear_around(@spans, track, at))
      }
    }

    cut = @spans[next]
    if start < cut.start { gaps.push(Span { ..span, start, end: cut.start }) }
    start = cut.end
    next += 1
  }

  if start < span.end { gaps.push(Span { ..span, start }) }
  gaps
}

pub spec fn are_in_order(spans: [Span]) -> Bool {
  every j in 0..spans.size {
    every i in 0..j { spans[i].is_before(spans[j]) }
  }
}
