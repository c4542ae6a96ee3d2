// Slow, plain answers to check the package against. They use nothing of it but its types.

import scatter { Mode, Nearness, Span, Totals }

// Lists every way to put spans of these lengths in the stretches, by trying each start for each.
pub fn all_layouts(stretches: [Span], lengths: [Int]) -> List<List<Span>> {
  var layouts: List<List<Span>> = [[]]
  for length in lengths {
    var longer = List<List<Span>>()
    for layout in layouts {
      for stretch in stretches {
        for start in stretch.start..=stretch.end - length {
          span = Span { track: stretch.track, start, end: start + length }
          if layout.all(other => shared_units(span, other) == 0) { longer.push(layout + [span]) }
        }
      }
    }

    layouts = longer
  }

  layouts
}

// Those of the layouts that have at least `spacing` units between any two spans in a stretch.
pub fn spaced_layouts(stretches: [Span], lengths: [Int], spacing: Int) -> List<List<Span>> {
  all_layouts(stretches, lengths).filter(layout => {
    spacing == 0 or plain_bursts(stretches, layout, spacing - 1).size == layout.size
  })
}

pub fn shared_units(a: Span, b: Span) -> Int {
  var shared = 0
  for at in a.start..a.end { shared += Int(a.track == b.track and b.start <= at < b.end) }
  shared
}

// Keeps each span that lies in a stretch, and overlaps none that was kept before it.
pub fn valid_among(spans: [Span], stretches: [Span]) -> List<Span> {
  var kept = List<Span>()
  for span in spans {
    is_on_ground = stretches.any(stretch => shared_units(span, stretch) == span.end - span.start)
    if is_on_ground and kept.all(other => shared_units(span, other) == 0) { kept.push(span) }
  }

  kept
}

// Finds the bursts by going along each stretch a unit at a time, and counting the empty ones.
pub fn plain_bursts(stretches: [Span], spans: [Span], gap: Int) -> List<List<Size>> {
  var bursts = List<List<Size>>()
  for stretch in stretches.sorted_by(stretch => (stretch.track, stretch.start)) {
    var pause: Int? = none
    for at in stretch.start..stretch.end {
      if spans.find_where(span => span.track == stretch.track and span.start <= at < span.end)
          is some(i) {
        if pause is some(units) and units <= gap {
          bursts[bursts.size - 1].push_unique(i)
        } else {
          bursts.push([i])
        }

        pause = 0
      } else {
        pause = pause.map(units => units + 1)
      }
    }
  }

  bursts
}

// Lists every layout of the spans that has the same bursts, with the same spacing inside each.
pub fn all_burst_layouts(
  stretches: [Span],
  spans: [Span],
  gap: Int,
  mode: Mode,
) -> List<List<Span>> {
  bursts = plain_bursts(stretches, spans, gap)
  all_layouts(stretches, spans.map(span => span.end - span.start)).filter(layout => {
    shapes_of(bursts, layout) == shapes_of(bursts, spans)
      and Set.of(plain_bursts(stretches, layout, gap)) == Set.of(bursts)
      and (mode is :across_stretches
        or plain_homes(stretches, layout) == plain_homes(stretches, spans))
  })
}

// The start and end of each span of each burst, counted from the start of the burst's first.
pub fn shapes_of(bursts: [List<Size>], spans: [Span]) -> List<List<(Int, Int)>> {
  bursts.map(burst => {
    origin = spans[burst[0]].start
    burst.map(i => (spans[i].start - origin, spans[i].end - origin))
  })
}

pub fn plain_homes(stretches: [Span], spans: [Span]) -> List<Span?> {
  spans.map(span => stretches.first_where(stretch => shared_units(span, stretch) > 0))
}

// Measures a span by looking at each of its units, and at each unit of each target.
pub fn plain_nearness(span: Span, targets: [Span]) -> Nearness {
  var covered = Set<Int>(), between = List<Int>()
  for target in targets.filter(target => target.track == span.track) {
    for theirs in target.start..target.end {
      for ours in span.start..span.end {
        if ours == theirs { covered.add(ours) }
        between.push(max(0, (ours - theirs).abs() - 1))
      }
    }
  }

  Nearness { overlap: covered.size, distance: between.min() }
}

pub fn plain_totals(spans: [Span], targets: [Span]) -> Totals {
  near = spans.map(span => plain_nearness(span, targets))
  distances = near.filter_map(one => one.distance)
  Totals {
    overlap: near.sum(one => one.overlap),
    hits: near.count(one => one.overlap > 0),
    distance: distances.sum(),
    measured: distances.size,
  }
}

pub fn plain_track_overlap(track: Int, spans: [Span], targets: [Span]) -> Int {
  Int(plain_totals(spans.filter(span => span.track == track), targets).overlap)
}

// Goes up through the tracks, and keeps each that has more overlap than any before it.
pub fn plain_worst_track(spans: [Span], targets: [Span]) -> Int? {
  var worst: Int? = none, most = 0
  for track in spans.map(span => span.track).sorted() {
    overlap = plain_track_overlap(track, spans, targets)
    if overlap > most {
      worst = track
      most = overlap
    }
  }

  worst
}

pub fn plain_burst_hits(bursts: [List<Size>], spans: [Span], targets: [Span]) -> Size {
  bursts.count(burst => plain_totals(burst.map(i => spans[i]), targets).hits > 0)
}
