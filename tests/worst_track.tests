import random
import scatter { Comparison, Gap, Ground, Mode, Span, Trials, WorstTrack }
import ../src/samples { Sample, SmallGap, far, spans_of }
import ../test/any_gap { compare_pieces }
import ./model {
  all_burst_layouts, all_layouts, plain_track_overlap, plain_worst_track, valid_among,
}

data Fleet { stretches: List<Span>, spans: List<Span>, targets: List<Span> }

fn Fleet.compare(self, mode: Mode, gap: Gap?, trials: Trials = 99, seed: Int = 1) -> Comparison {
  var rng = random.new(seed)
  compare_pieces(Ground(@stretches), @spans, gap, @targets, mode, edit rng, trials).spans
}

fn worst_of(found: Comparison) -> WorstTrack {
  found.worst_track else panic("a span overlaps a target")
}

const gaps: List<Gap?> = [none, 0, 10]

test "the worst track has the most overlap, and not the most units" {
  stretches = [Span(0, 5, 15), Span(0, 30, 35), Span(1, 20, 32), Span(2, 50, 90)].list()
  targets = List.filled_by(3, track => Span(track, 10, 40))
  found = Fleet { stretches, spans: stretches, targets }.compare(each(Mode.all), each(gaps))
  worst = worst_of(found)
  expect worst.track == 1 and worst.overlap == 12 and found.observed.overlap == 22
  expect worst.expected == 12.0 and worst.p_high() == 1.0
}

test "a tie goes to the lowest track, and a unit under two targets counts once" {
  (high, low) = each((7, -3), (Int.max_value(), Int.min_value()))
  stretches = [Span(high, 0, 10), Span(low, 0, 10)].list()
  targets = [Span(high, 0, 3), Span(high, 1, 4), Span(low, 6, 10)].list()
  fleet = Fleet { stretches, spans: stretches, targets }
  worst = worst_of(fleet.compare(each(Mode.all), each(gaps)))
  expect worst.track == low and worst.overlap == 4
}

test "there is no worst track unless an observed span overlaps a target" {
  (mode, gap) = (each(Mode.all), each(gaps))
  fleet = Fleet { stretches: [Span(0, 0, 20)], spans: [Span(0, 0, 5)], targets: [Span(0, 5, 9)] }
  found = fleet.compare(mode, gap)
  expect found.worst_track is none and found.overlap.above > 0
  expect Fleet { ..fleet, spans: [] }.compare(mode, gap).worst_track is none
  expect Fleet { ..fleet, targets: [] }.compare(mode, gap).worst_track is none
}

test "the greatest overlaps are told apart by one unit" {
  stretches = [Span(0, -far, far), Span(1, -far, far)].list()
  fleet = Fleet { stretches, spans: stretches, targets: [Span(0, -far, far - 1), stretches[1]] }
  worst = worst_of(fleet.compare(each(Mode.all), each(gaps)))
  expect worst.track == 1 and worst.overlap == Int.max_value() - 1
  expect worst.expected == F64(worst.overlap) and worst.p_high() == 1.0
}

test "a track with the same overlap in every trial expects just that" {
  length = each(86_400_000_000_123, 31_536_000_123_456_789)  // A day and a year, in nanoseconds.
  whole = Span(0, 0, 2 * length)
  fleet = Fleet { stretches: [whole], spans: [Span(0, 0, length)], targets: [whole] }
  for trials in 100..200 {
    expect worst_of(fleet.compare(:within_stretch, none, trials)).expected == F64(length)
  }
}

// Within stretches, the exact mean is 55/91, and the exact p-value is 1/91.
test "the only track with a target has the figures of the whole overlap" {
  fleet = Fleet {
    stretches: [Span(0, 0, 100), Span(1, 0, 100)],
    spans: [Span(0, 40, 60), Span(1, 0, 10)],
    targets: [Span(1, 0, 10)],
  }

  mode = each(Mode.all)
  found = fleet.compare(mode, each(gaps), 9999)
  worst = worst_of(found)
  expect worst.track == 1 and worst.overlap == 10
  expect worst.expected.is_near(found.overlap.expected, 1e-9)
  expect worst.p_high() == found.overlap.p_high()
  if mode is :within_stretch {
    expect 0.52 <= worst.expected <= 0.69 and 0.006 <= worst.p_high() <= 0.016
  }
}

test "a track's overlap in a trial is that of whichever spans then lie on it" {
  fleet = Fleet {
    stretches: [Span(0, 0, 4), Span(1, 0, 4)],
    spans: [Span(0, 0, 4), Span(1, 0, 3)],
    targets: [Span(1, 0, 4)],
  }

  mode = each(Mode.all)
  worst = worst_of(fleet.compare(mode, each(gaps), 9999))
  expect worst.track == 1 and worst.overlap == 3 and worst.p_high() == 1.0
  match mode {
    :within_stretch => expect worst.expected == 3.0
    :across_stretches => expect 3.45 <= worst.expected <= 3.55
  }
}

test "one burst on the worst track is one coincidence" {
  spans = List.filled_by(5, i => Span(5, 100 + 20 * i, 110 + 20 * i))
  fleet = Fleet { stretches: [Span(5, 0, 1000)], spans, targets: [Span(5, 100, 300)] }
  mode = each(Mode.all)
  worst = worst_of(fleet.compare(mode, 10, 9999))
  expect worst.track == 5 and worst.overlap == 50 and 0.105 <= worst.p_high() <= 0.14
  expect worst_of(fleet.compare(mode, none, 9999)).p_high() <= 0.002
}

// Each track's span covers its target once in 91 layouts, so one of 20 does in 0.198 of them.
test "what's rare for one track is no surprise among twenty" {
  fleet = Fleet {
    stretches: List.filled_by(20, track => Span(track, 0, 100)),
    spans: List.filled_by(19, track => Span(track, 50, 60)) + [Span(19, 0, 10)],
    targets: List.filled_by(20, track => Span(track, 0, 10)),
  }

  worst = worst_of(fleet.compare(:within_stretch, each(gaps), 2999))
  expect worst.track == 19 and worst.expected.is_near(55.0 / 91.0, 0.15)
  expect worst.p_high().is_near(0.198, 0.03)
}

test "a track that follows its targets stands out among twenty" {
  targets = List.filled_by(80, i => Span(i / 4, 100 * (i % 4), 100 * (i % 4) + 10))
  spans = targets.map(own => if own.track == 13 {
    own
  } else {
    Span(own.track, own.start + 50, own.end + 50)
  })

  fleet = Fleet { stretches: List.filled_by(20, track => Span(track, 0, 400)), spans, targets }
  found = fleet.compare(each(Mode.all), each(gaps))
  expect worst_of(found).track == 13 and worst_of(found).p_high() == 0.01
  expect found.overlap.p_high() > 0.5
}

// Deals the samples out over the tracks from -2 to 1.
fn on_four_tracks(samples: [Sample]) -> List<Span> {
  spans = spans_of(samples)
  List.filled_by(spans.size, i => Span { ..spans[i], track: spans[i].track - 2 * (i % 2) })
}

fn fleet_of(samples: [Sample], fixed: [Sample]) -> Fleet {
  stretches = [-2, -1, 0, 1].flat_map(track => [Span(track, -8, 3), Span(track, 5, 30)])
  spans = valid_among(on_four_tracks(samples), stretches)
  Fleet { stretches, spans, targets: on_four_tracks(fixed) }
}

test "the worst track is the one that counting units gives" (
  samples: List<Sample>,
  fixed: List<Sample>,
  mode: Mode,
  gap: SmallGap?,
) {
  fleet = fleet_of(samples, fixed)
  worst = fleet.compare(mode, gap, trials: 1).worst_track
  track = plain_worst_track(fleet.spans, fleet.targets)
  expect worst?.track == track
  expect worst?.overlap == track.map(own => plain_track_overlap(own, fleet.spans, fleet.targets))
}

fn has_track_as_high(layout: [Span], targets: [Span], overlap: Int) -> Bool {
  layout.any(span => plain_track_overlap(span.track, layout, targets) >= overlap)
}

test "within stretches, the mean and the p-value are those of the shuffles" (
  samples: List<Sample>,
  fixed: List<Sample>,
  gap: SmallGap?,
  seed: Int,
) {
  fleet = fleet_of(samples, fixed)
  worst = fleet.compare(:within_stretch, gap, 7, seed).worst_track else return
  ground = Ground(fleet.stretches)
  var rng = random.new(seed), total = 0, as_high = 0
  for _ in 0..7 {
    layout = if gap is some(units) {
      scatter.shuffle_bursts_within(ground, fleet.spans, units, edit rng)
    } else {
      scatter.shuffle_within(ground, fleet.spans, edit rng)
    }

    total += plain_track_overlap(worst.track, layout, fleet.targets)
    as_high += Int(has_track_as_high(layout, fleet.targets, worst.overlap))
  }

  expect worst.expected.is_near(F64(total) / 7.0, 1e-12)
  expect worst.p_high() == F64(1 + as_high) / 8.0
}

test "across stretches, the mean and the p-value are close to those over all layouts" {
  stretches = [Span(0, 0, 8), Span(1, 0, 5), Span(2, 0, 3), Span(2, 4, 7)].list()
  targets = [Span(0, 0, 2), Span(1, 1, 5), Span(2, 2, 6)].list()
  gap: Gap? = each(none, 0)
  layouts = if gap is some(units) {
    spans = [Span(0, 0, 1), Span(0, 1, 2), Span(1, 0, 2)]
    all_burst_layouts(stretches, spans, units, :across_stretches)
  } else {
    all_layouts(stretches, [1, 1, 2])
  }

  for pick in 0..12 {
    fleet = Fleet { stretches, spans: layouts[pick * layouts.size / 12], targets }
    worst = fleet.compare(:across_stretches, gap, 9999).worst_track else continue
    total = layouts.sum(layout => plain_track_overlap(worst.track, layout, targets))
    as_high = layouts.count(layout => has_track_as_high(layout, targets, worst.overlap))
    expect worst.expected.is_near(F64(total) / F64(layouts.size), 0.06)
    expect worst.p_high().is_near(F64(as_high) / F64(layouts.size), 0.025)
  }
}
