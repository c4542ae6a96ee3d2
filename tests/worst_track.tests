import random
import scatter { Comparison, Gap, Ground, Mode, Span, Trials, WorstTrack }
import ../src/samples { Sample, SmallGap, spans_of }
import ./model { plain_track_overlap, plain_worst_track, valid_among }

data Fleet { stretches: List<Span>, spans: List<Span>, targets: List<Span> }

fn Fleet.compare(self, mode: Mode, gap: Gap?, trials: Trials = 99, seed: Int = 1) -> Comparison {
  var rng = random.new(seed)
  if gap is some(units) {
    scatter.compare_bursts(
      Ground(@stretches),
      @spans,
      units,
      @targets,
      mode,
      edit rng,
      trials,
    ).spans
  } else {
    scatter.compare(Ground(@stretches), @spans, @targets, mode, edit rng, trials)
  }
}

fn worst_of(found: Comparison) -> WorstTrack {
  found.worst_track else panic("a span overlaps a target")
}

const gaps: List<Gap?> = [none, 0, 10]

test "the worst track has the most overlap, and not the most units" {
  stretches = [Span(0, 5, 15), Span(0, 30, 35), Span(1, 20, 32), Span(2, 50, 90)].list()
  targets = List.filled_by(3, track => Span(track, 10, 40))
  found = Fleet { stretches, spans: stretches, targets }.compare(each(Mode.all), each(gaps))
  worst = worst_of(found)
  expect worst.track == 1 and worst.overlap == 12 and found.observed.overlap == 22
}

test "a tie goes to the lowest track, and a unit under two targets counts once" {
  (high, low) = each((7, -3), (Int.max_value(), Int.min_value()))
  stretches = [Span(high, 0, 10), Span(low, 0, 10)].list()
  targets = [Span(high, 0, 3), Span(high, 1, 4), Span(low, 6, 10)].list()
  fleet = Fleet { stretches, spans: stretches, targets }
  worst = worst_of(fleet.compare(each(Mode.all), each(gaps)))
  expect worst.track == low and worst.overlap == 4
}

test "there is no worst track unless an observed span overlaps a target" {
  (mode, gap) = (each(Mode.all), each(gaps))
  fleet = Fleet { stretches: [Span(0, 0, 20)], spans: [Span(0, 0, 5)], targets: [Span(0, 5, 9)] }
  found = fleet.compare(mode, gap)
  expect found.worst_track is none and found.overlap.above > 0
  expect Fleet { ..fleet, spans: [] }.compare(mode, gap).worst_track is none
  expect Fleet { ..fleet, targets: [] }.compare(mode, gap).worst_track is none
}

test "the greatest overlaps are told apart by one unit" {
  far = (1 << 62) - 1
  stretches = [Span(0, -far, far), Span(1, -far, far)].list()
  fleet = Fleet { stretches, spans: stretches, targets: [Span(0, -far, far - 1), stretches[1]] }
  worst = worst_of(fleet.compare(each(Mode.all), each(gaps)))
  expect worst.track == 1 and worst.overlap == Int.max_value() - 1
}

// Deals the samples out over the tracks from -2 to 1.
fn on_four_tracks(samples: [Sample]) -> List<Span> {
  spans = spans_of(samples)
  List.filled_by(spans.size, i => Span { ..spans[i], track: spans[i].track - 2 * (i % 2) })
}

fn fleet_of(samples: [Sample], fixed: [Sample]) -> Fleet {
  stretches = [-2, -1, 0, 1].flat_map(track => [Span(track, -8, 3), Span(track, 5, 30)])
  spans = valid_among(on_four_tracks(samples), stretches)
  Fleet { stretches, spans, targets: on_four_tracks(fixed) }
}

test "the worst track is the one that counting units gives" (
  samples: List<Sample>,
  fixed: List<Sample>,
  mode: Mode,
  gap: SmallGap?,
) {
  fleet = fleet_of(samples, fixed)
  worst = fleet.compare(mode, gap, trials: 1).worst_track
  track = plain_worst_track(fleet.spans, fleet.targets)
  expect worst?.track == track
  expect worst?.overlap == track.map(own => plain_track_overlap(own, fleet.spans, fleet.targets))
}
