import random
import scatter { Gap, Ground, OffGround, Overlapping, Span, TooLong, list_bursts }
import ../src/samples { Sample, SmallGap, spans_of }
import ./model { plain_bursts, valid_among }

test "a burst is a chain of spans in one stretch, each at most the gap from the next" {
  ground = Ground([Span(0, 0, 100), Span(1, 0, 100)], forbidden: [Span(0, 50, 52)])
  first_track = [(20, 25), (10, 12), (15, 17), (29, 30), (48, 50), (52, 55)]
  spans =
    first_track.map(((start, end)) => Span(0, start, end)) + [Span(1, 12, 14), Span(1, 14, 16)]
  expect list_bursts(ground, spans, 3) == [[1, 2, 0], [3], [4], [5], [6, 7]]
  expect list_bursts(ground, spans, 4) == [[1, 2, 0, 3], [4], [5], [6, 7]]
  expect list_bursts(ground, spans, 0) == [[1], [2], [0], [3], [4], [5], [6, 7]]
  expect list_bursts(ground, spans, Int.max_value()) == [[1, 2, 0, 3, 4], [5], [6, 7]]
  expect list_bursts(ground, [], 3) == []
}

test "no burst crosses between stretches that only touch" {
  ground = Ground([Span(0, 0, 4), Span(0, 4, 8)])
  expect list_bursts(ground, [Span(0, 0, 1), Span(0, 3, 4), Span(0, 4, 8)], 2) == [[0, 1], [2]]
}

test "the bursts are those of the slow model" (samples: List<Sample>, gap: SmallGap) {
  ground = Ground([Span(0, -8, 25), Span(1, -8, 6), Span(1, 6, 25)], [Span(0, 3, 5)])
  spans = valid_among(spans_of(samples), ground.stretches())
  expect list_bursts(ground, spans, gap) == plain_bursts(ground.stretches(), spans, gap)
}

test "a gap can't be negative" { expect Gap.of(-1) is none and Gap.of(0) == 0 }

type Call = list | shuffle_within | shuffle_across | compare_within | compare_across

fn run(call: Call, ends: [(Int, Int)]) {
  (ground, spans) = (Ground([Span(0, 0, 20)]), ends.map(((start, end)) => Span(0, start, end)))
  var rng = random.new(1)
  match call {
    :list => _ = list_bursts(ground, spans, 2)
    :shuffle_within => _ = scatter.shuffle_bursts_within(ground, spans, 2, edit rng)
    :shuffle_across => _ = scatter.shuffle_bursts_across(ground, spans, 2, edit rng)
    :compare_within => _ = scatter.compare_bursts(ground, spans, 2, [], :within_stretch, edit rng)
    :compare_across => _ = scatter.compare_bursts(ground, spans, 2, [], :across_stretches, edit rng)
  }
}

test "every call with a gap refuses the spans that a comparison does, in the same order" {
  call = each(Call.all)
  expect run(call, [(10, 12), (0, 3), (2, 5)]) fails Overlapping { first: 1, second: 2 }
  expect run(call, [(0, 3), (2, 5), (19, 22)]) fails OffGround { index: 2 }
  expect run(call, [(19, 22), (0, 3), (2, 5), (0, 21)]) fails TooLong {
    index: 3,
    length: 21,
    longest: 20,
  }
}
