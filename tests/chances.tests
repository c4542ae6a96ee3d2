// Equal chances on stretches that are too long, or have too many spans, to list every placement.

import random
import scatter { Ground, Mode, Span }
import ../src/samples { far }
import ./sources { Scripted }

fn shuffle(
  mode: Mode,
  ground: Ground,
  spans: [Span],
  edit source: any scatter.Source,
) -> List<Span> {
  match mode {
    :within_stretch => scatter.shuffle_within(ground, spans, edit source)
    :across_stretches => scatter.shuffle_across(ground, spans, edit source)
  }
}

// With `free` units left over, n spans have (free + n)! / free! placements.
test "there are as many sequences of random numbers as there are placements" {
  stretch = Span(0, -far, each(5000 - far, (1 << 33) - far, far))
  spans = List.filled_by(each(1, 10, 2500), i => Span(0, -far, 1 + i % 3 - far))
  var source = Scripted {}
  _ = shuffle(each(Mode.all), Ground([stretch]), spans, edit source)

  free = stretch.length() - spans.sum(span => span.length())
  expect source.limits.last_items(spans.size) == List.filled_by(spans.size, i => free + 1 + i)
}

test "each span is as likely to be in one quarter of a long stretch as in another" {
  quarter = each(10_000, 1 << 40, far / 2)
  ground = Ground([Span(0, -far, 4 * quarter - far)])
  spans = List.filled(40, Span(0, -far, 2 - far))
  mode = each(Mode.all)
  var rng = random.new(1), counts = List.filled(spans.size, [0; 4])
  for _ in 0..400 {
    for i, span in shuffle(mode, ground, spans, edit rng) {
      counts[i][(span.start + far) / quarter] += 1
    }
  }

  // The limit is over five standard deviations.
  for own in counts { expect own.all(count => (count - 100).abs() < 45) }
}

test "in a full stretch, the first and last of many spans are as likely to be in either half" {
  spans = List.filled_by(100, i => Span(0, i, i + 1))
  mode = each(Mode.all)
  var rng = random.new(1), early = [0; 2]
  for _ in 0..400 {
    layout = shuffle(mode, Ground([Span(0, 0, 100)]), spans, edit rng)
    early[0] += Int(layout[0].start < 50)
    early[1] += Int(layout[99].start < 50)
  }

  // The limit is five standard deviations.
  expect early.all(count => (count - 200).abs() < 50)
}

test "a long stretch is picked by one number for each place where the span could start in it" {
  (count, block) = each((2, 5000), (3, 1 << 33), (7, 1 << 58), (100, 1 << 40))
  weights = List.filled_by(count, track => 1 + track % 7)
  ground = Ground(List.filled_by(count, track => Span(track, 0, weights[track] * block + 9)))

  // A span of 10 has whole blocks of starts in each stretch, so a block's ends pick the same one.
  var blocks = List.filled(count, 0)
  for nth in 0..weights.sum() {
    var low = Scripted { script: [nth * block] }
    var high = Scripted { script: [(nth + 1) * block - 1] }
    track = scatter.place(ground, [10], edit low)[0].track
    expect scatter.place(ground, [10], edit high)[0].track == track
    expect low.limits == [weights.sum() * block, weights[track] * block]
    blocks[track] += 1
  }

  expect blocks == weights
}
