// Programs rely on what a seed gives. They also stop compiling if a call gains a failure that they
// don't list, or a record gains a field that their patterns don't name.

import random
import scatter {
  Comparison, Ground, Mode, NoRoom, OffGround, Overfull, RetriesExhausted, Span, TooLong, Totals,
}

const stretches = [Span { track: 0, start: 0, end: 30 }, Span { track: 0, start: 40, end: 52 }]

const spans = [
  Span { track: 0, start: 41, end: 50 },
  Span { track: 0, start: 3, end: 8 },
  Span { track: 0, start: 8, end: 13 },
  Span { track: 0, start: 20, end: 21 },
]

fn within(edit rng: random.Rng) -> List<Span> fails TooLong | OffGround | Overfull {
  scatter.shuffle_within(Ground(stretches), spans, edit rng)
}

fn across(edit rng: random.Rng) -> List<Span> fails TooLong | NoRoom | RetriesExhausted {
  scatter.shuffle_across(Ground(stretches), spans, edit rng)
}

fn overlaps(mode: Mode, edit rng: random.Rng) -> List<i128> {
  Comparison { overlap: _, hits: _, distance: _, observed: _, trials } =
    scatter.compare(Ground(stretches), spans, spans, mode, edit rng, 12)
  trials.map(trial => {
    Totals { overlap, hits: _, distance: _, measured: _ } = trial
    overlap
  })
}

test "a seed gives the layouts and trials that it always has" {
  var rng = random.new(1)
  expect within(edit rng).map(span => span.start) == [42, 10, 16, 8]
  expect across(edit rng).map(span => span.start) == [13, 6, 24, 29]
  expect overlaps(:within_stretch, edit rng) == [9, 11, 15, 15, 9, 16, 14, 10, 14, 13, 9, 13]
  expect overlaps(:across_stretches, edit rng) == [10, 10, 12, 15, 10, 10, 13, 8, 14, 7, 13, 14]
}
