// Programs stop compiling if a call gains a failure that they don't list, or a record gains a field
// that their patterns don't name. This file then stops compiling too.

import random
import scatter {
  Comparison, Ground, Mode, NoRoom, OffGround, Overfull, RetriesExhausted, Span, TooLong, Totals,
}

const whole = [Span { track: 0, start: 0, end: 10 }]

fn within(edit rng: random.Rng) -> List<Span> fails TooLong | OffGround | Overfull {
  scatter.shuffle_within(Ground(whole), whole, edit rng)
}

fn across(edit rng: random.Rng) -> List<Span> fails TooLong | NoRoom | RetriesExhausted {
  scatter.shuffle_across(Ground(whole), whole, edit rng)
}

test "a caller can list a shuffle's failures" {
  var rng = random.new(1)
  expect within(edit rng) == whole and across(edit rng) == whole
}

test "a caller can name every field of a comparison and of its totals" {
  var rng = random.new(1)
  Comparison { overlap: _, hits: _, distance: _, observed: _, trials, worst_track: _ } =
    scatter.compare(Ground(whole), whole, whole, each(Mode.all), edit rng, 1)
  Totals { overlap, hits: _, distance: _, measured: _ } = trials[0]
  expect overlap == 10
}
