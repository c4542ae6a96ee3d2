// Once there's a ground, the time for a layout depends on its spans, and hardly at all on the
// number of stretches. Callers make thousands of layouts, by trials, by retries or in loops of
// their own.

import random
import scatter { Ground, Length, Mode, Span }

const few = 100
const many = 300_000

// Searches and cache misses make `many` a few times slower. One quick pass over the stretches would
// make it hundreds of times slower.
const allowed_slowdown = 40

type Shape = equal | varied | one_huge | many_tracks

type Call =
  | place
  | shuffle_within
  | shuffle_across
  | compare(Mode)
  | exhaust_retries
  | compare_bursts(Mode)
  | shuffle_bursts

const calls: List<Call> = [
  :place,
  :shuffle_within,
  :shuffle_across,
  :compare(:within_stretch),
  :compare(:across_stretches),
  :exhaust_retries,
  :compare_bursts(:within_stretch),
  :compare_bursts(:across_stretches),
  :shuffle_bursts,
]

// Track -1 has two stretches that are longer than any other.
fn ground_of(shape: Shape, count: Size, edit rng: random.Rng) -> Ground {
  stretches = List.filled_by(count, i => match shape {
    :equal => Span(0, 1000 * i, 1000 * i + 500)
    :varied => Span(0, 1000 * i, 1000 * i + 1 + rng.below(999))
    :one_huge => if i == 0 { Span(1, 0, 1 << 40) } else { Span(0, 1000 * i, 1000 * i + 50) }
    :many_tracks => Span(i, 0, 1 + rng.below(999))
  })

  Ground(stretches + [Span(-1, 0, 1 << 41), Span(-1, 1 << 41, 1 << 42)])
}

// Makes ten layouts, or ten attempts at one.
fn run(call: Call, ground: Ground, spans: [Span], edit rng: random.Rng) {
  match call {
    :place => for _ in 0..10 { _ = scatter.place(ground, [400, 30, 2], edit rng) }
    :shuffle_within => for _ in 0..10 { _ = scatter.shuffle_within(ground, spans, edit rng) }
    :shuffle_across => for _ in 0..10 { _ = scatter.shuffle_across(ground, spans, edit rng) }
    :compare(mode) => _ = scatter.compare(ground, spans, spans, mode, edit rng, trials: 10)
    :compare_bursts(mode) =>
      _ = scatter.compare_bursts(ground, spans, 50, spans, mode, edit rng, 10)
    :shuffle_bursts => for _ in 0..5 {
      _ = scatter.shuffle_bursts_within(ground, spans, 50, edit rng)
      _ = scatter.shuffle_bursts_across(ground, spans, 50, edit rng)
    }
    :exhaust_retries => {
      // The two longest stretches have the units for all three, but can only hold one each.
      three_for_two = List.filled(3, Length(5 << 38))
      _ = scatter.place(
        ground,
        three_for_two,
        edit rng,
        retries: 9,
      ) catch scatter.RetriesExhausted(_) {
        return
      }

      panic("three spans fitted where there's room for two")
    }
  }
}

// The best of several runs, so that a busy machine doesn't matter.
fn best_time(call: Call, ground: Ground, edit rng: random.Rng) -> Duration {
  spans = scatter.place(ground, [400, 30, 2], edit rng)
  times = List.filled_by(15, _ => {
    began = Clock.monotonic()
    run(call, ground, spans, edit rng)
    Clock.monotonic() - began
  })

  times.sorted()[0]
}

fn main() -> u8 {
  var rng = random.new(1), is_slow = false
  for shape in Shape.all {
    (small, large) = (ground_of(shape, few, edit rng), ground_of(shape, many, edit rng))
    for call in calls {
      (short, long) = (best_time(call, small, edit rng), best_time(call, large, edit rng))
      Console.print("{call}, {shape}: {short} on {few} stretches, and {long} on {many}")
      if long > max(short, 5us) * allowed_slowdown { is_slow = true }
    }
  }

  if is_slow { 1 } else { 0 }
}
