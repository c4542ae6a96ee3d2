// Compares across stretches where the answers over all valid layouts are known.

import random
import scatter { Comparison, Ground, Length, Span, compare }
import ./luck { lucky_layout }

// Prints the value, and returns whether it's in range.
fn check(what: Str, value: F64, low: F64, high: F64) -> Bool {
  is_right = low <= value <= high
  Console.print("{if is_right { "ok" } else { "WRONG" }}: {what} is {value}, for {low} to {high}")
  is_right
}

// Of 600 spans, `hits` are in the 1,000 short stretches that are the targets, and the rest are in
// one long stretch. Over all layouts, hits have a mean of 217.55 and a deviation of 9.79.
fn long_and_short(hits: Size, edit rng: random.Rng) -> Comparison {
  short = List.filled_by(1000, i => Span(1, 20 * i, 20 * i + 15))
  spans = List.filled_by(hits, i => Span(1, 20 * i, 20 * i + 10))
    + List.filled_by(600 - hits, i => Span(0, 20 * i, 20 * i + 10))

  compare(Ground(short + [Span(0, 0, 15_000)]), spans, short, :across_stretches, edit rng)
}

// A shop has 8-hour weekdays and 3-hour weekend days, in units of 5 minutes, and jobs fill half of
// them by pure luck. Returns how many of 100 such years seem to favor weekends.
fn false_alarms_at_the_shop(edit rng: random.Rng) -> Int {
  days =
    List.filled_by(364, d => Span(0, 288 * d + 108, 288 * d + if d % 7 < 5 { 204 } else { 144 }))
  (ground, weekends) = (Ground(days), days.filter(day => day.length() == 36))
  var alarms = 0
  for _ in 0..100 {
    jobs = lucky_layout(ground, List.filled_by(800, _ => Length(rng.between(12, 24))), edit rng)
    found = compare(ground, jobs, weekends, :across_stretches, edit rng, trials: 199)
    alarms += Int(found.overlap.p_high() <= 0.05)
  }

  alarms
}

// All 1,000 spans are in slots that just fit them, where luck would put 1.0 ± 1.0.
fn all_in_slots(edit rng: random.Rng) -> Comparison {
  slots = List.filled_by(100_000, i => Span(1, 20 * i, 20 * i + 10))
  ground = Ground(slots + [Span(0, 0, 100_000_000)])
  compare(ground, slots[..1000], slots, :across_stretches, edit rng)
}

// Spans of 50,000 units in all are in one of two equal stretches, so luck would put half there.
// Most of that is one span, which can only leave if hundreds of short ones make way.
fn one_long_among_many(edit rng: random.Rng) -> Comparison {
  (first, second) = (Span(0, 0, 100_000), Span(1, 0, 100_000))
  spans = List.filled_by(2000, i => Span(0, 10 * i, 10 * i + 10)) + [Span(0, 20_000, 50_000)]
  compare(Ground([first, second]), spans, [first], :across_stretches, edit rng)
}

// One span fills a huge stretch. The other 1,000 fill a tenth of the equal stretches that are left.
fn beside_a_full_stretch(edit rng: random.Rng) -> Comparison {
  (huge, small) =
    (Span(0, 0, 1 << 40), List.filled_by(100, i => Span(1, 1000 * i, 1000 * i + 1000)))
  spans = List.filled_by(1000, i => Span(1, 10 * i, 10 * i + 10)) + [huge]
  compare(Ground(small + [huge]), spans, small[..10], :across_stretches, edit rng)
}

fn main() -> u8 {
  var rng = random.new(1)
  ordinary = long_and_short(218, edit rng).hits
  few = long_and_short(183, edit rng).hits
  many = long_and_short(253, edit rng).hits
  all = long_and_short(600, edit rng).hits
  slotted = all_in_slots(edit rng).hits
  long = one_long_among_many(edit rng).overlap
  beside = beside_a_full_stretch(edit rng).hits
  verdicts = [
    check("the high p-value of 218 hits", ordinary.p_high(), 0.3, 0.75),
    check("the low p-value of 218 hits", ordinary.p_low(), 0.3, 0.75),
    check("the mean, given 218 hits", ordinary.expected, 213.0, 222.0),
    check("the deviation, given 218 hits", ordinary.deviation, 8.5, 11.0),
    check("the low p-value of 183 hits", few.p_low(), 0.0, 0.01),
    check("the mean, given 183 hits", few.expected, 213.0, 222.0),
    check("the high p-value of 253 hits", many.p_high(), 0.0, 0.01),
    check("the mean, given 253 hits", many.expected, 213.0, 222.0),
    check("the mean, given 600 hits", all.expected, 213.0, 222.0),
    check("the deviation, given 600 hits", all.deviation, 8.5, 11.0),
    check("the mean in slots", slotted.expected, 0.85, 1.15),
    check("the deviation in slots", slotted.deviation, 0.85, 1.15),
    check("the mean with a long span", long.expected, 22_500.0, 27_500.0),
    check("the mean beside a full stretch", beside.expected, 97.0, 103.0),
    check("the shop's count of false alarms", F64(false_alarms_at_the_shop(edit rng)), 0.0, 13.0),
  ]

  if verdicts.has(false) { 1 } else { 0 }
}
