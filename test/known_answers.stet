// Compares across stretches where the answers over all valid layouts are known.

import random
import scatter { Comparison, Ground, Length, Span, compare }
import ./luck { lucky_layout }

// Prints the value, and returns whether it's in range.
fn check(what: Str, value: F64, low: F64, high: F64) -> Bool {
  is_right = low <= value <= high
  Console.print("{if is_right { "ok" } else { "WRONG" }}: {what} is {value}, for {low} to {high}")
  is_right
}

// Of 600 spans, `hits` are in the 1,000 short stretches that are the targets, and the rest are in
// one long stretch. Over all layouts, hits have a mean of 217.55 and a deviation of 9.79.
fn long_and_short(hits: Size, edit rng: random.Rng) -> Comparison {
  short = List.filled_by(1000, i => Span(1, 20 * i, 20 * i + 15))
  spans = List.filled_by(hits, i => Span(1, 20 * i, 20 * i + 10))
    + List.filled_by(600 - hits, i => Span(0, 20 * i, 20 * i + 10))

  compare(Ground(short + [Span(0, 0, 15_000)]), spans, short, :across_stretches, edit rng)
}

// A shop has 8-hour weekdays and 3-hour weekend days, in units of 5 minutes, and jobs fill half of
// them by pure luck. Returns how many of 100 such years seem to favor weekends.
fn false_alarms_at_the_shop(edit rng: random.Rng) -> Int {
  days =
    List.filled_by(364, d => Span(0, 288 * d + 108, 288 * d + if d % 7 < 5 { 204 } else { 144 }))
  (ground, weekends) = (Ground(days), days.filter(day => day.length() == 36))
  var alarms = 0
  for _ in 0..100 {
    jobs = lucky_layout(ground, List.filled_by(800, _ => Length(rng.between(12, 24))), edit rng)
    found = compare(ground, jobs, weekends, :across_stretches, edit rng, trials: 199)
    alarms += Int(found.overlap.p_high() <= 0.05)
  }

  alarms
}

fn main() -> u8 {
  var rng = random.new(1)
  ordinary = long_and_short(218, edit rng).hits
  few = long_and_short(183, edit rng).hits
  many = long_and_short(253, edit rng).hits
  verdicts = [
    check("the high p-value of 218 hits", ordinary.p_high(), 0.3, 0.75),
    check("the low p-value of 218 hits", ordinary.p_low(), 0.3, 0.75),
    check("the mean, given 218 hits", ordinary.expected, 213.0, 222.0),
    check("the deviation, given 218 hits", ordinary.deviation, 8.5, 11.0),
    check("the low p-value of 183 hits", few.p_low(), 0.0, 0.01),
    check("the mean, given 183 hits", few.expected, 213.0, 222.0),
    check("the high p-value of 253 hits", many.p_high(), 0.0, 0.01),
    check("the mean, given 253 hits", many.expected, 213.0, 222.0),
    check("the shop's count of false alarms", F64(false_alarms_at_the_shop(edit rng)), 0.0, 13.0),
  ]

  if verdicts.has(false) { 1 } else { 0 }
}
