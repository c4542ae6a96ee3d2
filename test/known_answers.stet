// Compares where the answers over all valid layouts are known.

import random
import scatter {
  BurstComparison, Comparison, Finding, Ground, Length, Mode, Span, Trials, compare, compare_bursts,
}
import ./luck { lucky_layout }
import ./ranges { check }

// Of 600 spans, `hits` are in the 1,000 short stretches that are the targets, and the rest are in
// one long stretch. Over all layouts, hits have a mean of 217.55 and a deviation of 9.79.
fn long_and_short(hits: Size, edit rng: random.Rng) -> Comparison {
  short = List.filled_by(1000, i => Span(1, 20 * i, 20 * i + 15))
  spans = List.filled_by(hits, i => Span(1, 20 * i, 20 * i + 10))
    + List.filled_by(600 - hits, i => Span(0, 20 * i, 20 * i + 10))

  compare(Ground(short + [Span(0, 0, 15_000)]), spans, short, :across_stretches, edit rng)
}

// A shop has 8-hour weekdays and 3-hour weekend days, in units of 5 minutes, and jobs fill half of
// them by pure luck. Returns how many of 100 such years seem to favor weekends.
fn false_alarms_at_the_shop(edit rng: random.Rng) -> Int {
  days =
    List.filled_by(364, d => Span(0, 288 * d + 108, 288 * d + if d % 7 < 5 { 204 } else { 144 }))
  (ground, weekends) = (Ground(days), days.filter(day => day.length() == 36))
  var alarms = 0
  for _ in 0..100 {
    jobs = lucky_layout(ground, List.filled_by(800, _ => Length(rng.between(12, 24))), edit rng)
    found = compare(ground, jobs, weekends, :across_stretches, edit rng, trials: 199)
    alarms += Int(found.overlap.p_high() <= 0.05)
  }

  alarms
}

// All 1,000 spans are in slots that just fit them, where luck would put 1.0 ± 1.0.
fn all_in_slots(edit rng: random.Rng) -> Comparison {
  slots = List.filled_by(100_000, i => Span(1, 20 * i, 20 * i + 10))
  ground = Ground(slots + [Span(0, 0, 100_000_000)])
  compare(ground, slots[..1000], slots, :across_stretches, edit rng)
}

// Spans of 50,000 units in all are in one of two equal stretches, so luck would put half there.
// Most of that is one span, which can only leave if hundreds of short ones make way.
fn one_long_among_many(edit rng: random.Rng) -> Comparison {
  (first, second) = (Span(0, 0, 100_000), Span(1, 0, 100_000))
  spans = List.filled_by(2000, i => Span(0, 10 * i, 10 * i + 10)) + [Span(0, 20_000, 50_000)]
  compare(Ground([first, second]), spans, [first], :across_stretches, edit rng)
}

// One span fills a huge stretch. The other 1,000 fill a tenth of the equal stretches that are left.
fn beside_a_full_stretch(edit rng: random.Rng) -> Comparison {
  (huge, small) =
    (Span(0, 0, 1 << 40), List.filled_by(100, i => Span(1, 1000 * i, 1000 * i + 1000)))
  spans = List.filled_by(1000, i => Span(1, 10 * i, 10 * i + 10)) + [huge]
  compare(Ground(small + [huge]), spans, small[..10], :across_stretches, edit rng)
}

// These bursts are 4 shorter than the spans of `long_and_short`, and so are the stretches. As they
// must be 4 apart, the layouts match one to one, and burst hits have that mean and deviation.
fn long_and_short_bursts(hits: Size, edit rng: random.Rng) -> Finding {
  short = List.filled_by(1000, i => Span(1, 20 * i, 20 * i + 11))
  starts = List.filled_by(hits, i => (1, 20 * i)) + List.filled_by(600 - hits, i => (0, 20 * i))
  spans = starts.flat_map(((track, at)) => [Span(track, at, at + 1), Span(track, at + 4, at + 6)])
  ground = Ground(short + [Span(0, 0, 14_996)])
  compare_bursts(ground, spans, 3, short, :across_stretches, edit rng).burst_hits
}

// The gap lets a stretch hold only one of the 200 bursts. None is in the 100 long stretches, where
// luck would put 92.40 ± 2.56.
fn one_burst_to_a_stretch(edit rng: random.Rng) -> Finding {
  long = List.filled_by(100, i => Span(0, 1000 * i, 1000 * i + 1000))
  short = List.filled_by(1000, i => Span(1, 10 * i, 10 * i + 10))
  spans = short[..200].map(own => Span { ..own, end: own.start + 1 })
  compare_bursts(Ground(long + short), spans, 1000, long, :across_stretches, edit rng).burst_hits
}

// One short burst fills a huge stretch, by the gap alone. The other 100 are in a tenth of the equal
// stretches that are left.
fn beside_a_stretch_that_the_gap_fills(edit rng: random.Rng) -> Finding {
  (huge, small) = (Span(0, 0, 1 << 40), List.filled_by(1000, i => Span(1, 10 * i, 10 * i + 10)))
  spans = List.filled_by(100, i => Span(1, 10 * i, 10 * i + 1)) + [Span(0, 0, 1)]
  ground = Ground(small + [huge])
  compare_bursts(ground, spans, 1 << 40, small[..100], :across_stretches, edit rng).burst_hits
}

const year = Span { track: 0, start: 0, end: 525_600 }
const incident_extent = 370

// Compares incidents of 8 outages each with a weekly maintenance window.
fn compare_incidents(
  starts: [Int],
  mode: Mode,
  trials: Trials,
  edit rng: random.Rng,
) -> BurstComparison {
  windows = List.filled_by(52, w => Span(0, 10_080 * w + 600, 10_080 * w + 1800))
  outages = starts.flat_map(x => List.filled_by(8, k => Span(0, x + 50 * k, x + 50 * k + 20)))
  compare_bursts(Ground([year]), outages, 30, windows, mode, edit rng, trials)
}

// Draws the starts of 8 incidents, again and again until no two extents overlap.
fn lucky_incidents(edit rng: random.Rng) -> List<Int> {
  loop {
    starts = List.filled_by(8, _ => rng.below(year.end - incident_extent + 1))
    extents = starts.map(x => Span(0, x, x + incident_extent))
    if scatter.merge(extents).size == starts.size { return starts }
  }
}

// Returns how many of 400 lucky years seem to follow the windows, by overlap and by distance.
fn false_alarms_for_incidents(edit rng: random.Rng) -> (Int, Int) {
  var by_overlap = 0, by_distance = 0
  for _ in 0..400 {
    starts = lucky_incidents(edit rng)
    found = compare_incidents(starts, :within_stretch, 199, edit rng).spans
    distance = found.distance else panic("the track has targets")
    by_overlap += Int(found.overlap.p_high() <= 0.05)
    by_distance += Int(distance.p_low() <= 0.05)
  }

  (by_overlap, by_distance)
}

fn main() -> u8 {
  var rng = random.new(1)
  ordinary = long_and_short(218, edit rng).hits
  few = long_and_short(183, edit rng).hits
  many = long_and_short(253, edit rng).hits
  all = long_and_short(600, edit rng).hits
  slotted = all_in_slots(edit rng).hits
  long = one_long_among_many(edit rng).overlap
  beside = beside_a_full_stretch(edit rng).hits
  ordinary_bursts = long_and_short_bursts(218, edit rng)
  all_bursts = long_and_short_bursts(600, edit rng)
  alone = one_burst_to_a_stretch(edit rng)
  shut_out = beside_a_stretch_that_the_gap_fills(edit rng)
  (by_overlap, by_distance) = false_alarms_for_incidents(edit rng)
  on_windows = List.filled_by(8, w => 10_080 * w + 600)
  within = compare_incidents(on_windows, :within_stretch, 999, edit rng)
  across = compare_incidents(on_windows, :across_stretches, 999, edit rng)
  verdicts = [
    check("the high p-value of 218 hits", ordinary.p_high(), 0.3, 0.75),
    check("the low p-value of 218 hits", ordinary.p_low(), 0.3, 0.75),
    check("the mean, given 218 hits", ordinary.expected, 213.0, 222.0),
    check("the deviation, given 218 hits", ordinary.deviation, 8.5, 11.0),
    check("the low p-value of 183 hits", few.p_low(), 0.0, 0.01),
    check("the mean, given 183 hits", few.expected, 213.0, 222.0),
    check("the high p-value of 253 hits", many.p_high(), 0.0, 0.01),
    check("the mean, given 253 hits", many.expected, 213.0, 222.0),
    check("the mean, given 600 hits", all.expected, 213.0, 222.0),
    check("the deviation, given 600 hits", all.deviation, 8.5, 11.0),
    check("the mean in slots", slotted.expected, 0.85, 1.15),
    check("the deviation in slots", slotted.deviation, 0.85, 1.15),
    check("the mean with a long span", long.expected, 22_500.0, 27_500.0),
    check("the mean beside a full stretch", beside.expected, 97.0, 103.0),
    check("the shop's count of false alarms", F64(false_alarms_at_the_shop(edit rng)), 0.0, 13.0),
    check("the high p-value of 218 burst hits", ordinary_bursts.p_high(), 0.3, 0.75),
    check("the mean, given 218 burst hits", ordinary_bursts.expected, 213.0, 222.0),
    check("the mean, given 600 burst hits", all_bursts.expected, 213.0, 222.0),
    check("the deviation, given 600 burst hits", all_bursts.deviation, 8.5, 11.0),
    check("the mean with one burst to a stretch", alone.expected, 91.4, 93.4),
    check("the deviation with one burst to a stretch", alone.deviation, 2.2, 3.2),
    check("the mean beside a stretch that the gap fills", shut_out.expected, 9.3, 10.7),
    check("the incidents' count of false alarms by overlap", F64(by_overlap), 0.0, 38.0),
    check("the incidents' count of false alarms by distance", F64(by_distance), 0.0, 38.0),
    check("p for overlap on the windows, within", within.spans.overlap.p_high(), 0.001, 0.001),
    check("p for overlap on the windows, across", across.spans.overlap.p_high(), 0.001, 0.001),
    check("p for bursts on the windows, within", within.burst_hits.p_high(), 0.001, 0.001),
    check("p for bursts on the windows, across", across.burst_hits.p_high(), 0.001, 0.001),
  ]

  if verdicts.has(false) { 1 } else { 0 }
}
