// Compares whole years of a shop's jobs and of a server's incidents. Those that came by luck
// mustn't often look like patterns, and a real pattern has to.

import random
import scatter { BurstComparison, Ground, Length, Mode, Span, Trials, compare, compare_bursts }
import ./luck { lucky_layout }
import ./ranges { check }

// A shop has 8-hour weekdays and 3-hour weekend days, in units of 5 minutes, and jobs fill half of
// them by pure luck. Of 100 such years, about 5 may seem to favor weekends.
fn false_alarms_at_the_shop() -> List<Bool> {
  days =
    List.filled_by(364, d => Span(0, 288 * d + 108, 288 * d + if d % 7 < 5 { 204 } else { 144 }))
  (ground, weekends) = (Ground(days), days.filter(day => day.length() == 36))
  var rng = random.new(1), alarms = 0
  for _ in 0..100 {
    jobs = lucky_layout(ground, List.filled_by(800, _ => Length(rng.between(12, 24))), edit rng)
    found = compare(ground, jobs, weekends, :across_stretches, edit rng, trials: 199)
    alarms += Int(found.overlap.p_high() <= 0.05)
  }

  [check("the shop's count of false alarms", F64(alarms), 0.0, 13.0)]
}

const year = Span { track: 0, start: 0, end: 525_600 }
const incident_extent = 370

// Compares incidents of 8 outages each with a weekly maintenance window.
fn compare_incidents(
  starts: [Int],
  mode: Mode,
  trials: Trials,
  edit rng: random.Rng,
) -> BurstComparison {
  windows = List.filled_by(52, w => Span(0, 10_080 * w + 600, 10_080 * w + 1800))
  outages = starts.flat_map(x => List.filled_by(8, k => Span(0, x + 50 * k, x + 50 * k + 20)))
  compare_bursts(Ground([year]), outages, 30, windows, mode, edit rng, trials)
}

// Draws the starts of 8 incidents, again and again until no two extents overlap.
fn lucky_incidents(edit rng: random.Rng) -> List<Int> {
  loop {
    starts = List.filled_by(8, _ => rng.below(year.end - incident_extent + 1))
    extents = starts.map(x => Span(0, x, x + incident_extent))
    if scatter.merge(extents).size == starts.size { return starts }
  }
}

// Of 400 lucky years, about 20 may seem to follow the windows, by overlap and by distance.
fn false_alarms_for_incidents() -> List<Bool> {
  var rng = random.new(1), by_overlap = 0, by_distance = 0
  for _ in 0..400 {
    starts = lucky_incidents(edit rng)
    found = compare_incidents(starts, :within_stretch, 199, edit rng).spans
    distance = found.distance else panic("the track has targets")
    by_overlap += Int(found.overlap.p_high() <= 0.05)
    by_distance += Int(distance.p_low() <= 0.05)
  }

  [
    check("the incidents' count of false alarms by overlap", F64(by_overlap), 0.0, 38.0),
    check("the incidents' count of false alarms by distance", F64(by_distance), 0.0, 38.0),
  ]
}

// Each incident starts with a window, which no trial should match.
fn incidents_on_the_windows(mode: Mode) -> List<Bool> {
  var rng = random.new(1)
  found = compare_incidents(List.filled_by(8, w => 10_080 * w + 600), mode, 999, edit rng)
  [
    check("p for overlap on the windows, {mode}", found.spans.overlap.p_high(), 0.001, 0.001),
    check("p for bursts on the windows, {mode}", found.burst_hits.p_high(), 0.001, 0.001),
  ]
}

fn main() -> u8 {
  verdicts = false_alarms_at_the_shop()
    + false_alarms_for_incidents()
    + Mode.all.flat_map(mode => incidents_on_the_windows(mode))
  if verdicts.has(false) { 1 } else { 0 }
}
