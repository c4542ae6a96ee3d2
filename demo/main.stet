// Do outages coincide with maintenance windows more than luck would explain? Each track is a
// server, and each unit is an hour.

import random
import scatter { Finding, Ground, Span }

const hours = 72

// Draws a row for each server, with `mark` on the spans and a blank on forbidden ground.
fn draw(title: Str, ground: Ground, spans: [Span], mark: Str) {
  for server in 0..2 {
    var row = (if server == 0 { title } else { "" }).pad_end(13)
    for at in 0..hours {
      hour = Span { track: server, start: at, end: at + 1 }
      is_marked = spans.any(span => span.contains(hour))
      row.add(if is_marked { mark } else if ground.find_stretch(hour) is none { " " } else { "." })
    }

    Console.print(row)
  }
}

fn report(title: Str, finding: Finding, p: F64) {
  chance = "{finding.expected.to_fixed(1)} ± {finding.deviation.to_fixed(1)}"
  Console.print(
    "{title}: {finding.observed.to_fixed(1)}, against {chance} by chance (p = {p.to_fixed(3)})"
  )
}

fn main() {
  // Server 1 wasn't monitored from hour 30 to hour 40, so no outage could have been seen then.
  ground = Ground([Span(0, 0, hours), Span(1, 0, hours)], forbidden: [Span(1, 30, 40)])
  windows = [Span(0, 4, 10), Span(0, 28, 34), Span(0, 52, 58), Span(1, 14, 20), Span(1, 60, 66)]
  outages = [
    Span(0, 6, 9),
    Span(0, 32, 36),
    Span(0, 53, 55),
    Span(1, 15, 19),
    Span(1, 45, 46),
    Span(1, 64, 67),
  ]

  var rng = random.new(7)
  draw("maintenance", ground, windows, "=")
  draw("outages", ground, outages, "#")
  draw("within", ground, scatter.shuffle_within(ground, outages, edit rng), "#")
  draw("across", ground, scatter.shuffle_across(ground, outages, edit rng), "#")

  found = scatter.compare(ground, outages, windows, :within_stretch, edit rng, trials: 9999)
  Console.print("")
  report("Hours of outage in a window", found.overlap, found.overlap.p_high())
  report("Outages that overlap a window", found.hits, found.hits.p_high())
  if found.distance is some(distance) {
    report("Mean hours to the nearest window", distance, distance.p_low())
  }
}
