// Spans of one length have the same chances across stretches, and so do bursts of one extent.

import random
import scatter { Ground, Source, Span }

type Call = place | shuffle_across | shuffle_bursts

fn run(call: Call, ground: Ground, spans: [Span], edit source: any Source) -> List<Span> {
  match call {
    :place => scatter.place(ground, spans.map(span => span.length()), edit source, retries: 0)
    :shuffle_across => scatter.shuffle_across(ground, spans, edit source, retries: 0)
    :shuffle_bursts => scatter.shuffle_bursts_across(ground, spans, 0, edit source, retries: 0)
  }
}

test "the first of two equal spans gets the longer stretch half of the time" {
  var rng = random.new(1)
  (ground, spans) = (Ground([Span(0, 0, 480), Span(1, 0, 300)]), [Span(0, 0, 300), Span(1, 0, 300)])
  call = each(Call.all)
  tracks = List.filled_by(10_000, _ => run(call, ground, spans, edit rng)[0].track)
  expect 4800 <= tracks.count(track => track == 0) <= 5200
}
