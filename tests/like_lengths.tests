// Spans of one length have the same chances across stretches, and so do bursts of one extent.

import random
import scatter { Ground, RetriesExhausted, Source, Span }
import ./model { all_layouts, plain_bursts }
import ./sources { chances_of }

type Call = place | shuffle_across | shuffle_bursts

fn run(call: Call, ground: Ground, spans: [Span], edit source: any Source) -> List<Span> {
  match call {
    :place => scatter.place(ground, spans.map(span => span.length()), edit source, retries: 0)
    :shuffle_across => scatter.shuffle_across(ground, spans, edit source, retries: 0)
    :shuffle_bursts => scatter.shuffle_bursts_across(ground, spans, 0, edit source, retries: 0)
  }
}

test "the first of two equal spans gets the longer stretch half of the time" {
  var rng = random.new(1)
  (ground, spans) = (Ground([Span(0, 0, 480), Span(1, 0, 300)]), [Span(0, 0, 300), Span(1, 0, 300)])
  call = each(Call.all)
  tracks = List.filled_by(10_000, _ => run(call, ground, spans, edit rng)[0].track)
  expect 4800 <= tracks.count(track => track == 0) <= 5200
}

type Short = Int where 1 <= it <= 2
type Lengths = List<Short> where 2 <= it.size <= 4
type StretchLength = Int where 1 <= it <= 3
type StretchLengths = List<StretchLength> where 2 <= it.size <= 3 and it.sum() <= 6

test "a layout is exactly as likely as one in which two equally long pieces have changed places" (
  sizes: StretchLengths,
  lengths: Lengths,
  call: Call,
  seed: Int,
) {
  set_time_limit(120s)
  stretches = List.filled_by(sizes.size, track => Span(track, 0, sizes[track]))
  layouts = all_layouts(stretches, lengths.map(length => Int(length)))
  if layouts.is_empty() { return }

  var rng = random.new(seed)
  (ground, spans) = (Ground(stretches), layouts[rng.below(layouts.size)])
  pieces = if call is :shuffle_bursts {
    plain_bursts(stretches, spans, 0)
  } else {
    List.filled_by(spans.size, i => [Size(i)].list())
  }

  chances = chances_of((edit source) => {
    layout = run(call, ground, spans, edit source) catch RetriesExhausted(_) { return none }
    some(pieces.map(own => Span { ..layout[own[0]], end: layout[own[own.size - 1]].end }))
  })

  for extents, chance in chances {
    for j in 0..extents.size {
      for i in 0..j {
        if extents[i].length() != extents[j].length() { continue }
        var changed = copy extents
        changed.swap(i, j)
        expect (chances.get(changed) else 0.0).is_near(chance, 1e-9)
      }
    }
  }
}
