// Layouts that come by pure luck, for the scripts to compare.

import random
import scatter { Gap, Ground, Length, Span }

// Returns a layout that's about as likely as any other valid one, if the ground is at most half
// full. It gets there by a great many plain moves, each of one span to any place that's free.
pub fn lucky_layout(ground: Ground, lengths: [Length], edit rng: random.Rng) -> List<Span> {
  // The units are put in one row, with a taken one after each stretch.
  var units = List<(Int, Int)>(), is_taken = List<Bool>(), firsts = List<Int>()
  for stretch in ground.stretches() {
    firsts.push(units.size)
    for at in stretch.start..=stretch.end {
      units.push((stretch.track, at))
      is_taken.push(at == stretch.end)
    }
  }

  var starts = scatter.place(ground, lengths, edit rng).map(span => {
    home = ground.find_stretch(span) else panic("a span is off the ground")
    firsts[home] + span.start - ground.stretches()[home].start
  })

  for i, start in starts { is_taken[start..start + lengths[i]].fill(true) }
  for _ in 0..300 {
    for i, length in lengths {
      is_taken[starts[i]..starts[i] + length].fill(false)
      start = rng.below(units.size - length)
      if not is_taken[start..start + length].has(true) { starts[i] = start }
      is_taken[starts[i]..starts[i] + length].fill(true)
    }
  }

  List.filled_by(lengths.size, i => {
    (track, start) = units[starts[i]]
    Span(track, start, start + lengths[i])
  })
}

// The same for bursts, each of which has a unit at either end of its extent. It lays out lengths
// that include the room after each burst, on stretches that are as much longer.
fn lucky_bursts(ground: Ground, extents: [Length], gap: Int, edit rng: random.Rng) -> List<Span> {
  stretches = ground.stretches()
  longer =
    List.filled_by(stretches.size, i => Span(i, stretches[i].start, stretches[i].end + gap + 1))
  lengths = extents.map(extent => Length(extent + gap + 1))
  lucky_layout(Ground(longer), lengths, edit rng).flat_map(placed => {
    (track, end) = (stretches[placed.track].track, placed.end - gap - 1)
    [Span(track, placed.start, placed.start + 1), Span(track, end - 1, end)]
  })
}

// Returns bursts with these extents if there's a gap, and otherwise spans with these lengths.
pub fn lucky_pieces(
  ground: Ground,
  lengths: [Length],
  gap: Gap?,
  edit rng: random.Rng,
) -> List<Span> {
  units = gap else return lucky_layout(ground, lengths, edit rng)
  lucky_bursts(ground, lengths, units, edit rng)
}
