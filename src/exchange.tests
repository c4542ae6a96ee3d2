import random
import ../tests/model { spaced_layouts }
import ./checks { own_homes }
import ./span { Span }

type Small = Int where 1 <= it <= 3
type Lengths = List<Small> where 1 <= it.size <= 4
type StretchLength = Int where 1 <= it <= 5
type StretchLengths = List<StretchLength> where 2 <= it.size <= 4

test "a round keeps each stretch's spans together, and is as frequent as its reverse" (
  sizes: StretchLengths,
  small: Lengths,
  seed: Int,
) {
  var rng = random.new(seed), counts = Map<(List<Size>, List<Size>), Int>()
  ground = Ground(List.filled_by(sizes.size, track => Span(track, 0, sizes[track])))
  (lengths, spacing) = (small.map(length => Length(length)), rng.below(2))
  layouts = spaced_layouts(ground.stretches(), small.map(length => Int(length)), spacing)
  if layouts.is_empty() { return }

  for _ in 0..5000 {
    homes = own_homes(ground, layouts[rng.below(layouts.size)])
    var occupancy = Occupancy(lengths, lengths.map(_ => Size(0)), homes, spacing)
    exchange_stretches(ground, edit occupancy, edit rng)
    counts.increment((homes, occupancy.homes))
  }

  for (before, after), count in counts {
    expect after.map(home => after.find(home)) == before.map(home => before.find(home))

    // The limit is five standard deviations.
    reverse_count = counts.get((after, before)) else 0
    expect F64(count - reverse_count) <= 5.0 * F64(count + reverse_count).sqrt()
  }
}
