import random
import ./balance { count_moves, expect_balance }
import ./span { Span }

type Small = Int where 1 <= it <= 3
type Lengths = List<Small> where 1 <= it.size <= 4
type StretchLength = Int where 1 <= it <= 5
type StretchLengths = List<StretchLength> where 2 <= it.size <= 4

test "a round keeps each stretch's spans together, and is as frequent as its reverse" (
  sizes: StretchLengths,
  small: Lengths,
  seed: Int,
) {
  var rng = random.new(seed)
  ground = Ground(List.filled_by(sizes.size, track => Span(track, 0, sizes[track])))
  (lengths, spacing) = (small.map(length => Length(length)), rng.below(2))
  counts = count_moves(ground, lengths, spacing, 5000, edit rng, (homes, edit source) => {
    var occupancy = Occupancy(lengths, lengths.map(_ => Size(0)), homes, spacing)
    exchange_stretches(ground, edit occupancy, edit source)
    occupancy.homes
  })

  expect_balance(counts)
  for (before, after), _ in counts {
    expect after.map(home => after.find(home)) == before.map(home => before.find(home))
  }
}
