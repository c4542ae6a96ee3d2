import random
import ./span { Span }

type Small = Int where 1 <= it <= 12
type Sizes = List<Small> where it.size <= 20

test "each place in an unused stretch has one number" (sizes: Sizes, lengths: Sizes, seed: Int) {
  ranking = Frozen.of(Ranking(List.filled_by(sizes.size, track => Span(track, 0, sizes[track]))))
  var unused = Unused(ranking, 12), left = ranking.lengths.map(length => Int(length))
  var rng = random.new(seed)
  for length in reverse lengths.sorted() {
    starts = left.map(room => max(0, room - length + 1))
    expect unused.open_for(length) == starts.sum()

    var picks = List.filled(sizes.size, 0)
    for start in 0..starts.sum() {
      var trial = copy unused
      picks[trial.remove(start)] += 1
    }

    expect picks == starts
    if starts.sum() > 0 { left[unused.remove(rng.below(starts.sum()))] = 0 }
  }
}

test "every stretch can be used up, however many there are" {
  count = each(1, 2, 3, 255, 256, 257)
  ranking = Frozen.of(Ranking(List.filled_by(count, track => Span(track, 0, 1 + track % 5))))
  var unused = Unused(ranking, 1), ranks = List<Int>()
  for _ in 0..count { ranks.push(unused.remove(unused.open_for(1) / 2)) }
  expect unused.open_for(1) == 0 and ranks.sorted() == List.filled_by(count, rank => rank)
}
