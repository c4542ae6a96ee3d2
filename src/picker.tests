import random
import ../tests/sources { Scripted }
import ./samples { far }
import ./span { Span }

type Small = Int where 1 <= it <= 12
type Sizes = List<Small> where 1 <= it.size <= 9

test "a stretch gets one draw for each start in its room" (
  sizes: Sizes,
  lengths: Sizes,
  seed: Int,
) {
  ranking = Frozen.of(Ranking(List.filled_by(sizes.size, track => Span(track, 0, sizes[track]))))
  var picker = Picker(ranking, lengths.size, 12), rng = random.new(seed)
  spacing = each(0, 1, 3)
  var free = sizes.map(size => Int(size))
  for length in reverse lengths.sorted() {
    starts = free.map(room => max(0, room - length + 1))
    var picks = List.filled(sizes.size, 0)
    for answer in 0..starts.sum() {
      var trial = copy picker, source = Scripted { script: [answer] }
      picks[
        ranking.homes[trial.reserve(length, edit source, spacing) else panic("there is room")]
      ] += 1
      expect source.limits == [starts.sum()]
    }

    expect picks == starts
    picked = picker.reserve(length, edit rng, spacing)
    expect (picked is none) == (starts.sum() == 0)
    if picked is some(rank) { free[ranking.homes[rank]] -= length + spacing }
  }
}

test "stretches with more room in all than an Int holds get their shares" {
  ranking = Frozen.of(Ranking([Span(0, -far, far), Span(1, 0, far), Span(2, -far, far)]))
  var picker = Picker(ranking, 5000, 1), rng = random.new(1), picks = [0; 3]
  for _ in 0..5000 {
    picks[ranking.homes[picker.reserve(1, edit rng) else panic("there is room")]] += 1
  }

  // Each limit is over four standard deviations.
  expect (picks[0] - 2000).abs() < 150 and (picks[1] - 1000).abs() < 150
}
