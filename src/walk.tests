import random
import ./balance { count_moves, expect_balance }
import ./span { Span }

test "a step is as frequent as its reverse" {
  var rng = random.new(1)
  ground = Ground([Span(0, 0, 4), Span(1, 0, 3), Span(2, 0, 2)])
  spacing = each(0, 1)
  counts = count_moves(ground, [3, 2, 1, 1], spacing, 20_000, edit rng, (homes, edit source) => {
    var walk = Walk(ground, [3, 2, 1, 1], homes, 1, edit source, spacing)
    walk.step(ground, edit source)
  })

  expect not counts.is_empty()
  expect_balance(counts)
}

fn togetherness(homes: [Size], weights: [Int]) -> Int {
  List.filled_by(weights.size, i => weights[i] * Int(homes[i] == homes[i + 1])).sum()
}

// The full stretches get most offers, so a step only moves a few of the short spans. What's added
// up is which of those share a stretch, since an exchange of whole stretches doesn't change that.
test "a start that came by luck is the lowest of 30 about one time in 30, though the walk is slow" {
  set_time_limit(120s)
  var rng = random.new(1), lowest = 0
  ground =
    Ground(List.filled_by(32, track => Span(track, 0, if track < 2 { 1 << 20 } else { 1 << 40 })))
  lengths = List.filled(40, Length(1)) + List.filled(30, Length(1 << 40))
  for _ in 0..1500 {
    homes = List.filled_by(40, _ => Size(rng.below(2))) + List.filled_by(30, i => Size(i + 2))
    weights = List.filled_by(39, _ => rng.below(1 << 40))
    var walk = Walk(ground, lengths, homes, 29, edit rng), is_lowest = true

    // Ties are broken at random.
    observed = (togetherness(homes, weights), rng.below(1 << 40))
    for _ in 0..29 {
      stepped = walk.step(ground, edit rng)
      if (togetherness(stepped, weights), rng.below(1 << 40)) <= observed { is_lowest = false }
    }

    lowest += Int(is_lowest)
  }

  // The limit is five standard deviations. A walk that only led away would give over 100.
  expect (lowest - 50).abs() < 35
}

// Gives fair numbers, and counts them.
type Counting { rng: random.Rng, calls: Int = 0 }

Counting is Source {
  fn below(edit self, n: Int) -> Int {
    @calls += 1
    @rng.below(n)
  }
}

test "many long spans that would each land on many short ones don't take quadratic work" {
  ground =
    Ground(List.filled_by(1001, track => Span(track, 0, if track == 0 { 8000 } else { 4000 })))
  lengths = List.filled(4000, Length(1)) + List.filled(1000, Length(4000))
  homes = List.filled(4000, Size(0)) + List.filled_by(1000, i => Size(i + 1))
  var source = Counting { rng: random.new(1) }
  var walk = Walk(ground, lengths, homes, 1, edit source)
  _ = walk.step(ground, edit source)
  expect source.calls < 20 * lengths.size
}
