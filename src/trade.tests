import random
import ../tests/sources { Scripted }
import ./balance { Moves, count_moves, expect_balance }
import ./span { Span }

type Small = Int where 1 <= it <= 5
type Lengths = List<Small> where 1 <= it.size <= 3
type StretchLength = Int where 1 <= it <= 8
type StretchLengths = List<StretchLength> where 2 <= it.size <= 3
type Limit = Int where 0 <= it <= 2

fn ground_of(sizes: [Int]) -> Ground {
  Ground(List.filled_by(sizes.size, track => Span(track, 0, sizes[track])))
}

// Counts where the first span's trades lead.
fn count_trades(
  ground: Ground,
  lengths: [Length],
  tiers: [Size],
  spacing: Size,
  most_drawn: Size,
  edit rng: random.Rng,
) -> Moves {
  count_moves(ground, lengths, spacing, 5000, edit rng, (homes, edit source) => {
    var occupancy = Occupancy(lengths, tiers, homes, spacing)
    trader = Trader(ground.ranked(), 0, lengths[0], lengths.sum(), most_drawn)
    trader.try_trade(ground, edit occupancy, edit source)
    occupancy.homes
  })
}

test "each trade is as frequent as its reverse" (
  sizes: StretchLengths,
  lengths: Lengths,
  some_spacing: Small,
  most_drawn: Limit,
  seed: Int,
) {
  var rng = random.new(seed)
  ground = ground_of(sizes.map(size => Int(size)))
  spacing = each(0, Size(some_spacing))
  tiers = each(lengths.map(_ => Size(0)), lengths.map(_ => Size(rng.below(lengths.size))))
  counts = count_trades(
    ground,
    lengths.map(length => Length(length)),
    tiers,
    spacing,
    most_drawn,
    edit rng,
  )
  expect_balance(counts)
}

test "shorter spans follow one that displaces a longer, as often as they come back" {
  var rng = random.new(1)
  sizes = each([9, 9], [10, 9], [9, 11])
  counts = count_trades(ground_of(sizes), [5, 8, 2, 1, 1], [0, 0, 1, 2, 2], 0, 3, edit rng)
  expect counts.has(([0, 1, 0, 0, 0], [1, 0, 1, 1, 0]))
  expect_balance(counts)
}

test "a span takes a full stretch from several others, unless that's too many" {
  var rng = random.new(1)
  most_drawn = each(2, 3)
  counts = count_trades(
    ground_of([6, 6]),
    [6, 1, 2, 3],
    each([0, 0, 0, 0], [0, 2, 1, 1]),
    0,
    most_drawn,
    edit rng,
  )
  expect counts.has(([0, 1, 1, 1], [1, 0, 0, 0])) == (most_drawn == 3)
}

test "a stretch has a ticket for each start, and the bonus" (sizes: StretchLengths, length: Small) {
  ground = ground_of(sizes.map(size => Int(size)) + [30])
  trader = Trader(ground.ranked(), 0, length, each(1, 9, 1000), 0)
  tickets = ground.stretches().map(stretch => {
    if stretch.length() < length { 0 } else { stretch.length() - length + 1 + Int(trader.bonus) }
  })

  var offers = List.filled(tickets.size, 0)
  for ticket in 0..tickets.sum() {
    var source = Scripted { script: [ticket] }
    offers[trader.draw_offer(ground.ranked(), edit source)] += 1
    expect source.limits == [tickets.sum()]
  }

  expect offers == tickets
}

test "short spans swap stretches that only their spacing fills" {
  var rng = random.new(1)
  expect count_trades(ground_of([6, 6]), [1, 1], [0, 0], 5, 1, edit rng).has(([0, 1], [1, 0]))
}
