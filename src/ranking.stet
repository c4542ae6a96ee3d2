// The stretches by length, longest first. A ground works this out once, so that a layout never has
// to go through all of its stretches.

import ./span { Length, Span }

// A stretch's rank is its place in this order. `homes` has the index of the stretch at each rank,
// `lengths` has its length, and `units_before` has the running total of those, starting from 0.
// `ranks` has each stretch's rank, by its index.
pub type Ranking {
  pub readonly homes: List<Int>,
  pub readonly lengths: List<Length>,
  units_before: List<i128>,
  pub readonly ranks: List<Size>,
}
  claim @homes.size == @lengths.size and @units_before.size == @lengths.size + 1
  claim every j in 0..@lengths.size {
    every i in 0..j { @lengths[i] >= @lengths[j] }
  }
  claim every rank, units in @units_before { units == @lengths[..rank].sum() }

pub fn Ranking.new(stretches: [Span]) -> Ranking {
  claim result.is_of(stretches)

  var homes = List.filled_by(stretches.size, home => home)
  prove homes == range_list(0, stretches.size)
  homes.sort_by_int(home => -stretches[home].length())
  lengths = homes.map(home => stretches[home].length())
  var units_before: List<i128> = [0]
  for rank, length in lengths {
    invariant 0 <= units_before[rank] <= rank * Int.max_value()

    units_before.push(units_before[rank] + length)
  }

  var ranks = List.filled(homes.size, Size(0))
  for rank, home in homes {
    invariant every earlier in 0..rank { ranks[homes[earlier]] == earlier }

    ranks[home] = rank
  }

  Ranking { homes, lengths, units_before, ranks }
}

// The length of the longest stretch, or 0 if there are none.
pub fn Ranking.longest(self) -> Int { @lengths.first() else 0 }

// The number of stretches that are at least this long, which are those that rank first.
pub fn Ranking.count_fitting(self, length: Length) -> Size {
  claim result <= @lengths.size
  claim every rank, own in @lengths { (own >= length) == (rank < result) }

  @lengths.partition_point(own => own >= length)
}

// The number of units in the stretches that rank from `from` up to `to`.
pub fn Ranking.units(self, from: Size, to: Size) -> i128 {
  require from <= to <= @lengths.size
  claim result == @lengths[from..to].sum()

  @units_before[to] - @units_before[from]
}

// Each of the stretches has one rank.
pub spec fn Ranking.is_of(self, stretches: [Span]) -> Bool {
  is_permutation(@homes, range_list(0, stretches.size))
    and @homes.size == stretches.size
    and (every rank, home in @homes {
      0 <= home < stretches.size and @lengths[rank] == stretches[home].length()
    })
    and @ranks.size == stretches.size
    and (every home, rank in @ranks { @homes.get(rank) == home })
    and @lengths.sum() == stretches.sum(stretch => stretch.length())
}
