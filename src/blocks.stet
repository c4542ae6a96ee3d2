// The proof that the blocks' totals count the places in the unused stretches.

part of unused

// The number of places where a span could start, in stretches with this much room.
pub spec fn starts_among(rooms: [Int], length: Int) -> Int {
  rooms.sum(room => max(0, room - length + 1))
}

// The first rank of a block.
spec fn edge(level: Int, index: Int) -> Int { max(0, index) * (1 << max(0, level)) }

// The items whose ranks are in a block.
spec fn part_of(items: [Int], level: Int, index: Int) -> [Int] {
  items[min(edge(level, index), items.size)..min(edge(level, index + 1), items.size)]
}

// Each block that's kept at this level has the totals of its used stretches.
spec fn is_tallied(used: Map<Block, Used>, level: Int, lengths: [Int], free: [Int]) -> Bool {
  every index: Size {
    if index % 2 == 0 {
      has_totals(
        used.get(Block { level, index }) else Used {},
        part_of(lengths, level, index),
        part_of(free, level, index),
      )
    }
  }
}

spec fn has_totals(used: Used, lengths: [Int], free: [Int]) -> Bool {
  used.count == free.count(room => room == 0) and used.units == lengths.sum() - free.sum()
}

proof fn halves_add_up(free: [Int], level: Int, index: Int, length: Int) {
  require level >= 0, index >= 0
  claim starts_among(part_of(free, level + 1, index), length)
    == starts_among(part_of(free, level, 2 * index), length)
      + starts_among(part_of(free, level, 2 * index + 1), length)
}

// Among the ranks from `from` up to `to`, the unused stretches that fit have `units` in all, and
// each has `length - 1` fewer places than units.
proof fn starts_by_totals(
  lengths: [Length],
  free: [Int],
  length: Length,
  fitting: Int,
  from: Int,
  to: Int,
) {
  require free.size == lengths.size, 0 <= from <= to <= free.size, 0 <= fitting <= free.size
  require every rank, own in lengths {
    (own >= length) == (rank < fitting)
      and (free[rank] == own or (free[rank] == 0 and rank < fitting))
  }

  spec count = min(to, fitting) - min(from, fitting) - free[from..to].count(room => room == 0)
  spec units = lengths[min(from, fitting)..min(to, fitting)].sum()
    - (lengths[from..to].sum() - free[from..to].sum())

  decreases to

  claim starts_among(free[from..to], length) == units - count * (length - 1)
  claim 0 <= count and 0 <= units <= count * Int.max_value()

  if from < to {
    starts_by_totals(lengths, free, length, fitting, from, to - 1)
  }
}

// Using a stretch only changes the totals of the block that it's in.
proof fn tallies_one_more(
  before: Map<Block, Used>,
  after: Map<Block, Used>,
  level: Int,
  lengths: [Length],
  free: [Int],
  rank: Size,
) {
  require 0 <= level <= 56, free.size == lengths.size, rank < free.size, free[rank] == lengths[rank]
  require is_tallied(before, level, lengths, free)
  require every index: Size {
    was = before.get(Block { level, index }) else Used {}
    now = after.get(Block { level, index }) else Used {}
    if index % 2 == 0 and index == rank >> level {
      now.count == was.count + 1 and now.units == was.units + lengths[rank]
    } else {
      now == was
    }
  }

  claim is_tallied(after, level, lengths, free.with_item_at(rank, 0))

  prove every index: Size {
    if index % 2 == 0 {
      has_totals(
        after.get(Block { level, index }) else Used {},
        part_of(lengths, level, index),
        part_of(free.with_item_at(rank, 0), level, index),
      )
    }
  } by {
    prove (index == rank >> level) == (edge(level, index) <= rank < edge(level, index + 1))
  }
}

// This rules out overflow.
proof fn totals_are_bounded(
  used: Map<Block, Used>,
  level: Int,
  index: Size,
  lengths: [Length],
  free: [Int],
) {
  require 0 <= level <= 56,
    index % 2 == 0,
    is_tallied(used, level, lengths, free),
    free.size == lengths.size
  require every rank, room in free { 0 <= room <= lengths[rank] }

  spec totals = used.get(Block { level, index }) else Used {}
  claim totals.count <= free.size and 0 <= totals.units <= free.size * Int.max_value()

  sum_bounds(part_of(lengths, level, index), length => length, 0, Int.max_value())
}
