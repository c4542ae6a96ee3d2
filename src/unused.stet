// The stretches that have no span yet. Only the used ones are stored, so neither starting nor
// picking has to go through the rest.

part blocks

import ./ranking { Ranking }
import ./span { Length }

// The ranks are halved as in a binary tree, in which a block at level k has 2^k of them. The
// ranking gives a block's totals, and `used` has what to take off those, if there's anything.
// Only the first block of each pair is ever looked at, so those with odd indexes aren't kept.
// `length` is the last one that was asked for, and the first `fitting` stretches are that long.
// `free` has each stretch's length, by rank, or 0 once it's used.
pub type Unused {
  pub readonly ranking: Frozen<Ranking>,
  used: Map<Block, Used>,
  pub readonly length: Length,
  fitting: Size,
  pub readonly free: ProofOnly<List<Int>>,
}
  claim @free.size == @ranking.lengths.size and @fitting <= @free.size
  claim every rank, length in @ranking.lengths {
    (length >= @length) == (rank < @fitting)
      and (@free[rank] == length or (@free[rank] == 0 and rank < @fitting))
  }
  claim every level in 0..=max(0, @ranking.lengths.size - 1).bit_width() {
    is_tallied(@used, level, @ranking.lengths, @free)
  }

data Block { level: Int, index: Int }
data Used { count: Size = 0, units: i128 = 0 }

pub fn Unused.new(ranking: Frozen<Ranking>, longest: Length) -> Unused {
  claim identical(result.ranking, ranking) and result.length == longest
  claim result.free == ranking.lengths

  Unused {
    ranking,
    used: Map(),
    length: longest,
    fitting: ranking.count_fitting(longest),
    free: proof_only(ranking.lengths),
  }
}

// Moves on to a span of this length, and returns the number of places where it could start.
pub fn Unused.open_for(edit self, length: Length) -> i128 {
  require length <= @length
  claim identical(@ranking, old @ranking) and @free == old @free and @length == length
  claim result == starts_among(@free, length) and 0 <= result <= @free.size * Int.max_value()
  claim (result == 0) == every room in @free { room < length }

  @length = length
  @fitting = @ranking.count_fitting(length)
  @starts(Block { level: @top_level(), index: 0 })
}

// Uses up the stretch that has the place numbered `start`, and returns its rank.
pub fn Unused.remove(edit self, start: i128) -> Size {
  proved require 0 <= start < starts_among(@free, @length)
  claim identical(@ranking, old @ranking) and @length == old @length
  claim result < @free.size and (old @free)[result] == @ranking.lengths[result] >= @length
  claim @free == (old @free).with_item_at(result, 0)

  rank = @find(start)
  length = @ranking.lengths[rank]
  spec after = @free.with_item_at(rank, 0)
  top = @top_level()
  for level in 0..top + 1 {
    invariant every k in 0..=top {
      is_tallied(@used, k, @ranking.lengths, if k < level { after } else { @free })
    }

    spec before = @used
    index = rank >> level
    if index % 2 == 0 {
      proof totals_are_bounded(@used, level, index, @ranking.lengths, @free)
      edit used = @used.get_or_insert(Block { level, index }, Used {})
      used.count += 1
      used.units += length
    }

    proof tallies_one_more(before, @used, level, @ranking.lengths, @free, rank)
  }

  @free = proof_only(after)
  rank
}

fn Unused.find(self, start: i128) -> Size {
  proved require 0 <= start < starts_among(@free, @length)
  claim result < @free.size and @free[result] >= @length

  var index = 0, rest = start
  for level in reverse 0..@top_level() {
    invariant 0 <= index and 0 <= rest < starts_among(part_of(@free, level, index), @length)

    proof halves_add_up(@free, level, index, @length)
    index *= 2
    left_starts = @starts(Block { level, index })
    if rest >= left_starts {
      rest -= left_starts
      index += 1
    }
  }

  index
}

// The level at which one block has every rank.
fn Unused.top_level(self) -> Int { max(0, @ranking.lengths.size - 1).bit_width() }

// Spans come longest first, so the used stretches are all among those that fit.
fn Unused.starts(self, block: Block) -> i128 {
  proved require 0 <= block.level <= @top_level() and block.index >= 0 and block.index % 2 == 0
  proved require edge(block.level, block.index) <= @free.size
  claim result == starts_among(part_of(@free, block.level, block.index), @length)

  prove block.index <= edge(block.level, block.index) and 1 << block.level <= 1 << 56
  prove edge(block.level, block.index + 1) == edge(block.level, block.index) + (1 << block.level)
  proof totals_are_bounded(@used, block.level, block.index, @ranking.lengths, @free)
  from = min(block.index << block.level, @fitting)
  to = min((block.index + 1) << block.level, @fitting)
  used = @used.get(block) else Used {}
  proof starts_by_totals(
    @ranking.lengths,
    @free,
    @length,
    @fitting,
    min(edge(block.level, block.index), @free.size),
    min(edge(block.level, block.index + 1), @free.size),
  )
  @ranking.units(from, to) - used.units - i128(to - from - used.count) * (@length - 1)
}
