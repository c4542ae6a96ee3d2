// The stretches that have no span yet. Only the used ones are stored, so neither starting nor
// picking has to go through the rest.

import ./ranking { Ranking }
import ./span { Length }

// The ranks are halved as in a binary tree, in which a block at level k has 2^k of them. The
// ranking gives a block's totals, and `used` has what to take off those, if there's anything.
// Only the first block of each pair is ever looked at, so those with odd indexes aren't kept.
// `length` is the last one that was asked for, and the first `fitting` stretches are that long.
pub type Unused { ranking: Frozen<Ranking>, used: Map<Block, Used>, length: Length, fitting: Size }

data Block { level: Int, index: Int }
data Used { count: Size = 0, units: i128 = 0 }

pub fn Unused.new(ranking: Frozen<Ranking>, longest: Length) -> Unused {
  Unused { ranking, used: Map(), length: longest, fitting: ranking.count_fitting(longest) }
}

// Moves on to a span of this length, and returns the number of places where it could start.
pub fn Unused.open_for(edit self, length: Length) -> i128 {
  require length <= @length

  @length = length
  @fitting = @ranking.count_fitting(length)
  @starts(Block { level: @top_level(), index: 0 })
}

// Uses up the stretch that has the place numbered `start`, and returns its rank.
pub fn Unused.remove(edit self, start: i128) -> Size {
  var rank = 0, rest = start
  for level in reverse 0..@top_level() {
    rank *= 2
    left_starts = @starts(Block { level, index: rank })
    if rest >= left_starts {
      rest -= left_starts
      rank += 1
    }
  }

  for level in 0..=@top_level() {
    index = rank >> level
    if index % 2 == 1 { continue }
    edit used = @used.get_or_insert(Block { level, index }, Used {})
    used.count += 1
    used.units += @ranking.lengths[rank]
  }

  rank
}

// The level at which one block has every rank.
fn Unused.top_level(self) -> Int { max(0, @ranking.lengths.size - 1).bit_width() }

// Spans come longest first, so the used stretches are all among those that fit.
fn Unused.starts(self, block: Block) -> i128 {
  from = min(block.index << block.level, @fitting)
  to = min((block.index + 1) << block.level, @fitting)
  used = @used.get(block) else Used {}
  @ranking.units(from, to) - used.units - i128(to - from - used.count) * (@length - 1)
}
