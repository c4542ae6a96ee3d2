// Picks stretches for spans at random, by the room that each stretch has left. Its time and memory
// depend on the number of spans, and only on the logarithm of the number of stretches.

import ./ranking { Ranking }
import ./rooms { Rooms }
import ./source { Source, draw_wide, draws_of, draws_since, is_recorded }
import ./spacing { Spacing, room_after }
import ./span { Length }
import ./unused { Unused }

// A stretch moves from `unused` to `used` with its first span. `ranks` has the rank of each stretch
// that has moved, by its index in `used`, and `free` has the room that each has left, by rank.
pub type Picker {
  unused: Unused,
  used: Rooms,
  ranks: List<Size>,
  pub readonly free: ProofOnly<List<Int>>,
}
  claim @free.size == @unused.free.size and @ranks.size <= @used.stretch_count() <= @free.size
  claim @used.longest() == @unused.length and @ranks.all_distinct(rank => rank)
  claim every index, room in @used.free() {
    if index < @ranks.size {
      @ranks[index] < @free.size and room == @free[@ranks[index]]
    } else {
      room == 0
    }
  }
  claim every rank, room in @unused.free {
    room == if @ranks.has(rank) { 0 } else { @free[rank] }
  }

// The longest span that may come next.
pub spec fn Picker.longest(self) -> Int { @unused.length }

// Whether there may be this many more spans.
pub spec fn Picker.expects(self, count: Int) -> Bool {
  min(@ranks.size + count, @free.size) <= @used.stretch_count()
}

// Starts with empty stretches, for up to `count` spans that are no longer than `longest`.
pub fn Picker.new(ranking: Frozen<Ranking>, count: Size, longest: Length) -> Picker {
  require count >= 1 and not ranking.lengths.is_empty()
  claim result.free == ranking.lengths and result.longest() == longest and result.expects(count)

  used = Rooms(min(count, ranking.lengths.size), longest)
  Picker { unused: Unused(ranking, longest), used, ranks: [], free: proof_only(ranking.lengths) }
}

// Takes room for a span, and returns the rank of its stretch, or none if no stretch has the room.
// Each stretch's chance is in proportion to the places where the span could start in its room.
// Spans have to come longest first, since a shorter one can then only open more stretches.
// The span also takes the `spacing` that has to come before another, or as much of it as is left.
pub fn Picker.reserve(
  edit self,
  length: Length,
  edit source: any Source,
  spacing: Spacing = 0,
) -> Size? {
  proved require length <= @longest() and @expects(1)
  claim @longest() == length and @free.size == (old @free).size
  claim every count: Size {
    if (old self).expects(count + 1) { @expects(count) }
  }

  claim (result is none) == every room in old @free { room < length }
  claim if result is some(rank) {
    rank < @free.size
      and (old @free)[rank] >= length
      and @free == (old @free).with_item_at(rank, max(0, (old @free)[rank] - length - spacing))
  }

  claim draws_of(old source).is_prefix_of(draws_of(source))
  claim if is_recorded(source) and result is not none { draws_since(old source, source).size >= 1 }

  in_used = @used.open_for(length)
  in_unused = @unused.open_for(length)
  if in_used + in_unused == 0 { return none }

  start = draw_wide(edit source, in_used + in_unused)
  var rank = Size(0)
  if start < in_used {
    rank = @ranks[@used.reserve(start, spacing)]
  } else {
    rank = @unused.remove(start - in_used)
    @ranks.push(rank)
    proof pigeonhole_in_range(@ranks, own => own, 0, @free.size)
    @used.put(@ranks.size - 1, room_after(@unused.ranking.lengths[rank], length, spacing))
  }

  @free = proof_only(@free.with_item_at(rank, room_after(@free[rank], length, spacing)))
  rank
}
